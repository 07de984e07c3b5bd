import ./samples
import ./units { Minute }

fn report_at(minute: Minute, state: Phase, acknowledged: Int? = none) -> Report {
  samples.report(units.moment_of(minute), state, 400, acknowledged)
}

fn Fleet.hear(edit self, report: Report) -> Intake {
  @record("Alder", :sound(report), units.moment_of(100))
}

test "a barge's phase is timed from the first report of it" {
  var fleet = Fleet.new()
  for report in [report_at(80, :loaded), report_at(90, :outbound), report_at(95, :outbound)] {
    _ = fleet.hear(report)
  }

  expect fleet.sightings["Alder"]
    == Sighting { report: report_at(95, :outbound), since: units.moment_of(90) }
}

test "a report that's out of order or from the future changes nothing" {
  var fleet = Fleet.new()
  _ = fleet.hear(report_at(90, :outbound))
  expect fleet.hear(report_at(89, :loaded, 7)) == Intake { fate: :older }
  expect fleet.hear(report_at(102, :at_sea)) == Intake { fate: :ahead }
  expect fleet.sightings["Alder"].report.state == :outbound
}

test "an acknowledgement that each report repeats is passed on once" {
  var fleet = Fleet.new()
  expect fleet.hear(report_at(90, :loaded, 7)).acknowledged == 7
  expect fleet.hear(report_at(91, :loaded, 7)).acknowledged is none
  expect fleet.hear(report_at(92, :loaded, 9)).acknowledged == 9
}

test "loading is taken to go on after a report, until the barge is full" {
  (barge, harbour) = (samples.barge("Alder"), samples.harbour())
  expect report_at(0, :loading).load_at(units.moment_of(6), barge, harbour) == 500
  expect report_at(0, :loading).load_at(units.moment_of(600), barge, harbour) == 1000
  expect report_at(0, :loaded).load_at(units.moment_of(6), barge, harbour) == 400
}

test "the draft is the deeper of what's measured and what the load explains" {
  barge = samples.barge("Alder")
  deep = Report { ..report_at(0, :loading), draft_m: 2 }
  expect deep.draft_with(500, barge) == 2.2 and deep.tonnes_below(2.2, barge) == 499
  shallow = Report { ..report_at(0, :loading), draft_m: 0 }
  expect shallow.draft_with(500, barge) == 2 and shallow.tonnes_below(2, barge) == 499
}
