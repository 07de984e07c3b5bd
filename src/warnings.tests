import ./events { Event }
import ./fleet { Report }
import ./mornings { moment, report, tide_at }
import ./scenes { with_alder_loading }

test "a source's trouble is printed once, and so is its end" {
  var morning = with_alder_loading()
  silence = Event.no_answer(:barge("Birch"), "timed out")
  expect morning.warnings_after(1, [silence]) == ["WARNING: barge Birch: timed out."]
  expect morning.warnings_after(2, [silence]).is_empty()
  expect morning.warnings_after(3, [report("Birch", 3, :queued, 0), tide_at(3, 9)[0]]) == [
    "CLEARED: barge Birch: timed out.",
    "WARNING: gauge bar: its reading is too far above the table to believe.",
  ]
}

test "stale gauges and silent barges are named" {
  var morning = with_alder_loading()
  news: List<Event> = [
    tide_at(11, 3)[0],
    report("Alder", 11, :loading, 180),
    report("Birch", 11, :queued, 0),
  ]
  expect morning.warnings_after(11, news) == [
    "WARNING: gauge quay is stale, so nobody gets new advice.",
    "WARNING: barge Cedar has no recent report, so it gets no new advice.",
  ]
}

test "a barge in the channel is watched, though its advice has ended" {
  var morning = with_alder_loading()
  _ = morning.step(1, [report("Birch", 1, :loaded, 1000)])
  expect morning.warnings_after(2, [report("Birch", 2, :outbound, 1000)]).is_empty()
  expect morning.warnings_after(3, tide_at(3, 2.5) + [report("Cedar", 3, :inbound, 0)]) == [
    "WARNING: barge Birch is in the channel, and may have less than its margin.",
    "WARNING: barge Cedar is in the channel, and is overdue or wasn't told to leave.",
  ]
}

test "a barge that's short of water is warned of, even if its draft sensor reads low" {
  var morning = with_alder_loading()
  full = Report { time: moment(1), state: :outbound, load_t: 1000, draft_m: 1 }
  expect morning.warnings_after(1, tide_at(1, 2) + [Event.answer("Birch", :sound(full))])
    .has("WARNING: barge Birch is in the channel, and may have less than its margin.")
}

test "the end of the tide table is announced a day ahead" {
  var morning = with_alder_loading()
  warning = "WARNING: the tide table ends at 2027-03-05T08:59:00Z."
  expect not morning.warnings_after(3 * 24 * 60 - 1, []).has(warning)
  expect morning.warnings_after(3 * 24 * 60, []).has(warning)
}
