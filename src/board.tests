import ./fleet { Phase }
import ./mornings { Morning, report, tide_at }
import ./samples
import ./scenes { with_alder_loading }

test "the board shows the tide, each barge's windows, the notices and the plan" {
  var morning = Morning.silent(samples.daily_tide())
  _ = morning.step(
    0,
    tide_at(0, 3.8) + [report("Alder", 0, :loading, 500), report("Birch", 0, :outside, 0)],
  )
  _ = morning.step(0, [:command("ack Alder 1")])
  expect morning.board().lines().first_items(20).join("\n") == """
    Plan at 2027-03-01T09:00:00Z, with times in UTC
    The tide is running 0.200 m below the table.
    WARNING: barge Cedar has no recent report, so it gets no new advice.

    Barge  State     Load    Draft  Windows as it is                   Windows when full
    Alder  loading  500 t  2.000 m  09:00-12:17 17:43-00:17 05:43-...  09:00-11:18 18:42-23:18 06:42-...
    Birch  outside    0 t  1.000 m  09:00-13:21 16:39-01:21 04:39-...  09:00-11:18 18:42-23:18 06:42-...
    Cedar  unknown

    Alder #1 KEEP LOADING up to 1000 t, and expect to cross outbound at 09:30. (acknowledged)
    Birch #2 LEAVE NOW inbound: set off before 09:05, and be across by 09:25. (UNACKNOWLEDGED)

    09:00-09:30  Alder loads up to 1000 t
    09:00-09:25  Birch crosses inbound (booked)
    09:30-10:30  Birch loads up to 1000 t
    09:30-09:55  Alder crosses outbound (booked)
    10:30-11:20  NO BARGE AT THE DREDGER
    10:30-10:55  Birch crosses outbound
    10:55-11:20  Alder crosses inbound
    11:20-11:50  Alder loads up to 494 t
    """
}

test "a shortage is announced once, and again when it has moved by a quarter of an hour" {
  var morning = with_alder_loading()
  var announced = List<Text>()

  // Cedar is too deep to cross, so it's up to Birch to take over from Alder.
  for (minute, birch) in [
    (0, Phase.queued),
    (1, Phase.at_sea),
    (2, Phase.at_sea),
    (3, Phase.queued),
  ] {
    _ = morning.step(minute, [
      report("Birch", minute, birch, 0),
      report("Cedar", minute, :loaded, 1300),
    ])
    _ = morning.board()
    announced.append(morning.subject.take_lines())
  }

  expect announced == [
    "PLAN: the dredger will be without a barge from 11:00 until 11:50.",
    "PLAN: the dredger will be without a barge from 10:00 until 10:50.",
    "PLAN: the dredger will be without a barge from 11:00 until 11:50.",
  ]
}

test "the dredger is without a barge while its only one is overdue in the channel" {
  var morning = Morning.silent(samples.flat_tide(3))
  for (minute, gap) in [(0, "09:00 until 09:20"), (62, "10:02 until 10:20")] {
    _ = morning.step(minute, tide_at(minute, 3) + [report("Alder", minute, :inbound, 0)])
    _ = morning.board()
    expect morning.subject.take_lines() == ["PLAN: the dredger will be without a barge from {gap}."]
  }
}
