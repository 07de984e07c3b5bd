import ./samples

test "draft is rounded up, and the load that fits is rounded down" {
  barge = Barge { ..samples.barge("Alder"), capacity_t: 900 }
  expect barge.sinkage(1) == 0.003 and barge.sinkage(900) == 2
  expect barge.tonnes_within(2) == 899 and barge.tonnes_within(2.001) == 900
}

test "a reading is fresh for ten minutes, unless it's dated in the future" {
  (harbour, now) = (samples.harbour(), units.moment_of(100))
  expect harbour.is_fresh(now - 10m, now) and not harbour.is_fresh(now - 601s, now)
  expect harbour.is_fresh(now + 1m, now) and not harbour.is_fresh(now + 61s, now)
}

test "the load that fits is the most that does" (capacity: u16, full_mm: u16, room_mm: i16) {
  barge = Barge {
    ..samples.barge("Alder"),
    capacity_t: Int(capacity) + 1,
    full_draft_m: Metres.units(1001 + Int(full_mm)),
  }

  room = Metres.units(room_mm)
  tonnes = barge.tonnes_within(room)
  expect barge.sinkage(tonnes) < room <= barge.sinkage(tonnes + 1)
}
