// The tide rises 1.2 m in the first hour of 1970, and falls again in the next half hour.
fn sample() -> Table {
  Table.parse("""
    time,height_m
    1970-01-01T00:00:00Z,1.0
    1970-01-01T01:00:00Z,2.2
    1970-01-01T02:30:00+01:00,1.0
    """)
}

fn refusal(rows: Str) -> Text {
  _ = Table.parse("time,height_m\n{rows}") catch e { return e.operator_message() }
  "accepted"
}

test "heights between rows lie on a straight line" {
  tides = sample()
  expect tides.last() == 90
  expect tides.height_at(units.moment_of(30)) == 1.6
  expect tides.height_at(units.moment_of(30) + 30s) == 1.61
  expect tides.height_at(units.moment_of(90)) == 1.0
}

test "nothing is predicted outside the table" {
  tides = sample()
  expect tides.height_at(units.moment_of(0) - 1s) is none
  expect tides.height_at(units.moment_of(90) + 1s) is none

  water = Water { table: tides, bar_depth: 50, correction: 0 }
  expect water.exceeds(1, Span { start: 0, end: 90 })
  expect not water.exceeds(1, Span { start: 0, end: 91 })
  expect not water.exceeds(1, Span { start: -1, end: 10 })
}

test "a table that can't be trusted is refused" {
  first = "2027-03-01T09:00:00Z,1\n"
  expect refusal(first).contains("at least two rows")
  expect refusal("{first}2027-03-01T10:01:00Z,1").contains("1 to 60 minutes")
  expect refusal("{first}2027-03-01T09:00:00Z,1").contains("1 to 60 minutes")
  expect refusal("{first}2027-03-01T08:30:00Z,1").contains("1 to 60 minutes")
  expect refusal("{first}2027-03-01T09:30:10Z,1").contains("whole minute")
  expect refusal("{first}2027-03-01T09:30:00Z,250").contains("height_m")
}

test "water that only equals the need isn't enough" {
  tides = sample()
  water = Water { table: tides, bar_depth: 2, correction: -0.1 }
  expect water.least_depth(Span { start: 30, end: 70 }) == 3.5
  expect water.exceeds(3.499, Span { start: 30, end: 70 })
  expect not water.exceeds(3.5, Span { start: 30, end: 70 })
}

test "a dip in the middle of a passage counts" {
  tides = Table { first: 0, heights: [2, 2, 1, 2, 2] }
  water = Water { table: tides, bar_depth: 0, correction: 0 }
  expect not water.exceeds(1.5, Span { start: 0, end: 4 })
  expect water.windows(1.5, Span { start: 0, end: 4 }, 1)
    == [Span { start: 0, end: 1 }, Span { start: 3, end: 4 }]
}

test "a window has to be long enough to cross in" {
  tides = sample()
  water = Water { table: tides, bar_depth: 2, correction: 0 }
  day = Span { start: 0, end: 1440 }
  expect water.windows(3.6, day, 43) == [Span { start: 31, end: 74 }]
  expect water.windows(3.6, day, 44).is_empty()
}
