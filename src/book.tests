import ./channel

fn advice_at(action: Action, start: Minute) -> Advice {
  crossing = Crossing {
    direction: :outbound,
    start,
    leave_by: start + 5,
    end: start + 25,
    load_t: 900,
  }

  Advice { action, crossing }
}

test "a booking keeps other barges out, up to the minute that it ends" {
  var book = Book.new()
  book.advise("Alder", advice_at(:wait, 100))
  expect not book.has_room_for("Birch", Span { start: 124, end: 150 })
  expect not book.has_room_for("Birch", Span { start: 105, end: 110 })
  expect book.has_room_for("Birch", Span { start: 125, end: 150 })
  expect book.has_room_for("Birch", Span { start: 75, end: 100 })
  expect book.has_room_for("Alder", Span { start: 105, end: 130 })
}

test "a withdrawal frees the channel, unless the barge had been told to leave" {
  var book = Book.new()
  book.advise("Alder", advice_at(:leave_now, 100))
  book.advise("Birch", advice_at(:wait, 125))
  for barge in ["Alder", "Birch"] { book.withdraw(barge, :window_closed) }
  expect book.has_room_for("Cedar", Span { start: 125, end: 150 })

  book.drop_past_clearances(124, _ => true)
  expect not book.has_room_for("Cedar", Span { start: 124, end: 150 })
  book.drop_past_clearances(125, _ => true)
  expect book.clearances.is_empty()
}

test "a barge that isn't accounted for holds the channel, for one booking's time after another" {
  var book = Book.new()
  book.advise("Alder", advice_at(:leave_now, 100))

  // The last is a clock set back.
  (now, free_at) = each((125, 150), (149, 150), (150, 175), (0, 25))
  book.drop_past_clearances(now, _ => false)
  expect channel.meets_barge_told_to_leave(
    "Birch",
    Span { start: free_at - 1, end: 999 },
    book.clearances,
    now,
  )
  expect not channel.meets_barge_told_to_leave(
    "Birch",
    Span { start: free_at, end: 999 },
    book.clearances,
    now,
  )
  expect not channel.meets_barge_told_to_leave(
    "Alder",
    Span { start: now, end: 999 },
    book.clearances,
    now,
  )
}

test "a clearance that an earlier release saved is settled by a report from after its end" {
  saved = `{"clearances":[{"barge":"Alder","span":{"start":100,"end":125}}]}`
  book = json.decode<Book>(saved)
  minute = each(110, 125, 126)
  report = Report { time: units.moment_of(minute), state: :loaded, load_t: 0, draft_m: 1 }
  expect book.clearances[0].is_settled_by(report) == (minute == 126)
}

test "acknowledging withdrawn advice doesn't revive it" {
  var book = Book.new()
  book.advise("Alder", advice_at(:leave_now, 100))
  book.withdraw("Alder", :window_closed)
  expect book.acknowledge("Alder", 1) == :not_current
  expect book.advice_for("Alder") is none and book.is_awaiting_skipper("Alder")

  expect book.acknowledge("Alder", 2) == :accepted
  expect book.acknowledge("Alder", 2) == :repeated
  expect book.advice_for("Alder") is none and not book.is_awaiting_skipper("Alder")
}

test "one skipper can't acknowledge another's notice" {
  var book = Book.new()
  book.advise("Alder", advice_at(:wait, 100))
  book.advise_no_window("Birch")
  expect book.acknowledge("Birch", 1) == :not_current
  expect book.acknowledge("Cedar", 1) == :not_current
  expect book.is_awaiting_skipper("Alder") and book.is_awaiting_skipper("Birch")
}

test "a saved book that breaks the rules can't be read" {
  var book = Book.new()
  book.advise("Alder", advice_at(:wait, 100))
  book.advise("Birch", advice_at(:wait, 125))
  saved = json.encode(book)
  expect json.try_decode<Book>(saved) == book
  expect json.try_decode<Book>(saved.replace(`"start":125`, `"start":124`)) is none
  expect json.try_decode<Book>(saved.replace(`"next_number":3`, `"next_number":2`)) is none
}
