// Someone who hears every source and reads all that's printed, and holds the keeper to the rules.
// The sums are written out here, in millimetres and seconds, and use none of the keeper's own.
import ./fleet { Report }
import ./site { Barge, Site }
import ./tide { Table }
import ./units { Minute }

// A crossing, as a line of advice gives it.
data Booking {
  is_go: Bool,
  is_outbound: Bool,
  limit: Int,
  start: Minute,
  leave_by: Minute,
  end: Minute,
  added_minutes: Int = 0,
}

data Skipper {
  barge: Barge,
  report: Report? = none,
  since: Minute = 0,  // when it first reported that state
  number: Int = 0,    // of the latest notice
  line: Text = "",
  has_answered: Bool = true,
  is_warned_of_shallows: Bool = false,
  cleared_report: Report? = none,  // its latest when the operator last declared it clear
  booking: Booking? = none,
  booked_load: Int = 0,
  stops_at: Int? = none,  // the limit that its skipper is trusted to keep to
  told_at: Minute = 0,
  sent: List<Booking> = [],  // each time it was told to leave, until that's over and accounted for
}

fn Skipper.is_in_channel(self) -> Bool {
  @report?.state is some(:outbound | :inbound) and @report != @cleared_report
}

fn Skipper.has_begun(self, booking: Booking) -> Bool {
  booking.is_outbound == (@report?.state is some(:outbound | :at_sea | :outside))
}

// Inbound advice prints no limit. It's for what's aboard, or for the load of a booking that it
// keeps.
fn Skipper.load_for(self, next: Booking?) -> Int {
  booking = next else return 0
  if booking.is_outbound { return booking.limit }
  is_kept = booking.is_go and @booking is some(earlier) and earlier.start <= booking.start
  if is_kept { max(@booked_load, @last_report().load_t) } else { @last_report().load_t }
}

fn Skipper.last_report(self) -> Report { @report else panic("{@barge.name} hasn't reported") }

fn Skipper.acknowledge(edit self) {
  @has_answered = true
  if @booking is some(trip) and trip.is_outbound { @stops_at = trip.limit }
  @check_limit_is_kept()
}

fn Skipper.check_limit_is_kept(edit self) {
  report = @last_report()
  if report.state != :loading or (@stops_at is some(limit) and report.load_t > limit) {
    @stops_at = none
  }
}

// A gauge's last level, and each minute in which it has given that since it gave another.
data Streak { level: Int, minutes: List<Minute> = [] }

data Closure { number: Int, from: Minute, until: Minute?, entered: Minute }

pub type Listener {
  harbour: Site,
  tides: Table,
  skippers: Map<Text, Skipper>,
  streaks: Map<Text, Streak> = Map(),
  unread_gauges: Set<Text> = Set(),  // since the keeper's last restart
  closures: List<Closure> = [],
  closure_warnings: Set<(Text, Int)> = Set(),
  pub seconds: Int,
  pub readonly last_closure: Int = 0,
  pub readonly last_number: Int = 0,
  pub readonly departures: Int = 0,
  pub readonly extensions: Int = 0,
  pub readonly bookings_closed_out: Int = 0,
  pub readonly bookings_beyond_the_hour: Int = 0,
  pub readonly turns_out_of_site_order: Int = 0,
}

pub fn Listener.new(harbour: Site, tides: Table, seconds: Int) -> Listener {
  skippers = Map.of(harbour.barges, barge => (copy barge.name[..], Skipper { barge }))
  Listener { harbour, tides, skippers, seconds }
}

pub fn Listener.minute(self) -> Minute { @seconds / 60 }

pub fn Listener.latest_number(self, name: Str) -> Int { @skippers[name].number }

pub fn Listener.latest_limit(self, name: Str) -> Int { @skippers[name].booked_load }

pub fn Listener.may_leave(self, name: Str) -> Bool { @skippers[name].booking?.is_go == true }

pub fn Listener.latest_report(self, name: Str) -> Report? { @skippers[name].report }

pub fn Listener.last_level(self, gauge: Str) -> Int { @streaks[gauge].level }

// An unchanging level vouches only for the least that it has ever stood above the table.
pub fn Listener.surge(self, gauge: Str) -> Int {
  streak = @streaks.get(gauge) else return 0
  surges = streak.minutes.map(minute => streak.level - @tides.heights[minute].units)
  surges.min() else panic("a streak begins with a reading")
}

pub fn Listener.measure(edit self, gauge: Str, level: Int) {
  if @streaks.get(gauge)?.level != level { @streaks[gauge] = Streak { level } }
  minute = @minute()
  @streaks[gauge].minutes.push(minute)
  if @is_believable(level, minute) { @unread_gauges.swap_remove(gauge) }
}

fn Listener.is_believable(self, level: Int, minute: Minute) -> Bool {
  level - @tides.heights[minute].units <= @harbour.max_surge_m.units
}

pub fn Listener.note_restart(edit self) {
  @unread_gauges = Set.of(@streaks.keys())
  for _, edit skipper in @skippers { skipper.stops_at = none }

  // A new keeper gives its warnings afresh.
  for _, edit skipper in @skippers { skipper.is_warned_of_shallows = false }
  @closure_warnings = Set()
}

pub fn Listener.see(edit self, name: Str, report: Report) {
  edit skipper = @skippers[name]
  if skipper.report?.state != report.state { skipper.since = report.time.seconds() / 60 }
  skipper.report = report
  skipper.check_limit_is_kept()
}

// Returns whether the keeper has to accept this closure.
pub fn Listener.close(edit self, from: Minute, until: Minute?) -> Bool {
  if until is some(end) and (end <= from or 60 * end <= @seconds) { return false }
  @last_closure += 1
  @closures.push(Closure { number: @last_closure, from, until, entered: @minute() })
  true
}

// Returns whether that closure stood.
pub fn Listener.open(edit self, number: Int) -> Bool {
  at = @closures.find_where(closure => closure.number == number) else return false
  _ = @closures.remove(at)
  true
}

// Returns whether the keeper has to accept the operator's word that this barge is clear.
pub fn Listener.declare_clear(edit self, name: Str) -> Bool {
  skipper = @skippers[name]
  is_due = (skipper.is_in_channel() or not skipper.sent.is_empty())
    and @seconds - skipper.last_report().time.seconds() > @harbour.stale_after_s.seconds()
    and skipper.sent.all(trip => trip.end <= @minute())
  if is_due {
    @skippers[name] = Skipper { ..skipper, cleared_report: skipper.report, sent: [] }
  }

  is_due
}

// Checks the lines of one revision, all the advice that's left standing, and the barges under way.
pub fn Listener.check(edit self, lines: [Text]) {
  @follow_departures()
  @check_closures_ended(lines)
  for line in lines { @read(line) }
  @check_queue(lines)
  @check_closure_warnings()
  for _, skipper in @skippers {
    if skipper.booking is some(booking) { @check_standing(skipper, booking) }
    if skipper.is_in_channel() {
      @check_under_way(skipper)
    } else {
      expect not skipper.is_warned_of_shallows
    }
  }
}

fn Listener.follow_departures(edit self) {
  minute = @minute()
  for _, edit skipper in @skippers {
    // A barge that sets off when it's told to has thereby answered.
    if skipper.booking is some(booking) and booking.is_go and skipper.has_begun(booking) {
      skipper.booking = none
      skipper.has_answered = true
    }

    skipper.sent = skipper.sent.filter(trip => {
      has_stayed = skipper.last_report().time.seconds() >= 60 * trip.leave_by + 60
      minute < trip.end or not (skipper.has_begun(trip) or has_stayed)
    })
  }
}

// ## Reading

fn Listener.read(edit self, line: Str) {
  words = line.words().list()
  name = words[0]
  if name == "UNACKNOWLEDGED:" { expect line == "UNACKNOWLEDGED: {@skippers[words[1]].line}" }
  if words[1] == "acknowledged" {
    expect words[2] == "#{@skippers[name].number}."
    @skippers[name].acknowledge()
  }

  if line.ends_with("may have less than its margin.") {
    @skippers[words[2]].is_warned_of_shallows = name == "WARNING:"
  }

  if word_after(line, "during closure ")?.trim_suffix(".").to_int() is some(closure) {
    warning = (copy words[2], closure)
    expect @closure_warnings.has(warning) == (name == "CLEARED:")
    if name == "CLEARED:" {
      @closure_warnings.swap_remove(warning)
    } else {
      @closure_warnings.add(warning)
    }
  }

  number = words[1].strip_prefix("#")?.to_int() else return
  expect number == @last_number + 1
  @last_number = number

  skipper = @skippers[name]
  booking = @booking_in(line, skipper.barge)
  if words[2] != "WITHDRAWN:" { @check_new_advice(skipper, booking) }
  if words[2] == "KEEP" {
    expect booking is some(trip)
      and @spare_water(skipper, trip.limit, trip.start, trip.end) > @harbour.reserve_m.units
  }

  if line.contains("as its window has closed") {
    expect skipper.booking is some(lost)
      and not @has_water(skipper, Booking { ..lost, limit: skipper.booked_load })
  }

  if line.contains("as another barge is in the channel") {
    expect skipper.booking is some(lost) and @skippers.any((other_name, other) => {
      other_name != name and @held_until(other) is some(end) and lost.start < end
    })
  }

  if line.contains("as the channel is closed") {
    lost = skipper.booking else panic("{name} had no booking")
    if @is_closed(lost.start, lost.end) {
      @bookings_closed_out += 1
    } else {
      expect @has_another_hour_since(skipper.told_at)
      @bookings_beyond_the_hour += 1
    }
  }

  booked_load = skipper.load_for(booking)
  @skippers[name] = Skipper { ..skipper, number, line, has_answered: false, booking, booked_load }
  @skippers[name].told_at = @minute()
  @skippers[name].stops_at = skipper.stops_at.map(limit => max(limit, booked_load))
  if booking is some(trip) and trip.is_go {
    @skippers[name].sent.push(trip)
    @departures += 1
  }
}

fn Listener.booking_in(self, line: Str, barge: Barge) -> Booking? {
  limit = (word_after(line, "up to ") else word_after(line, "at most "))?.to_int() else 0
  is_outbound = line.contains("outbound")
  if not line.contains("LEAVE NOW") {
    start = try @time_after(line, "bound at ")
    leave_by = start + @harbour.leeway_min
    return Booking {
      is_go: false,
      is_outbound,
      limit,
      start,
      leave_by,
      end: leave_by + barge.passage_min,
    }
  }

  (some(leave_by), some(end)) = (@time_after(line, "before "), @time_after(line, "across by "))
    else panic("LEAVE NOW gives two times")
  Booking { is_go: true, is_outbound, limit, start: leave_by - @harbour.leeway_min, leave_by, end }
}

fn word_after(line: Str, phrase: Str) -> Text? {
  (_, rest) = line.cut_text(phrase)
  try (try rest).words().first()
}

// A line gives only the time of day, and a booking may have begun as much as the leeway ago.
fn Listener.time_after(self, line: Str, phrase: Str) -> Minute? {
  clock = try word_after(line, phrase)
  of_day = 60 * (try clock[..2].to_int()) + (try clock[3..5].to_int())
  earliest = @minute() - @harbour.leeway_min
  earliest + (of_day - earliest).floor_mod(24 * 60)
}

// ## The rules

fn Listener.check_standing(self, skipper: Skipper, booking: Booking) {
  expect @minute() < booking.leave_by <= booking.end - skipper.barge.passage_min
  state = skipper.last_report().state
  expect if booking.is_outbound { state is :loading | :loaded } else { state == :outside }

  expect @has_water(skipper, booking)
  expect not @is_booked(skipper, booking.start, booking.end)
  expect not @is_closed(booking.start, booking.end)
  expect not @has_another_hour_since(skipper.told_at)
  if booking.is_go {
    expect booking.start <= @minute() and @closures.all(closure => booking.end <= closure.from)
  }

  if booking.start <= @minute() { expect not @may_meet_another(skipper) }
}

fn Listener.has_water(self, skipper: Skipper, booking: Booking) -> Bool {
  @spare_water(skipper, max(booking.limit, @aboard(skipper)), booking.start, booking.end) > 0
}

fn Listener.check_under_way(self, skipper: Skipper) {
  // After a restart, a gauge doesn't correct the table until it has been read again.
  if not @unread_gauges.is_empty() { return }

  spare = @spare_water(skipper, skipper.last_report().load_t, @minute(), @passage_end(skipper))
  expect skipper.is_warned_of_shallows == (spare <= 0)
}

fn Listener.has_fresh_news(self, skipper: Skipper) -> Bool {
  oldest = @seconds - @harbour.stale_after_s.seconds()
  are_gauges_sound = @streaks.all((_, streak) => {
    heights = streak.minutes.map(minute => @tides.heights[minute].units)
    streak.minutes.any(at => 60 * at >= oldest and @is_believable(streak.level, at))
      and heights.all(height => (height - heights[0]).abs() <= @harbour.stuck_after_m.units)
  })

  @streaks.size == @harbour.gauges.size
    and @unread_gauges.is_empty()
    and are_gauges_sound
    and skipper.last_report().time.seconds() >= oldest
}

fn Listener.check_new_advice(self, skipper: Skipper, booking: Booking?) {
  expect @has_fresh_news(skipper)
  if booking?.is_go == true { expect skipper.has_answered }

  // A booking that's kept needn't be the best any longer.
  if skipper.booking is not none { return }
  if skipper.last_report().state != :loading {
    @check_wait(skipper, booking)
  } else if booking is some(chosen) {
    @check_limit(skipper, chosen)
  }
}

// The limit is all that can be loaded by the booked time and still leave the reserve.
fn Listener.check_limit(self, skipper: Skipper, booking: Booking) {
  Booking { limit, start, end, .. } = booking
  aboard = @aboard(skipper)

  // A barge that has stopped can only go on from now.
  added = (max(60 * start - @seconds, 0) * @harbour.loading_t_per_hour).ceil_div(3600)
  loadable = min(@load_by(skipper, max(@seconds, 60 * start)), aboard + added)
  expect aboard <= limit <= loadable and limit > 0
  if limit == aboard { return }

  reserve = @harbour.reserve_m.units
  expect @spare_water(skipper, limit, start, end) > reserve
  expect limit == loadable or @spare_water(skipper, limit + 1, start, end) <= reserve
}

// A barge that's ready isn't kept past a time that has a free channel and the reserve to spare.
fn Listener.check_wait(self, skipper: Skipper, booking: Booking?) {
  load = skipper.last_report().load_t
  if booking?.is_outbound == true { expect booking?.limit == load }

  others = @skippers.values().filter(other => other.barge.name != skipper.barge.name)
  first = others.filter_map(other => @held_until(other)).max() else @minute()
  for start in first..(booking?.start else (@minute() + 24 * 60)) {
    end = start + @harbour.leeway_min + skipper.barge.passage_min
    expect @spare_water(skipper, load, start, end) <= @harbour.reserve_m.units
      or @is_booked(skipper, start, end)
      or @is_closed(start, end)
  }
}

fn Listener.aboard(self, skipper: Skipper) -> Int {
  load = @load_by(skipper, @seconds)
  min(load, skipper.stops_at else load)
}

fn Listener.load_by(self, skipper: Skipper, seconds: Int) -> Int {
  report = skipper.last_report()
  if report.state != :loading { return report.load_t }
  added = ((seconds - report.time.seconds()) * @harbour.loading_t_per_hour).ceil_div(3600)
  max(report.load_t, min(report.load_t + added, skipper.barge.capacity_t))
}

// Returns the least water that any gauge leaves, beyond the draft and the margin.
fn Listener.spare_water(self, skipper: Skipper, load: Int, start: Minute, end: Minute) -> Int {
  (barge, report) = (skipper.barge, skipper.last_report())
  range = barge.full_draft_m.units - barge.empty_draft_m.units
  draft = max(
    barge.empty_draft_m.units + (range * load).ceil_div(barge.capacity_t),
    report.draft_m.units + (range * (load - report.load_t)).ceil_div(barge.capacity_t),
  )
  tide = @tides.heights[start..end + 1].min() else panic("a passage takes time")
  surge = @streaks.map((gauge, _) => @surge(gauge)).min() else panic("no gauge has been read")
  @harbour.bar_depth_m.units + tide.units + surge - draft - @harbour.margin_m.units
}

fn Listener.is_booked(self, skipper: Skipper, start: Minute, end: Minute) -> Bool {
  @skippers.any((name, other) => {
    name != skipper.barge.name
      and (other.sent.any(trip => trip.start < end and start < trip.end)
        or (other.booking is some(trip) and trip.start < end and start < trip.end))
  })
}

fn Listener.may_meet_another(self, skipper: Skipper) -> Bool {
  @skippers.any((name, other) => {
    name != skipper.barge.name and (other.is_in_channel() or not other.sent.is_empty())
  })
}

// Returns the end of the time for which this barge now keeps others out, if it does.
fn Listener.held_until(self, skipper: Skipper) -> Minute? {
  usual = @harbour.leeway_min + skipper.barge.passage_min
  var ends = skipper.sent.map(trip => @renewed_end(trip.end, usual + trip.added_minutes))
  if skipper.is_in_channel() { ends.push(@passage_end(skipper)) }
  ends.max()
}

// A barge in the channel gets one passage after another. But if it set off as it was told to, and
// in time, they don't run past its time to be across until that has come.
fn Listener.passage_end(self, skipper: Skipper) -> Minute {
  passage = skipper.barge.passage_min
  end = @renewed_end(skipper.since + passage, passage)
  trip = skipper.sent.last() else return end
  is_on_time =
    trip.is_outbound == (skipper.last_report().state == :outbound) and skipper.since < trip.leave_by
  if is_on_time and @minute() < trip.end { min(end, trip.end) } else { end }
}

// ## Extensions

// Checks that the keeper gives more time just when it may, and changes only the two times.
pub fn Listener.check_extension(edit self, name: Str, minutes: Int, reply: Str) {
  skipper = @skippers[name]
  longer = @extension_for(skipper, minutes) else {
    expect reply.starts_with("{name} can't be given more time: ")
    return
  }

  @last_number += 1
  @extensions += 1
  expect reply.starts_with("{name} #{@last_number} LEAVE NOW ")
  expect @booking_in(reply, skipper.barge) is some(told)
    and (told.is_outbound, told.limit) == (longer.is_outbound, longer.limit)
    and (told.leave_by, told.end) == (longer.leave_by, longer.end)
  @skippers[name] = Skipper {
    ..skipper,
    number: @last_number,
    line: reply,
    has_answered: false,
    booking: longer,
    sent: skipper.sent.map(trip => if skipper.booking == trip { longer } else { trip }),
  }
}

fn Listener.extension_for(self, skipper: Skipper, minutes: Int) -> Booking? {
  trip = try skipper.booking
  longer = Booking {
    ..trip,
    leave_by: trip.leave_by + minutes,
    end: trip.end + minutes,
    added_minutes: trip.added_minutes + minutes,
  }

  is_allowed = 1 <= minutes <= 30
    and trip.is_go
    and skipper.has_answered
    and @has_fresh_news(skipper)
    and skipper.last_report().load_t <= skipper.booked_load
    and @has_water(skipper, Booking { ..longer, limit: skipper.booked_load })
    and not @is_booked(skipper, longer.start, longer.end)
    and not @is_closed(longer.start, longer.end)
  if is_allowed { longer } else { none }
}

// ## Closures

fn Listener.is_closed(self, start: Minute, end: Minute) -> Bool {
  @closures.any(closure => {
    closure.from < end and start < (closure.until else @renewed_end(closure.from + 60, 60))
  })
}

fn Listener.has_another_hour_since(self, then: Minute) -> Bool {
  @closures.any(closure => {
    hour_began = @renewed_end(closure.from + 60, 60) - 60
    closure.until is none and [closure.from, closure.entered, then].all(at => at < hour_began)
  })
}

fn Listener.renewed_end(self, first_end: Minute, minutes: Int) -> Minute {
  var end = first_end
  while end <= @minute() { end += minutes }
  end
}

fn Listener.check_closures_ended(edit self, lines: [Text]) {
  past = @closures.filter(closure => closure.until is some(end) and 60 * end <= @seconds)
  expect lines.filter(line => line.starts_with("Closure "))
    == past.map(closure => "Closure {closure.number} has ended.")
  @closures.retain(closure => not past.has(closure))
}

fn Listener.check_closure_warnings(self) {
  var due = Set<(Text, Int)>()
  for name, skipper in @skippers {
    end = @held_until(skipper) else continue
    for closure in @closures {
      if closure.from < end { due.add((name, closure.number)) }
    }
  }

  expect @closure_warnings == due
}

// ## The queue

// Barges are told in the order in which they chose.
fn Listener.check_queue(edit self, lines: [Text]) {
  places = lines.filter_map(line => {
    if line.contains("WITHDRAWN") { return none }
    @harbour.barges.find_where(barge => line.starts_with("{barge.name} #"))
  })

  for i in 1..places.size {
    (first, second) = (places[i - 1], places[i])
    expect (@first_window_end(first), first) < (@first_window_end(second), second)
    if first > second { @turns_out_of_site_order += 1 }
  }
}

fn Listener.first_window_end(self, place: Int) -> Minute {
  skipper = @skippers[@harbour.barges[place].name]
  plan_end = @minute() + 24 * 60
  var opened = @minute()
  for minute in @minute()..plan_end {
    if @spare_water(skipper, skipper.last_report().load_t, minute, minute + 1) > 0 { continue }
    if minute - opened >= @harbour.leeway_min + skipper.barge.passage_min { return minute }
    opened = minute + 1
  }

  plan_end
}
