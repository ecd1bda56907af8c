// When something may play: a range of local dates, and windows of local time on each of them.
//
// An instant here is a whole number of seconds since 1970 in UTC. A "local second" is that plus the
// zone's offset, so it counts what the clock on the shop's wall shows.
part proofs/schedule

import json { Json }
import time { Date }
import zone { Zone }

pub const day_seconds = 86_400

// A time on the wall clock, from "00:00" to "24:00".
pub data ClockTime { minutes: Int } where 0 <= minutes <= 24 * 60

pub ClockTime is Shown {
  fn text(self) -> Text {
    "{(@minutes / 60).zero_pad(2)}:{(@minutes % 60).zero_pad(2)}"
  }
}

pub ClockTime is FromText {
  misfit = "must be a time from 00:00 to 24:00"

  fn read(text: Str) -> ClockTime? {
    if text == "24:00" { return ClockTime { minutes: 24 * 60 } }
    if text.size != 5 { return none }
    parsed = try time.TimeOfDay.parse(text)
    ClockTime { minutes: parsed.hour * 60 + parsed.minute }
  }
}

pub data Window { from: ClockTime, until: ClockTime }
pub Window is Json

pub fn Window.start(self) -> Int { @from.minutes * 60 }
pub fn Window.end(self) -> Int { @until.minutes * 60 }

pub type Hours = List<Window>
  where are_in_order(it), "must be 1 to 24 windows, in order and not overlapping"

spec fn are_apart(windows: [Window]) -> Bool {
  every k in 0..windows.size {
    windows[k].from.minutes < windows[k].until.minutes
      and every j in 0..k { windows[j].until.minutes <= windows[k].from.minutes }
  }
}

pub fn are_in_order(windows: [Window]) -> Bool {
  claim if result { are_apart(windows) }

  for at, window in windows {
    if window.start() >= window.end() { return false }
    if at > 0 and window.start() < windows[at - 1].end() { return false }
  }

  1 <= windows.size <= 24
}

pub const all_day: Hours = [
  Window { from: ClockTime { minutes: 0 }, until: ClockTime { minutes: 24 * 60 } },
]

pub data Schedule { first_day: Date, last_day: Date, hours: Hours = all_day }
  where first_day <= last_day, "can't end before it starts"

pub Schedule is Json

// Returns none if it would end before it starts.
pub fn Schedule.ending_on(self, last_day: Date) -> Schedule? {
  claim (result is none) == (last_day < @first_day)
  claim if result is some(moved) {
    moved.first_day == @first_day and moved.last_day == last_day and moved.hours == @hours
  }

  if last_day < @first_day { return none }
  Schedule { ..self, last_day }
}

// What the claims mean by "on its dates and in its local hours".
pub spec fn Schedule.is_on_air(self, local_zone: Zone, instant: Int) -> Bool {
  is_moment(instant)
    and @has_local(instant + local_zone.offset_at(Moment.from_seconds(instant)).seconds)
}

pub spec fn Schedule.stays_on_air(self, local_zone: Zone, from: Int, until: Int) -> Bool {
  every instant in from..until { @is_on_air(local_zone, instant) }
}

pub spec fn Schedule.has_no_run_over(
  self,
  local_zone: Zone,
  from: Int,
  until: Int,
  seconds: Int,
) -> Bool {
  every start in from..=until {
    every end in start..=until {
      if @stays_on_air(local_zone, start, end) { end - start <= seconds }
    }
  }
}

pub spec fn Schedule.seconds_on_air(self, local_zone: Zone, from: Int, until: Int) -> Int {
  claim 0 <= result <= max(until - from, 0)
  decreases until - from

  if until <= from { return 0 }
  @seconds_on_air(local_zone, from, until - 1)
    + if @is_on_air(local_zone, until - 1) { 1 } else { 0 }
}

pub spec fn is_moment(instant: Int) -> Bool { -576_460_752_304 <= instant <= 576_460_752_303 }

spec fn Schedule.has_local(self, local: Int) -> Bool {
  @first_day.day_number() <= local.floor_div(86_400) <= @last_day.day_number()
    and any window in @hours {
      window.from.minutes * 60 <= local.floor_mod(86_400) < window.until.minutes * 60
    }
}

// Returns the local second at which the window that has `local` in it closes, if there is one.
fn Schedule.window_end(self, local: Int) -> Int? {
  claim (result is not none) == @has_local(local)
  claim if result is some(end) {
    local < end and every second in local..end { @has_local(second) }
  }

  (day, second) = (local.floor_div(day_seconds), local.floor_mod(day_seconds))
  if not (@first_day.day_number() <= day <= @last_day.day_number()) { return none }
  window = try @hours.first_where(each => each.start() <= second < each.end())
  day * day_seconds + window.end()
}

// Returns the local second at which the day's next window opens, or else the next midnight.
fn Schedule.break_end(self, local: Int) -> Int {
  proved require not @has_local(local)
  claim local < result and every second in local..result { not @has_local(second) }

  (day, second) = (local.floor_div(day_seconds), local.floor_mod(day_seconds))
  day * day_seconds + (@hours.first_where(each => each.start() > second)?.start() else day_seconds)
}

// Counts the scheduled local seconds before `local`.
fn Schedule.seconds_before(self, local: Int) -> Int {
  claim result == seconds_in(@hours, @elapsed(local))

  start = Int(@first_day.day_number()) * day_seconds
  end = (Int(@last_day.day_number()) + 1) * day_seconds
  elapsed = local.clamp(start, end) - start
  (days, second) = (elapsed / day_seconds, elapsed % day_seconds)
  @hours.sum(window => {
    length = window.end() - window.start()
    days * length + (second - window.start()).clamp(0, length)
  })
}

// Returns the zone's offset at an instant, and how far that holds on the way to `limit`.
pub fn offset_span(local_zone: Zone, at: Int, limit: Int) -> (Int, Int) {
  proved require at < limit
  claim is_moment(at) and at <= result.1 <= limit
  claim result.0 == local_zone.offset_at(Moment.from_seconds(at)).seconds
  claim every instant in at..result.1 {
    if is_moment(instant) {
      local_zone.offset_at(Moment.from_seconds(instant)).seconds == result.0
    }
  }

  moment = Moment.from_seconds(at)
  change = local_zone.next_change(moment)?.seconds() else limit
  (local_zone.offset_at(moment).seconds, min(change, limit))
}

// Counts the scheduled seconds between two instants that have the same offset.
pub fn Schedule.airtime_at_offset(
  self,
  local_zone: Zone,
  offset: Int,
  from: Int,
  until: Int,
) -> Int {
  proved require from <= until and -611_999 <= offset <= 611_999
  proved require every instant in from..until {
    if is_moment(instant) {
      local_zone.offset_at(Moment.from_seconds(instant)).seconds == offset
    }
  }

  claim result == @seconds_on_air(local_zone, from, until)

  proof span_is_counted(self, local_zone, from, from, until, offset)
  @seconds_before(until + offset) - @seconds_before(from + offset)
}

// Counts the scheduled seconds that really pass from one instant until another. An hour that the
// clocks skip isn't counted, and one that they repeat is counted twice.
pub fn Schedule.airtime(self, local_zone: Zone, from: Int, until: Int) -> Int {
  claim result == @seconds_on_air(local_zone, from, until)

  var total = 0, at = from
  while at < until {
    (offset, end) = offset_span(local_zone, at, until)
    proof span_is_counted(self, local_zone, from, at, end, offset)
    total += @seconds_before(end + offset) - @seconds_before(at + offset)
    at = end
  }

  total
}

// Returns the first instant from `now` on that isn't scheduled, or `limit` if that's sooner.
pub fn Schedule.on_air_until(self, local_zone: Zone, now: Int, limit: Int) -> Int {
  claim now <= result <= max(now, limit)
  claim @stays_on_air(local_zone, now, result)
  claim result >= limit or not @is_on_air(local_zone, result)

  var at = now
  while at < limit {
    (offset, end) = offset_span(local_zone, at, limit)
    closes = @window_end(at + offset) else break
    at = min(closes - offset, end)
  }

  at
}

// Returns the first instant from `now` on that's scheduled, or `limit` if that's sooner.
fn Schedule.off_air_until(self, local_zone: Zone, now: Int, limit: Int) -> Int {
  claim now <= result <= max(now, limit)
  claim every instant in now..result { not @is_on_air(local_zone, instant) }

  var at = now
  while at < limit {
    (offset, end) = offset_span(local_zone, at, limit)
    if @window_end(at + offset) is not none { break }
    at = min(@break_end(at + offset) - offset, end)
  }

  at
}

// Returns where the longest unbroken run of scheduled time between two instants starts and ends.
pub fn Schedule.longest_run(self, local_zone: Zone, from: Int, until: Int) -> (Int, Int) {
  require from <= until
  claim from <= result.0 <= result.1 <= until and @stays_on_air(local_zone, result.0, result.1)
  claim @has_no_run_over(local_zone, from, until, result.1 - result.0)

  var longest = (from, from), at = from
  while at < until {
    invariant at == from or at == until or not @is_on_air(local_zone, at)

    opens = @off_air_until(local_zone, at, until)
    at = @on_air_until(local_zone, opens, until)
    if at - opens > longest.1 - longest.0 { longest = (opens, at) }
  }

  longest
}

// Returns a date that no store's calendar is behind, whatever its zone.
pub fn earliest_date(now: Moment) -> Date { time.date(now - 24h) }
