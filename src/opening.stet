// When a store is open. Instants and local seconds are as in schedule.stet.
part proofs/opening

import json { Json }
import time { Date, DayNumber }
import zone { Zone }
import ./schedule { all_day, day_seconds, Schedule, Window }

// One day's opening hours, which are empty if it's closed all day.
pub type DayHours = List<Window>
  where it.is_empty() or schedule.are_in_order(it),
    "must be up to 24 windows, in order and not overlapping"

pub data Week is Json {
  mon: DayHours,
  tue: DayHours,
  wed: DayHours,
  thu: DayHours,
  fri: DayHours,
  sat: DayHours,
  sun: DayHours,
}

// Each of the `dates` replaces its weekday's hours.
pub data OpeningHours { week: Week, dates: Map<Date, DayHours> }

// What a store has until its hours are first set.
pub fn always_open() -> OpeningHours {
  week = Week {
    mon: all_day,
    tue: all_day,
    wed: all_day,
    thu: all_day,
    fri: all_day,
    sat: all_day,
    sun: all_day,
  }

  OpeningHours { week, dates: Map() }
}

// The hours that were saved at one time. Each poll reads all of a store's, so they're shared.
pub data HoursChange { since: Moment, hours: Frozen<OpeningHours> }

// All the hours that a store has had, in the order that they were saved. With none, it's always
// open.
pub data Opening { changes: List<HoursChange> = [] }

// What the claims mean by "open": by the last hours that had been saved by that second.
pub spec fn Opening.is_open(self, local_zone: Zone, instant: Int) -> Bool {
  change = @changes.last_where(each => each.since.seconds() <= instant) else return true
  change.hours.value.is_open(local_zone, instant)
}

spec fn OpeningHours.is_open(self, local_zone: Zone, instant: Int) -> Bool {
  schedule.is_moment(instant)
    and @has_local(instant + local_zone.offset_at(Moment.from_seconds(instant)).seconds)
}

spec fn OpeningHours.has_local(self, local: Int) -> Bool {
  any window in @on(local.floor_div(86_400)) {
    window.from.minutes * 60 <= local.floor_mod(86_400) < window.until.minutes * 60
  }
}

pub spec fn Opening.stays_on_air(
  self,
  when: Schedule,
  local_zone: Zone,
  from: Int,
  until: Int,
) -> Bool {
  every instant in from..until {
    when.is_on_air(local_zone, instant) and @is_open(local_zone, instant)
  }
}

pub spec fn Opening.has_no_run_over(
  self,
  when: Schedule,
  local_zone: Zone,
  from: Int,
  until: Int,
  seconds: Int,
) -> Bool {
  every start in from..=until {
    every end in start..=until {
      if @stays_on_air(when, local_zone, start, end) { end - start <= seconds }
    }
  }
}

// The seconds in which a schedule is on air and the store is open.
pub spec fn Opening.seconds_on_air(
  self,
  when: Schedule,
  local_zone: Zone,
  from: Int,
  until: Int,
) -> Int {
  claim 0 <= result <= max(until - from, 0)
  decreases until - from

  if until <= from { return 0 }
  counts = when.is_on_air(local_zone, until - 1) and @is_open(local_zone, until - 1)
  @seconds_on_air(when, local_zone, from, until - 1) + if counts { 1 } else { 0 }
}

// Day 0 is 1 January 1970, which was a Thursday.
fn Week.on(self, day: Int) -> [Window] {
  match day.floor_mod(7) {
    0 => @thu
    1 => @fri
    2 => @sat
    3 => @sun
    4 => @mon
    5 => @tue
    else => @wed
  }
}

fn OpeningHours.on(self, day: Int) -> [Window] {
  if DayNumber.of(day) is some(number) and @dates.get(Date.from_day_number(number)) is some(hours) {
    return hours
  }

  @week.on(day)
}

// Returns whether it's open in a local second, and the local second at which that may next change.
fn OpeningHours.stretch(self, local: Int) -> (Bool, Int) {
  claim local < result.1 and every second in local..result.1 { @has_local(second) == result.0 }

  (day, second) = (local.floor_div(day_seconds), local.floor_mod(day_seconds))
  midnight = day * day_seconds
  window =
    @on(day).first_where(each => second < each.end()) else return (false, midnight + day_seconds)
  is_open = window.start() <= second
  (is_open, midnight + if is_open { window.end() } else { window.start() })
}

fn OpeningHours.airtime(self, when: Schedule, local_zone: Zone, from: Int, until: Int) -> Int {
  claim result == @seconds_on_air(when, local_zone, from, until)

  var total = 0, at = from
  while at < until {
    invariant from <= at <= max(from, until)
      and total == @seconds_on_air(when, local_zone, from, at)

    (offset, end) = schedule.offset_span(local_zone, at, until)
    spec start = at
    while at < end {
      invariant start <= at <= end and total == @seconds_on_air(when, local_zone, from, at)

      (is_open, changes) = @stretch(at + offset)
      next = min(changes - offset, end)
      if is_open {
        total += when.airtime_at_offset(local_zone, offset, at, next)
      }

      at = next
    }
  }

  total
}

// Counts the scheduled seconds from one instant until another in which the store is open.
pub fn Opening.airtime(self, when: Schedule, local_zone: Zone, from: Int, until: Int) -> Int {
  claim result == @seconds_on_air(when, local_zone, from, until)

  // Working back from the latest hours, each has the time from its `since` that's still left.
  var total = 0, end = until
  for number, change in reverse @changes {
    invariant end <= from
      or every later in number..@changes.size { end <= @changes[later].since.seconds() }
    invariant total + @seconds_on_air(when, local_zone, from, end)
      == @seconds_on_air(when, local_zone, from, until)

    if end <= from { return total }
    start = max(min(change.since.seconds(), end), from)
    proof hours_in_force_are_counted(self, change.hours.value, when, local_zone, from, start, end)
    total += change.hours.value.airtime(when, local_zone, start, end)
    end = start
  }

  total + when.airtime(local_zone, from, end)
}

// Returns whether it's open at an instant, and how far that's sure to hold on the way to `limit`.
fn Opening.stretch(self, local_zone: Zone, at: Int, limit: Int) -> (Bool, Int) {
  proved require at < limit
  claim at <= result.1 <= limit and @is_open(local_zone, at) == result.0
  claim every instant in at..result.1 {
    if schedule.is_moment(instant) { @is_open(local_zone, instant) == result.0 }
  }

  var end = limit
  for number, change in reverse @changes {
    invariant at < end <= limit
    invariant every later in number..@changes.size { end <= @changes[later].since.seconds() }

    if change.since.seconds() <= at {
      (offset, offset_ends) = schedule.offset_span(local_zone, at, end)
      (is_open, changes) = change.hours.stretch(at + offset)
      return (is_open, min(changes - offset, offset_ends))
    }

    // Hours are dated after `at` only if the clock has been set back, or was read before the save.
    end = min(change.since.seconds(), end)
  }

  (true, end)
}

// Returns the first instant from `now` on at which the store stops being open, or closed if
// `is_open` is false, or `limit` if that's sooner.
fn Opening.stays_until(self, is_open: Bool, local_zone: Zone, now: Int, limit: Int) -> Int {
  claim now <= result <= max(now, limit)
  claim every instant in now..result {
    if schedule.is_moment(instant) { @is_open(local_zone, instant) == is_open }
  }

  claim result >= limit or @is_open(local_zone, result) != is_open

  var at = now
  while at < limit {
    (is_open_there, end) = @stretch(local_zone, at, limit)
    if is_open_there != is_open { break }
    at = end
  }

  at
}

// Returns the first instant from `now` on that's closed or isn't scheduled, or `limit` if that's
// sooner.
pub fn Opening.on_air_until(self, when: Schedule, local_zone: Zone, now: Int, limit: Int) -> Int {
  claim now <= result <= max(now, limit)
  claim @stays_on_air(when, local_zone, now, result)
  claim result >= limit or not (when.is_on_air(local_zone, result) and @is_open(local_zone, result))

  when.on_air_until(local_zone, now, @stays_until(true, local_zone, now, limit))
}

// Returns where the longest unbroken run of open, scheduled time between two instants starts and
// ends.
pub fn Opening.longest_run(
  self,
  when: Schedule,
  local_zone: Zone,
  from: Int,
  until: Int,
) -> (Int, Int) {
  require from <= until
  claim from <= result.0 <= result.1 <= until
    and @stays_on_air(when, local_zone, result.0, result.1)
  claim @has_no_run_over(when, local_zone, from, until, result.1 - result.0)

  var longest = (from, from), at = from
  while at < until {
    invariant at == from or at == until or not @is_open(local_zone, at)

    opens = @stays_until(false, local_zone, at, until)
    at = @stays_until(true, local_zone, opens, until)
    (start, end) = when.longest_run(local_zone, opens, at)
    if end - start > longest.1 - longest.0 { longest = (start, end) }
  }

  longest
}

fn overlap(a: [Window], b: [Window]) -> Bool {
  a.any(one => b.any(other => one.start() < other.end() and other.start() < one.end()))
}

// Whether it's open for a scheduled second of a local day, from an instant on. The wall clock isn't
// enough to go by, since the time may have passed, or be in an hour that the clocks skip.
fn OpeningHours.opens_on(self, day: Int, when: Schedule, local_zone: Zone, from: Int) -> Bool {
  // No zone is as much as a day from UTC.
  (start, end) = ((day - 1) * day_seconds, (day + 2) * day_seconds)
  overlap(@on(day), when.hours) and @airtime(when, local_zone, max(start, from), end) > 0
}

// Whether it's open for any scheduled second from an instant on. A schedule can run for thousands
// of years, so this doesn't look at all of its days.
fn OpeningHours.ever_opens(self, when: Schedule, local_zone: Zone, from: Int) -> Bool {
  first = max(when.first_day.day_number(), from.floor_div(day_seconds) - 1)
  last = when.last_day.day_number()
  if not [0, 1, 2, 3, 4, 5, 6].any(day => overlap(@week.on(day), when.hours)) {
    return @dates.any((date, _) => {
      first <= date.day_number() <= last and @opens_on(date.day_number(), when, local_zone, from)
    })
  }

  // Some weekday suits it, so this ends at about the first of those that no date replaces.
  for day in first..=last {
    if @opens_on(day, when, local_zone, from) { return true }
  }

  false
}

// Whether some of a schedule is still to come, and the store will be open for none of it.
pub fn Opening.shuts_out(self, when: Schedule, local_zone: Zone, now: Int) -> Bool {
  latest = @changes.last() else return false

  // That's `now`, unless the clock has been set back.
  since = max(latest.since.seconds(), now)
  @airtime(when, local_zone, now, since) == 0
    and not latest.hours.ever_opens(when, local_zone, since)
    and always_open().ever_opens(when, local_zone, now)
}
