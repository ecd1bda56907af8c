import tzdata
import ./schedule { ClockTime }

type Quarter = Int where 0 <= it <= 96
type Edges = List<Quarter> where it.size <= 8
type Day = Int where 0 <= it <= 9
type Offset = Int where 0 <= it <= 5 * 86_400

// Each zone's clocks change two days after its date. Havana's and Santiago's change at midnight,
// and Lord Howe's by half an hour.
table Place     | zone_name: Str        | date: Str {
  london_spring | "Europe/London"       | "2027-03-26"
  london_autumn | "Europe/London"       | "2027-10-29"
  havana_spring | "America/Havana"      | "2027-03-12"
  santiago      | "America/Santiago"    | "2027-04-02"
  lord_howe     | "Australia/Lord_Howe" | "2027-04-02"
  kiritimati    | "Pacific/Kiritimati"  | "2027-03-01"
}

fn Place.zone(self) -> Zone { tzdata.load(@zone_name) else panic("that's a zone") }

fn Place.day(self, later: Int) -> Date {
  Date.parse(@date)?.plus_days(later) else panic("that's a date")
}

fn Place.instant(self, offset: Int) -> Int { @day(0).start_of_day().seconds() + offset }

// Each pair of edges is a window, and one that's left over runs to midnight. Windows may touch.
fn windows(edges: Edges) -> DayHours {
  pairs = (edges.sorted() + [96]).chunks(2).filter(pair => pair.size == 2 and pair[0] < pair[1])
  pairs.map(pair => Window {
    from: ClockTime { minutes: pair[0] * 15 },
    until: ClockTime { minutes: pair[1] * 15 },
  })
}

// Changes are drawn in any order of time, as when the server's clock is set back.
data DrawnChange { since: Offset, week: [Edges; 7], dates: List<(Day, Edges)> }
type History = List<DrawnChange> where it.size <= 4

fn Place.opening(self, history: History) -> Opening {
  changes = history.map(drawn => {
    [mon, tue, wed, thu, fri, sat, sun] = drawn.week.map(windows) else panic("that's a week")
    dates = Map.of(drawn.dates, ((day, edges)) => (@day(day), windows(edges)))
    hours = OpeningHours { week: Week { mon, tue, wed, thu, fri, sat, sun }, dates }
    HoursChange { since: Moment.from_seconds(@instant(drawn.since)), hours: Frozen.of(hours) }
  })

  Opening { changes }
}

data DrawnSchedule { wait: Day, days: Day, edges: Edges }

fn Place.schedule(self, drawn: DrawnSchedule) -> Schedule {
  hours = windows(drawn.edges)
  Schedule {
    first_day: @day(drawn.wait - 4),
    last_day: @day(drawn.wait - 4 + drawn.days),
    hours: if hours.is_empty() { all_day } else { hours },
  }
}

// The slow, plain version: look at the wall clock, and at the last sign that was put on the door.
fn may_play(opening: Opening, when: Schedule, local_zone: Zone, at: Int) -> Bool {
  wall = local_zone.to_local(Moment.from_seconds(at))
  minute = wall.time.hour * 60 + wall.time.minute
  var is_open = true
  for change in opening.changes {
    if change.since.seconds() > at { continue }
    Week { mon, tue, wed, thu, fri, sat, sun } = change.hours.week
    usual = [mon, tue, wed, thu, fri, sat, sun][wall.date.weekday() - 1]
    today = change.hours.dates.get(wall.date) else usual
    is_open = today.any(window => window.from.minutes <= minute < window.until.minutes)
  }

  is_open
    and when.first_day <= wall.date <= when.last_day
    and when.hours.any(window => window.from.minutes <= minute < window.until.minutes)
}

// Returns each unbroken run in which it may play. Between changes of hours, nothing changes inside
// a quarter of an hour, so this looks once in each.
fn runs(
  opening: Opening,
  when: Schedule,
  local_zone: Zone,
  from: Int,
  until: Int,
) -> List<(Int, Int)> {
  var found = List<(Int, Int)>(), at = from
  while at < until {
    later = opening.changes.map(each => each.since.seconds()).filter(since => since > at)
    next = min(min((at / 900 + 1) * 900, later.min() else until), until)
    if may_play(opening, when, local_zone, at) {
      if found.last()?.1 == at { found[found.size - 1].1 = next } else { found.push((at, next)) }
    }

    at = next
  }

  found
}

test "airtime and runs agree with watching the wall clock and the door" (
  place: Place,
  history: History,
  drawn: DrawnSchedule,
  start: Offset,
) {
  (opening, when, local_zone) = (place.opening(history), place.schedule(drawn), place.zone())
  (from, until) = (place.instant(start / 2), place.instant(start + 3 * day_seconds))
  seen = runs(opening, when, local_zone, from, until)
  expect opening.airtime(when, local_zone, from, until) == seen.sum(run => run.1 - run.0)

  var longest = (from, from)
  for (opens, closes) in seen {
    if closes - opens > longest.1 - longest.0 { longest = (opens, closes) }
    expect opening.on_air_until(when, local_zone, opens, until) == closes
    expect opening.on_air_until(when, local_zone, closes, until) == closes
  }

  expect opening.longest_run(when, local_zone, from, until) == longest
}

// Each window is also tried alone, since a narrow schedule is more often shut out.
test "a schedule is shut out if some of it is to come, and none of that is open" (
  place: Place,
  history: History,
  drawn: DrawnSchedule,
  start: Offset,
) {
  (opening, local_zone) = (place.opening(history), place.zone())
  (now, end) = (place.instant(start), place.instant(16 * day_seconds))
  whole = place.schedule(drawn)
  for when in [whole] + whole.hours.map(window => Schedule { ..whole, hours: [window] }) {
    is_to_come = not runs(Opening {}, when, local_zone, now, end).is_empty()
    expect opening.shuts_out(when, local_zone, now)
      == (is_to_come and runs(opening, when, local_zone, now, end).is_empty())
  }
}

fn only_sundays(edges: Edges, dates: Map<Date, DayHours>) -> Opening {
  week = Week { mon: [], tue: [], wed: [], thu: [], fri: [], sat: [], sun: windows(edges) }
  hours = Frozen.of(OpeningHours { week, dates })
  Opening { changes: [HoursChange { since: Moment.epoch(), hours }] }
}

test "an hour that the clocks skip isn't open time" {
  place = Place.london_spring
  opening = only_sundays([4, 8], Map())
  for (days, is_shut_out) in [(8, true), (9, false)] {
    when = Schedule { first_day: place.day(0), last_day: place.day(days) }
    expect opening.shuts_out(when, place.zone(), place.instant(0)) == is_shut_out
  }
}

test "a schedule that runs for thousands of years finds its one open day, however far off" {
  place = Place.london_spring
  last_day = Date.parse("9999-12-31") else panic("that's a date")
  breakfasts = Schedule { first_day: place.day(0), last_day, hours: windows([24, 32]) }
  (local_zone, now) = (place.zone(), place.instant(0))
  expect only_sundays([32, 80], Map()).shuts_out(breakfasts, local_zone, now)

  one_early_start = Map.of_pairs([(last_day, windows([31, 80]))])
  expect not only_sundays([32, 80], one_early_start).shuts_out(breakfasts, local_zone, now)

  closed_sundays =
    Map.of(List.filled_by(366, at => at), week => (place.day(2 + 7 * week), windows([])))
  opening = only_sundays([24, 80], closed_sundays)
  expect not opening.shuts_out(breakfasts, local_zone, now)
  expect opening.shuts_out(Schedule { ..breakfasts, last_day: place.day(7 * 366) }, local_zone, now)
}
