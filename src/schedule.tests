import tzdata

fn instant(text: Str) -> Int { (time.parse(text) else panic("that's a time")).seconds() }
fn named(name: Str) -> Zone { tzdata.load(name) else panic("that's a zone") }

fn spring(hours: Str) -> Schedule {
  json.decode<Schedule>(`{"first_day":"2027-03-27","last_day":"2027-03-29","hours":` + hours + "}")
}

test "hours are local, and the last day is included" {
  mornings = spring(`[{"from":"09:00","until":"10:30"}]`)
  (from, until) = (instant("2027-01-01T00:00:00Z"), instant("2028-01-01T00:00:00Z"))
  expect mornings.airtime(named("Asia/Tokyo"), from, until) == 3 * 5_400
  expect mornings.on_air_until(named("Asia/Tokyo"), instant("2027-03-29T00:00:00Z"), until)
    == instant("2027-03-29T01:30:00Z")
}

test "the day that the clocks go forward has 23 hours, and midnight isn't a break" {
  always = spring(`[{"from":"00:00","until":"24:00"}]`)
  (from, until) = (instant("2027-03-27T00:00:00Z"), instant("2028-01-01T00:00:00Z"))
  expect always.airtime(named("Europe/London"), from, until) == 71 * 3_600
  expect always.on_air_until(named("Europe/London"), from, until) == instant("2027-03-29T23:00:00Z")
}

test "hours that are empty, backward, overlapping or not times are refused" {
  hours = each(
    `[]`,
    `[{"from":"10:00","until":"10:00"}]`,
    `[{"from":"22:00","until":"02:00"}]`,
    `[{"from":"09:00","until":"11:00"},{"from":"10:00","until":"12:00"}]`,
    `[{"from":"09:00","until":"24:01"}]`,
    `[{"from":"9","until":"10:00"}]`,
  )

  expect spring(hours) fails json.Error { .. }
}

expect json.try_decode<Schedule>(`{"first_day":"2027-03-02","last_day":"2027-03-01"}`) is none

test "a clock time reads back" (clock: ClockTime) { expect ClockTime.read("{clock}") == clock }

// The slow, plain version: look at the wall clock.
fn is_on_air(schedule: Schedule, local_zone: Zone, at: Int) -> Bool {
  wall = local_zone.to_local(Moment.from_seconds(at))
  minute = wall.time.hour * 60 + wall.time.minute
  schedule.first_day <= wall.date <= schedule.last_day
    and schedule.hours.any(window => window.from.minutes <= minute < window.until.minutes)
}

type Quarter = Int where 0 <= it <= 96
type Few = Int where 0 <= it <= 3
type Offset = Int where 0 <= it <= 4 * 86_400

// Each zone's clocks change two days after its date. Havana's change at midnight, and Lord Howe's
// by half an hour.
table Place     | zone_name: Str        | date: Str {
  london_spring | "Europe/London"       | "2027-03-26"
  london_autumn | "Europe/London"       | "2027-10-29"
  havana_spring | "America/Havana"      | "2027-03-12"
  havana_autumn | "America/Havana"      | "2027-11-05"
  lord_howe     | "Australia/Lord_Howe" | "2027-04-02"
}

test "airtime agrees with watching the wall clock" (
  place: Place,
  edges: List<Quarter>,
  wait: Few,
  days: Few,
  start: Offset,
) {
  var sorted = edges.first_items(48).sorted()
  sorted.dedup()
  windows = sorted.chunks(2).filter(pair => pair.size == 2).map(pair => Window {
    from: ClockTime { minutes: pair[0] * 15 },
    until: ClockTime { minutes: pair[1] * 15 },
  })

  date = Date.parse(place.date) else panic("that's a date")
  schedule = Schedule {
    first_day: Date.from_day_number(date.day_number() + wait),
    last_day: Date.from_day_number(date.day_number() + wait + days),
    hours: if windows.is_empty() { all_day } else { windows },
  }

  // Nothing changes inside a quarter of an hour, so the plain version looks once in each.
  local_zone = named(place.zone_name)
  from = date.start_of_day().seconds() + start
  until = from + 2 * day_seconds
  var seconds = 0, first_break: Int? = none, at = from
  var run_start = from, longest = (from, from)
  while at < until {
    next = min((at / 900 + 1) * 900, until)
    if is_on_air(schedule, local_zone, at) {
      seconds += next - at
      if next - run_start > longest.1 - longest.0 { longest = (run_start, next) }
    } else {
      first_break = first_break else at
      run_start = next
    }

    at = next
  }

  expect schedule.airtime(local_zone, from, until) == seconds
  expect schedule.on_air_until(local_zone, from, until) == (first_break else until)
  expect schedule.longest_run(local_zone, from, until) == longest
}
