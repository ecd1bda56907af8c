import time { Date }
import tzdata
import ./media { File }
import ./state { Move, Terms }

// Days and hours count from 26 March 2027 in UTC, which is two days before London's clocks change.
type Day = Int where 0 <= it <= 5
type Hour = Int where 0 <= it <= 7 * 24

fn date(day: Day) -> Date {
  Date.parse("2027-03-26")?.plus_days(day) else panic("that's a date")
}

fn moment(hour: Int) -> Moment { date(0).start_of_day() + 1h * hour }

// Each of `moves` has the hour of a move and the new last day.
fn moved_campaign(booked_until: Day, moves: [(Hour, Day)]) -> Campaign {
  var last_day = date(booked_until), saved = List<Move>()
  for (hour, day) in moves {
    saved.push(Move { at: moment(hour), old_last_day: last_day })
    last_day = date(day)
  }

  terms = Terms {
    name: "Spring",
    advertiser: "fizz",
    file: File { url: "https://media.example/a.mp4", sha256: "a".repeat(64) },
    seconds: 15,
    share_percent: 25,
    schedule: Schedule { first_day: date(0), last_day },
  }

  Campaign { terms, booked_at: moment(0), moves: saved }
}

test "each hour is promised by the last day that the campaign had in that hour" (
  booked_until: Day,
  drawn: List<(Hour, Day)>,
  from: Hour,
  until: Hour,
) {
  zone_name: Text = each("Etc/GMT+12", "Europe/London", "Etc/GMT-14")
  local_zone = tzdata.load(zone_name) else panic("that's a zone")
  moves = drawn.sorted_by(((hour, _)) => hour)

  // The slow, plain version: look at the calendar and at the booking once an hour.
  var expected = 0
  for hour in from..until {
    last_day = moves.last_where(((at, _)) => at <= hour)?.1 else booked_until
    if date(0) <= local_zone.to_local(moment(hour)).date <= date(last_day) { expected += 900 }
  }

  campaign = moved_campaign(booked_until, moves)
  screen = Screen {
    store: "soho",
    name: "Window",
    loop_seconds: 60,
    caller_id: "",
    added_at: moment(0),
  }

  (start, end) = (moment(from).seconds(), moment(until).seconds())
  venue = Venue { screen, opening: Opening {}, local_zone }
  expect promised(campaign, venue, start, end) == expected
}
