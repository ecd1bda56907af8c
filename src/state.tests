// These tests break each rule in `State.rules` on purpose. The routes never do, so nothing else
// would notice if a rule were weakened or removed.
import time { DayNumber }
import ./schedule { ClockTime, Window }

// When each change is made.
const present = Moment.from_seconds(1_000)

fn sample_campaign() -> Campaign {
  terms = Terms {
    name: "Spring",
    advertiser: "fizz",
    file: File { url: "https://media.example/a.mp4", sha256: "a".repeat(64) },
    seconds: 15,
    share_percent: 25,
    schedule: sample_schedule(),
  }

  Campaign { terms, booked_at: Moment.epoch() }
}

fn sample_schedule() -> Schedule {
  Schedule { first_day: Date.from_day_number(0), last_day: Date.from_day_number(9) }
}

fn sample_screen() -> Screen {
  Screen {
    store: "soho",
    name: "Window",
    loop_seconds: 60,
    caller_id: "key:window",
    added_at: Moment.epoch(),
  }
}

fn hours_since(since: Moment) -> HoursChange {
  HoursChange { since, hours: Frozen.of(opening.always_open()) }
}

fn deliver(edit state: State, screen_id: Str, total: Size, until: Int) {
  state.tallies.put(("spring", screen_id), Tally { delivered: total })
  state.reported_until.put(screen_id, until)
}

fn sample_state() -> State {
  var state = State {}
  state.stores.put("soho", Store { name: "Soho", time_zone: "Europe/London" })
  state.hours.put(("soho", 0), hours_since(Moment.epoch()))
  state.people.put("mia", Rights { is_marketer: true, manages: [] })
  state.people.put("max", Rights { is_marketer: false, manages: ["soho"] })
  state.advertisers.put("fizz", Advertiser { name: "Fizz", categories: ["cola"] })
  state.campaigns.put("spring", sample_campaign())
  deliver(edit state, "window", total: 30, until: 100)
  state.downloads.put("window", Set<Text>.of(["b".repeat(64)]))
  state.screens.put("window", sample_screen())
  state.screens.put("till", Screen {
    ..sample_screen(),
    caller_id: "key:till",
    added_at: Moment.from_seconds(500),
  })

  state
}

// Returns whether the rules let this user make this edit. The user "admin" is an admin.
fn is_allowed(user_id: Str, make_edit: fn(edit State)) -> Bool {
  is_allowed_from(sample_state(), user_id, make_edit)
}

fn is_allowed_from(before: State, user_id: Str, make_edit: fn(edit State)) -> Bool {
  role = if user_id == "admin" { admin_role } else { 0 }
  var after = copy before, tx = saved_state.fake_tx(user_id, present, role)
  make_edit(edit after)
  saved_state.run_rules(before, after, edit tx)
  tx.broken_rule is none
}

test "only an admin adds a store, and it keeps its time zone" {
  paris = Store { name: "Paris", time_zone: "Europe/Paris" }
  expect is_allowed("admin", state => state.stores.put("paris", paris))
  expect not is_allowed("mia", state => state.stores.put("paris", paris))
  expect not is_allowed("admin", state => state.stores.put("soho", paris))
  expect not is_allowed("admin", state => state.stores.remove("soho"))
}

test "only an admin gives rights" {
  everything = Rights { is_marketer: true, manages: ["soho"] }
  expect is_allowed("admin", state => state.people.put("max", everything))
  expect not is_allowed("max", state => state.people.put("max", everything))
}

fn edit_screen(edit state: State, change: fn(edit Screen)) {
  expect state.screens.update("window", change)
}

test "only an admin changes a screen, and its time in its store is never rewritten" {
  expect is_allowed(
    "admin",
    state => edit_screen(edit state, screen => screen.retired_at = present),
  )
  expect not is_allowed(
    "max",
    state => edit_screen(edit state, screen => screen.retired_at = present),
  )
  expect not is_allowed("admin", state => edit_screen(edit state, screen => screen.store = "paris"))
  expect not is_allowed(
    "admin",
    state => edit_screen(edit state, screen => screen.loop_seconds = 90),
  )
  expect not is_allowed(
    "admin",
    state => edit_screen(edit state, screen => screen.always_on = true),
  )
  expect not is_allowed("admin", state => state.screens.remove("window"))

  other = present + each(-1h, 1h)
  expect not is_allowed(
    "admin",
    state => edit_screen(edit state, screen => screen.added_at = other),
  )
  expect not is_allowed(
    "admin",
    state => edit_screen(edit state, screen => screen.retired_at = other),
  )
}

test "a new screen or campaign isn't backdated" {
  door = Screen { ..sample_screen(), caller_id: "key:door", added_at: present }
  summer = Campaign { ..sample_campaign(), booked_at: present }
  earlier = present - 1h
  expect is_allowed("admin", state => state.screens.put("door", door))
  expect not is_allowed("admin", state => state.screens.put("door", Screen {
    ..door,
    added_at: earlier,
  }))

  expect not is_allowed("admin", state => state.screens.put("door", Screen {
    ..door,
    retired_at: earlier,
  }))

  expect is_allowed("mia", state => state.campaigns.put("summer", summer))
  expect not is_allowed("mia", state => state.campaigns.put("summer", Campaign {
    ..summer,
    booked_at: earlier,
  }))

  expect not is_allowed("mia", state => state.campaigns.put("summer", Campaign {
    ..summer,
    stopped_at: earlier,
  }))
}

test "only a marketer changes an advertiser, and nobody removes one" {
  changed = Advertiser { name: "Fizz", categories: [] }
  expect is_allowed("mia", state => state.advertisers.put("fizz", changed))
  expect not is_allowed("max", state => state.advertisers.put("fizz", changed))
  expect not is_allowed("mia", state => state.advertisers.remove("fizz"))
}

test "only a marketer stops a campaign, as of now and with the same terms" {
  stopped = Campaign { ..sample_campaign(), stopped_at: present }
  backdated = Campaign { ..stopped, stopped_at: present - 1h }
  smaller = Campaign { ..stopped, terms: Terms { ..stopped.terms, share_percent: 5 } }
  expect is_allowed("mia", state => state.campaigns.put("spring", stopped))
  expect not is_allowed("max", state => state.campaigns.put("spring", stopped))
  expect not is_allowed("mia", state => state.campaigns.put("spring", backdated))
  expect not is_allowed("mia", state => state.campaigns.put("spring", smaller))
  expect not is_allowed("mia", state => state.campaigns.remove("spring"))
}

// The sample campaign, with its last day just moved from day 9.
fn moved_to(day: DayNumber) -> Campaign {
  var campaign = sample_campaign()
  campaign.terms.schedule = Schedule { ..sample_schedule(), last_day: Date.from_day_number(day) }
  campaign.moves = [Move { at: present, old_last_day: Date.from_day_number(9) }]
  campaign
}

fn may_save(user_id: Str, campaign: Campaign, was: Campaign = sample_campaign()) -> Bool {
  var before = sample_state()
  before.campaigns.put("spring", was)
  is_allowed_from(before, user_id, state => state.campaigns.put("spring", campaign))
}

test "only a marketer moves a last day, and nothing else changes with it" {
  moved = moved_to(each(5, 20))
  expect may_save("mia", moved) and may_save("admin", moved)
  expect not may_save("max", moved) and not may_save("key:window", moved)
  expect not may_save("mia", Campaign { ..moved, booked_at: present })

  when = moved.terms.schedule
  mornings = Window { from: ClockTime { minutes: 0 }, until: ClockTime { minutes: 720 } }
  for terms in [
    Terms { ..moved.terms, share_percent: 5 },
    Terms { ..moved.terms, schedule: Schedule { ..when, first_day: Date.from_day_number(1) } },
    Terms { ..moved.terms, schedule: Schedule { ..when, hours: [mornings] } },
  ] {
    expect not may_save("mia", Campaign { ..moved, terms })
  }
}

test "each move is recorded as it happens, and never made up or forgotten" {
  moved = moved_to(20)
  record = moved.moves[0]
  expect not may_save("mia", Campaign { ..moved, moves: [] })
  for wrong in [
    Move { ..record, at: present - 1s },
    Move { ..record, old_last_day: Date.from_day_number(8) },
  ] {
    expect not may_save("mia", Campaign { ..moved, moves: [wrong] })
  }

  next = Move { at: present, old_last_day: Date.from_day_number(20) }
  expect may_save("mia", Campaign { ..moved_to(5), moves: [record, next] }, was: moved)
  expect not may_save("mia", Campaign { ..moved_to(5), moves: [next] }, was: moved)

  new = Campaign { ..moved, booked_at: present }
  expect not is_allowed("mia", state => state.campaigns.put("summer", new))
}

test "a stopped campaign keeps its last day, and stays stopped" {
  stopped = Campaign { ..sample_campaign(), stopped_at: present }
  expect not may_save("mia", Campaign { ..moved_to(20), stopped_at: present }, was: stopped)
  expect not may_save("mia", moved_to(20), was: stopped)
}

test "only a store's managers change its notices" {
  notice = Notice { text: "Closing early", seconds: 10, schedule: sample_schedule() }
  expect is_allowed("max", state => state.notices.put(("soho", "1"), notice))
  expect not is_allowed("max", state => state.notices.put(("paris", "1"), notice))
  expect not is_allowed("mia", state => state.notices.put(("soho", "1"), notice))
}

test "only a store's managers change its hours" {
  new = hours_since(present)
  expect is_allowed(each("max", "admin"), state => state.hours.put(("soho", 1), new))
  expect not is_allowed("max", state => state.hours.put(("paris", 0), new))
  expect not is_allowed(each("mia", "key:window"), state => state.hours.put(("soho", 1), new))
}

test "new hours follow the old, and are never backdated or rewritten" {
  other = hours_since(present + each(-1s, 1s))
  expect not is_allowed("admin", state => state.hours.put(("soho", 1), other))
  number = each(-1, 0, 2)
  expect not is_allowed("admin", state => state.hours.put(("soho", number), hours_since(present)))
  expect not is_allowed("admin", state => state.hours.remove(("soho", 0)))
}

test "only a screen itself confirms its files" {
  files = Set<Text>.of(["a".repeat(64)])
  expect is_allowed("key:window", state => state.downloads.put("window", files))
  expect not is_allowed("key:window", state => state.downloads.put("door", files))
  expect not is_allowed("admin", state => state.downloads.put("window", files))
}

fn give_new_key(edit state: State) {
  edit_screen(edit state, screen => screen.caller_id = "key:new")
}

test "confirmed files don't pass to a screen's new key" {
  expect not is_allowed("admin", give_new_key)
  expect is_allowed("admin", state => {
    give_new_key(edit state)
    state.downloads.remove("window")
  })

  other = each("mia", "max", "key:till")
  expect not is_allowed(other, state => state.downloads.remove("window"))
}

test "a screen adds to its own tallies, and by no more than the time that it newly reports" {
  expect is_allowed("key:window", state => deliver(edit state, "window", total: 45, until: 115))
  expect not is_allowed("key:window", state => deliver(edit state, "window", total: 45, until: 114))
  expect not is_allowed("key:window", state => deliver(edit state, "window", total: 30, until: 99))
  expect not is_allowed("key:window", state => deliver(edit state, "window", total: 29, until: 115))
  expect not is_allowed("key:window", state => deliver(edit state, "door", total: 15, until: 115))
  expect not is_allowed("admin", state => deliver(edit state, "window", total: 45, until: 115))
}

test "a screen's first report covers only the time since it was added" {
  expect is_allowed("key:till", state => deliver(edit state, "till", total: 15, until: 515))
  expect not is_allowed("key:till", state => deliver(edit state, "till", total: 16, until: 515))
  expect not is_allowed("key:till", state => deliver(edit state, "till", total: 1, until: 499))
}

test "a screen's reports are never forgotten, and reach at most a minute ahead" {
  expect is_allowed("key:window", state => state.reported_until.put("window", 1_060))
  expect not is_allowed("key:window", state => state.reported_until.put("window", 1_061))
  expect not is_allowed("key:window", state => state.reported_until.remove("window"))
  expect not is_allowed("key:window", state => state.tallies.remove(("spring", "window")))
}

type Day = Int where 0 <= it <= 4
type Instant = Int where 0 <= it <= 5 * 86_400
data Drawn { last_day: Day, is_stopped: Bool, is_here: Bool? }

test "every campaign that could still play in a store is found, whatever its zone" (
  drawn: List<Drawn>,
  instant: Instant,
) {
  var state = State {}
  time_zone: Text = each("Etc/GMT+12", "America/New_York", "UTC", "Etc/GMT-14")
  state.stores.put("here", Store { name: "Here", time_zone })
  for at, each in drawn {
    var campaign = sample_campaign()
    campaign.terms.schedule = Schedule {
      ..sample_schedule(),
      last_day: Date.from_day_number(each.last_day),
    }

    if each.is_stopped { campaign.stopped_at = Moment.epoch() }
    if each.is_here == true { campaign.terms.stores = ["there", "here"] }
    if each.is_here == false { campaign.terms.stores = ["there"] }
    state.campaigns.put("{at}", campaign)
  }

  now = Moment.from_seconds(instant)
  today = state.zone_of("here").to_local(now).date.day_number()
  found = state.campaigns_in("here", now).map(((id, _)) => id)
  for at, each in drawn {
    if today > each.last_day { continue }
    expect found.has("{at}") == (not each.is_stopped and each.is_here != false)
  }
}
