// Helpers for the tests that run the real server on a simulated network, disk and clock. Each scene
// starts on Monday 2027-03-01, just after 09:00 UTC.
import json { Json }
import time
import server/scenarios { Reply, TestClient, anonymous, as_user, wait }
import ./main

pub fn with_server(scene: fn()) {
  scenarios.run(main.main, settings: ["ADMIN_NAME=admin", "ADMIN_PASSWORD=admin password"], scene)
}

// Lets a test write JSON with single quotes, in a string that has interpolations.
pub fn object(members: Str) -> Text { "\{{members}}".replace("'", `"`) }

pub fn log_in(name: Str) -> TestClient {
  as_user(name)
    .with_login(anonymous().post("/login", "name={name}&password={name}+password", :form))
}

// Returns the id of what a request has created.
pub fn created(reply: Reply) -> Text {
  expect reply.status() == 201
  reply.text_at("id")
}

pub fn add_store(time_zone: Str) -> Text {
  created(log_in("admin").post("/stores", object("'name':'A shop','time_zone':'{time_zone}'")))
}

fn add_person(name: Str, rights: Str) -> TestClient {
  person = object("'name':'{name}','password':'{name} password','rights':{object(rights)}")
  _ = created(log_in("admin").post("/people", person))
  log_in(name)
}

pub fn marketer(name: Str) -> TestClient { add_person(name, "'is_marketer':true") }

pub fn manager(name: Str, store: Str) -> TestClient { add_person(name, "'manages':['{store}']") }

// Returns a client that signs in with the key in this reply.
pub fn with_key(reply: Reply) -> TestClient {
  as_user("screen").with_header("authorization", "Bearer {reply.text_at("key")}")
}

// Returns the new screen's id, and a client that acts as it.
pub fn add_screen(store: Str, loop_seconds: Int, always_on: Bool = false) -> (Text, TestClient) {
  more = if always_on { ",'always_on':true" } else { "" }
  screen = object("'name':'Window','loop_seconds':{loop_seconds}{more}")
  reply = log_in("admin").post("/stores/{store}/screens", screen)
  (created(reply), with_key(reply))
}

pub fn add_advertiser(by: TestClient, category: Str) -> Text {
  created(by.post("/advertisers", object("'name':'A brand','categories':['{category}']")))
}

// Each clip in a test is known by one hex digit, which its hash repeats.
pub fn hash(clip: Str) -> Text { clip.repeat(64) }

fn file(clip: Str) -> Text {
  object("'url':'https://media.example/{clip}.mp4','sha256':'{hash(clip)}'")
}

pub data Booking {
  advertiser: Text,
  clip: Text = "a",
  seconds: Int = 15,
  share: Text = "25",
  gap: Int = 0,
  first_day: Text = "2027-03-01",
  last_day: Text = "2027-03-31",
  from: Text = "00:00",
  until: Text = "24:00",
  store: Text? = none,
}

pub fn Booking.body(self) -> Text {
  hours = object("'from':'{@from}','until':'{@until}'")
  schedule = object("'first_day':'{@first_day}','last_day':'{@last_day}','hours':[{hours}]")
  stores = if @store is some(id) { "['{id}']" } else { "null" }
  object(
    "'name':'Spring','advertiser':'{@advertiser}','file':{file(@clip)},'seconds':{@seconds},"
      + "'share_percent':{@share},'min_gap_seconds':{@gap},'schedule':{schedule},'stores':{stores}"
  )
}

pub fn Booking.book(self, by: TestClient) -> Text { created(by.post("/campaigns", @body())) }

// A booking in one store, for a new advertiser. Two that have the same clip are rivals.
pub fn booking_in(store: Str, clip: Str = "a") -> Booking {
  Booking { advertiser: add_advertiser(log_in("admin"), "for-{clip}"), clip, store }
}

// Its hours are over before a store usually opens.
pub fn early_booking(store: Str) -> Booking {
  Booking { ..booking_in(store, "c"), share: "10", from: "06:00", until: "08:00" }
}

pub fn book(booking: Booking) -> Text { booking.book(log_in("admin")) }

pub fn put_last_day(by: TestClient, campaign: Str, day: Str) -> Reply {
  by.put("/campaigns/{campaign}/last_day", object("'last_day':'{day}'"))
}

// A notice of 10 seconds, for all of March.
pub fn notice_body(text: Str, clip: Str? = none, hours: [(Str, Str)] = []) -> Text {
  windows = hours.map(((from, until)) => object("'from':'{from}','until':'{until}'")).join(",")
  dates = "'first_day':'2027-03-01','last_day':'2027-03-31'"
  schedule = object(if hours.is_empty() { dates } else { "{dates},'hours':[{windows}]" })
  picture = if clip is some(digit) { file(digit) } else { "null" }
  object("'text':'{text}','file':{picture},'seconds':10,'schedule':{schedule}")
}

// Turns "09:00-12:00 13:00-17:00" into JSON. "" is closed all day.
pub fn windows(spans: Str) -> Text {
  objects = spans.words().map(span => object("'from':'{span[..5]}','until':'{span[6..]}'"))
  "[{objects.join(",")}]"
}

pub fn date_hours(day: Str, spans: Str) -> Text { object("'day':'{day}','hours':{windows(spans)}") }

// `week` has each day's windows, from Monday on.
pub fn hours_body(week: [Text], dates: [Text] = []) -> Text {
  names = ["mon", "tue", "wed", "thu", "fri", "sat", "sun"]
  days = List.filled_by(7, at => "'{names[at]}':{week[at]}")
  object("'week':{object(days.join(","))},'dates':[{dates.join(",")}]")
}

// From 09:00 to 21:00, and closed on Sunday.
pub fn usual_hours(dates: [Text] = []) -> Text {
  hours_body(List.filled(6, windows("09:00-21:00")) + [windows("")], dates)
}

pub fn set_hours(store: Str, body: Str) {
  expect log_in("admin").put("/stores/{store}/hours", body).status() == 200
}

pub fn confirm_files(screen: TestClient, clips: [Str]) {
  hashes = clips.map(clip => "'{hash(clip)}'").join(",")
  expect screen.put("/screen/files", object("'downloaded':[{hashes}]")).status() == 204
}

// Takes a day of March 2027 and a time in UTC, such as "02 09:00:00".
pub fn march(when: Str) -> Moment {
  time.parse("2027-03-{when.replace(" ", "T")}Z") else panic("that's a time")
}

// Waits for a time in UTC, on the first day of the scene.
pub fn wait_until(time_of_day: Str) { wait_for(march("01 {time_of_day}")) }

// A long wait is made in jumps, and can end a little early.
pub fn wait_for(moment: Moment) {
  while Clock.now() < moment { wait(max(moment - Clock.now(), 1ms)) }
}

// `started_at` is a Moment, or its text.
pub fn play_from<T: Shown>(campaign: Str, started_at: T, seconds: Int) -> Text {
  object("'campaign':'{campaign}','started_at':'{started_at}','seconds':{seconds}")
}

// A play on the first day of the scene, at a time in UTC.
pub fn play(campaign: Str, at: Str, seconds: Int) -> Text {
  play_from(campaign, "2027-03-01T{at}Z", seconds)
}

pub fn report_plays(screen: TestClient, plays: [Text]) -> Reply {
  screen.post("/screen/plays", object("'plays':[{plays.join(",")}]"))
}

// Returns the outcome of each play in a report, and the seconds that it counted for.
pub fn receipts(reply: Reply) -> List<(Text, Int)> {
  List.filled_by(reply.int_at("plays.size"), at => {
    (reply.text_at("plays.{at}.outcome"), reply.int_at("plays.{at}.counted_seconds"))
  })
}

pub data Slot { kind: Text, seconds: Int, id: Text?, sha256: Text?, until: Moment? }
pub data Loop is Json { composed_at: Moment, slots: List<Slot> }

// With none for `after`, the screen doesn't say what it's showing.
pub fn next_loop(screen: TestClient, after: Str? = "none") -> Loop {
  query: Text = if after is some(id) { "?after={id}" } else { "" }
  json.decode<Loop>(screen.get("/screen/loop{query}").body)
}

// Shows a loop as "a15 notice10 5", where a clip is its hash's digit and a bare number is filler.
pub fn Loop.shown(self) -> Text {
  names = @slots.map(slot => match slot.kind {
    "campaign" => "{slot.sha256?.first_bytes(1) else panic("a clip has a file")}{slot.seconds}"
    "notice" => "notice{slot.seconds}"
    else => "{slot.seconds}"
  })

  names.join(" ")
}

// Returns the seconds into the loop at which each of a campaign's plays starts, and its `until`.
pub fn Loop.plays_of(self, id: Str) -> List<(Int, Moment?)> {
  var found = List<(Int, Moment?)>(), start = 0
  for slot in @slots {
    if slot.id == id { found.push((start, slot.until)) }
    start += slot.seconds
  }

  found
}

pub fn Loop.seconds_of(self, kind: Str) -> Int {
  @slots.filter(slot => slot.kind == kind).sum(slot => slot.seconds)
}

pub data ScreenLine { promised_seconds: Int, obstacle: Text? }
pub data Report { promised: Int, delivered: Int, shortfall: Int, screens: List<ScreenLine> }

pub Report is Json {
  promised as "promised_seconds"
  delivered as "delivered_seconds"
  shortfall as "shortfall_seconds"
}

// Unless `by` is given, the admin signs in afresh, since a scene can outlast a session.
pub fn report_of(campaign: Str, by: TestClient? = none) -> Report {
  json.decode<Report>((by else log_in("admin")).get("/campaigns/{campaign}/report").body)
}

pub fn Report.totals(self) -> (Int, Int, Int) { (@promised, @delivered, @shortfall) }

// Returns each screen's obstacle, with "" for none.
pub fn Report.obstacles(self) -> List<Text> { @screens.map(line => line.obstacle else "") }

// A store with one screen, whose loop is 60 seconds. `a` is a clip of 15 seconds at 25%, all day
// from 1 March, and its file is confirmed.
pub data Shop { store: Text, screen_id: Text, screen: TestClient, a: Text }

// It all happens in the first second of 09:00 on Monday 1 March.
pub fn new_shop(hours: Str?, time_zone: Str = "UTC", last_day: Str = "2027-03-31") -> Shop {
  store = add_store(time_zone)
  if hours is some(body) { set_hours(store, body) }
  (screen_id, screen) = add_screen(store, 60)
  confirm_files(screen, ["a"])
  Shop { store, screen_id, screen, a: book(Booking { ..booking_in(store), last_day }) }
}

// Polls and reports every pass between two times. Returns the most plays of `a` in one loop.
pub fn Shop.trade(self, from: Str, until: Str) -> Int {
  var most = 0
  wait_for(march(from))
  while Clock.now() < march(until) {
    reply = next_loop(@screen)
    plays =
      reply.plays_of(@a).map(((start, _)) => play_from(@a, reply.composed_at + 1s * start, 15))
    most = max(most, plays.size)
    wait_for(reply.composed_at + 60s)
    expect report_plays(@screen, plays).status() == 200
  }

  most
}
