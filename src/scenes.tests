// Helpers for the tests that run the real server on a simulated network, disk and clock. Each scene
// starts on Monday 2027-03-01, just after 09:00 UTC.
import json { Json }
import time
import server/scenarios { Reply, TestClient, anonymous, as_user, wait }
import ./main

pub fn with_server(scene: fn()) {
  scenarios.run(main.main, settings: ["ADMIN_NAME=admin", "ADMIN_PASSWORD=admin password"], scene)
}

// Lets a test write JSON with single quotes, in a string that has interpolations.
pub fn object(members: Str) -> Text { "\{{members}}".replace("'", `"`) }

pub fn log_in(name: Str) -> TestClient {
  as_user(name)
    .with_login(anonymous().post("/login", "name={name}&password={name}+password", :form))
}

// Returns the id of what a request has created.
pub fn created(reply: Reply) -> Text {
  expect reply.status() == 201
  reply.text_at("id")
}

pub fn add_store(time_zone: Str) -> Text {
  created(log_in("admin").post("/stores", object("'name':'A shop','time_zone':'{time_zone}'")))
}

fn add_person(name: Str, rights: Str) -> TestClient {
  person = object("'name':'{name}','password':'{name} password','rights':{object(rights)}")
  _ = created(log_in("admin").post("/people", person))
  log_in(name)
}

pub fn marketer(name: Str) -> TestClient { add_person(name, "'is_marketer':true") }

pub fn manager(name: Str, store: Str) -> TestClient { add_person(name, "'manages':['{store}']") }

// Returns a client that signs in with the key in this reply.
pub fn with_key(reply: Reply) -> TestClient {
  as_user("screen").with_header("authorization", "Bearer {reply.text_at("key")}")
}

// Returns the new screen's id, and a client that acts as it.
pub fn add_screen(store: Str, loop_seconds: Int, always_on: Bool = false) -> (Text, TestClient) {
  more = if always_on { ",'always_on':true" } else { "" }
  screen = object("'name':'Window','loop_seconds':{loop_seconds}{more}")
  reply = log_in("admin").post("/stores/{store}/screens", screen)
  (created(reply), with_key(reply))
}

pub fn add_advertiser(by: TestClient, category: Str) -> Text {
  created(by.post("/advertisers", object("'name':'A brand','categories':['{category}']")))
}

// Each clip in a test is known by one hex digit, which its hash repeats.
pub fn hash(clip: Str) -> Text { clip.repeat(64) }

fn file(clip: Str) -> Text {
  object("'url':'https://media.example/{clip}.mp4','sha256':'{hash(clip)}'")
}

pub data Booking {
  advertiser: Text,
  clip: Text = "a",
  seconds: Int = 15,
  share: Text = "25",
  gap: Int = 0,
  first_day: Text = "2027-03-01",
  last_day: Text = "2027-03-31",
  from: Text = "00:00",
  until: Text = "24:00",
  store: Text? = none,
}

pub fn Booking.body(self) -> Text {
  hours = object("'from':'{@from}','until':'{@until}'")
  schedule = object("'first_day':'{@first_day}','last_day':'{@last_day}','hours':[{hours}]")
  stores = if @store is some(id) { "['{id}']" } else { "null" }
  object(
    "'name':'Spring','advertiser':'{@advertiser}','file':{file(@clip)},'seconds':{@seconds},"
      + "'share_percent':{@share},'min_gap_seconds':{@gap},'schedule':{schedule},'stores':{stores}"
  )
}

pub fn Booking.book(self, by: TestClient) -> Text { created(by.post("/campaigns", @body())) }

// A booking in one store, for a new advertiser. Two that have the same clip are rivals.
pub fn booking_in(store: Str, clip: Str = "a") -> Booking {
  Booking { advertiser: add_advertiser(log_in("admin"), "for-{clip}"), clip, store }
}

// Its hours are over before a store usually opens.
pub fn early_booking(store: Str) -> Booking {
  Booking { ..booking_in(store, "c"), share: "10", from: "06:00", until: "08:00" }
}

pub fn book(booking: Booking) -> Text { booking.book(log_in("admin")) }

pub fn put_last_day(by: TestClient, campaign: Str, day: Str) -> Reply {
  by.put("/campaigns/{campaign}/last_day", object("'last_day':'{day}'"))
}

// A notice of 10 seconds, for all of March.
pub fn notice_body(text: Str, clip: Str? = none, hours: [(Str, Str)] = []) -> Text {
  windows = hours.map(((from, until)) => object("'from':'{from}','until':'{until}'")).join(",")
  dates = "'first_day':'2027-03-01','last_day':'2027-03-31'"
  schedule = object(if hours.is_empty() { dates } else { "{dates},'hours':[{windows}]" })
  picture = if clip is some(digit) { file(digit) } else { "null" }
  object("'text':'{text}','file':{picture},'seconds':10,'schedule':{schedule}")
}

// Turns "09:00-12:00 13:00-17:00" into JSON. "" is closed all day.
pub fn windows(spans: Str) -> Text {
  objects = spans.words().map(span => object("'from':'{span[..5]}','until':'{span[6..]}'"))
  "[{objects.join(",")}]"
}

pub fn date_hours(day: Str, spans: Str) -> Text { object("'day':'{day}','hours':{windows(spans)}") }

// `week` has each day's windows, from Monday on.
pub fn hours_body(week: [Text], dates: [Text] = []) -> Text {
  names = ["mon", "tue", "wed", "thu", "fri", "sat", "sun"]
  days = List.filled_by(7, at => "'{names[at]}':{week[at]}")
  object("'week':{object(days.join(","))},'dates':[{dates.join(",")}]")
}

// From 09:00 to 21:00, and closed on Sunday.
pub fn usual_hours(dates: [Text] = []) -> Text {
  hours_body(List.filled(6, windows("09:00-21:00")) + [windows("")], dates)
}

pub fn set_hours(store: Str, body: Str) {
  expect log_in("admin").put("/stores/{store}/hours", body).status() == 200
}

pub fn confirm_files(screen: TestClient, clips: [Str]) {
  hashes = clips.map(clip => "'{hash(clip)}'").join(",")
  expect screen.put("/screen/files", object("'downloaded':[{hashes}]")).status() == 204
}

// Takes a day of March 2027 and a time in UTC, such as "02 09:00:00".
pub fn march(when: Str) -> Moment {
  time.parse("2027-03-{when.replace(" ", "T")}Z") else panic("that's a time")
}

// Waits for a time in UTC, on the first day of the scene.
pub fn wait_until(time_of_day: Str) {
  wait_for(time.parse("2027-03-01T{time_of_day}Z") else panic("that's a time"))
}

// A long wait is made in jumps, and can end a little early.
pub fn wait_for(moment: Moment) {
  while Clock.now() < moment { wait(max(moment - Clock.now(), 1ms)) }
}

// A play on the first day of the scene, at a time in UTC.
pub fn play(campaign: Str, at: Str, seconds: Int) -> Text {
  object("'campaign':'{campaign}','started_at':'2027-03-01T{at}Z','seconds':{seconds}")
}

pub fn report_plays(screen: TestClient, plays: [Text]) -> Reply {
  screen.post("/screen/plays", object("'plays':[{plays.join(",")}]"))
}

pub data Slot { kind: Text, seconds: Int, id: Text?, until: Moment? }
pub data Loop is Json { composed_at: Moment, slots: List<Slot> }

pub fn poll(screen: TestClient) -> Loop {
  json.decode<Loop>(screen.get("/screen/loop?after=none").body)
}

// Returns the seconds into the loop at which each of a campaign's plays starts, and its `until`.
pub fn Loop.plays_of(self, id: Str) -> List<(Int, Moment?)> {
  var found = List<(Int, Moment?)>(), start = 0
  for slot in @slots {
    if slot.id == id { found.push((start, slot.until)) }
    start += slot.seconds
  }

  found
}

pub fn Loop.seconds_of(self, kind: Str) -> Int {
  @slots.filter(slot => slot.kind == kind).sum(slot => slot.seconds)
}

pub fn promised(id: Str) -> Int {
  log_in("admin").get("/campaigns/{id}/report").int_at("promised_seconds")
}

pub fn shortfall(id: Str) -> Int {
  log_in("admin").get("/campaigns/{id}/report").int_at("shortfall_seconds")
}

// Returns each screen's obstacle, with "" for none.
pub fn obstacles(id: Str) -> List<Text> {
  report = json.parse(log_in("admin").get("/campaigns/{id}/report").body)
  report.at("screens").items().map(line => line.at("obstacle").opt_text() else "")
}

// A store with one screen, whose loop is 60 seconds. `a` is a clip of 15 seconds at 25%, all day
// from 1 March, and its file is confirmed.
pub data Shop { store: Text, screen_id: Text, screen: TestClient, a: Text }

// It all happens in the first second of 09:00 on Monday 1 March.
pub fn new_shop(hours: Str?, time_zone: Str = "UTC", last_day: Str = "2027-03-31") -> Shop {
  store = add_store(time_zone)
  if hours is some(body) { set_hours(store, body) }
  (screen_id, screen) = add_screen(store, 60)
  confirm_files(screen, ["a"])
  Shop { store, screen_id, screen, a: book(Booking { ..booking_in(store), last_day }) }
}

// Polls and reports every pass between two times. Returns the most plays of `a` in one loop.
pub fn Shop.trade(self, from: Str, until: Str) -> Int {
  var most = 0
  wait_for(march(from))
  while Clock.now() < march(until) {
    reply = poll(@screen)
    plays = reply.plays_of(@a).map(((start, _)) => {
      object("'campaign':'{@a}','started_at':'{reply.composed_at + 1s * start}','seconds':15")
    })

    most = max(most, plays.size)
    wait_for(reply.composed_at + 60s)
    expect report_plays(@screen, plays).status() == 200
  }

  most
}
