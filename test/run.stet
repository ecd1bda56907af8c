// Runs the built server at its limits: the longest loop, and the most campaigns, categories,
// notices, plays and opening hours, with clips of one second. Then it kills the server, and checks
// that nothing was lost. It runs in an empty folder, with the program's path in PROGRAM and its
// address in URL.
import exec
import json
import settings
import time
import web

const password = "a long password"
const loop_seconds = 3_600
const campaign_count = 1_000

// Starts the server, and waits until it says that it's ready.
fn start() -> exec.Child {
  program = settings.program("PROGRAM") else panic("PROGRAM isn't set")
  options = exec.Start {
    output: :pipe,
    error: :inherit,
    overrides: exec.any_environment(),
    settings: [
      exec.EnvVar { name: "ADMIN_NAME", value: "admin" },
      exec.EnvVar { name: "ADMIN_PASSWORD", value: password },
    ],
  }

  :started(server) = exec.start(program, options) else panic("the server didn't start")
  if Exec.stream(server, :output)?.next() is none { panic("the server didn't start") }
  server
}

// Lets JSON be written with single quotes, in a string that has interpolations.
fn object(members: Str) -> Text { "\{{members}}".replace("'", `"`) }

fn with_body(method: Str, body: Str) -> web.Request {
  web.Request { method, body: :bytes("application/json", body) }
}

fn post(api: web.Client, path: Url, members: Str) -> json.Doc {
  json.parse(api.request(path, with_body("POST", object(members))).body)
}

fn hash(number: Int) -> Text { number.zero_pad(64) }

// Each advertiser is a rival of every seventh other, by the last of its 20 categories.
fn new_terms(admin: web.Client, number: Int, schedule: Str) -> Text {
  categories = List.filled_by(19, at => "'own-{number}-{at}'") + ["'shared-{number % 7}'"]
  advertiser =
    post(admin, "/advertisers", "'name':'A','categories':[{categories.join(",")}]").at("id").text()
  file = object("'url':'https://media.example/{number}','sha256':'{hash(number)}'")
  terms = "'name':'C','advertiser':'{advertiser}','file':{file},'seconds':1,'share_percent':100"
  "{terms},'schedule':{schedule}"
}

// Every day has 24 windows of this many minutes, one in each hour. There are 366 dates from today.
fn largest_hours(minutes: Int) -> Text {
  windows = List.filled_by(24, hour => {
    end = 60 * hour + minutes
    object(
      "'from':'{hour.zero_pad(2)}:00','until':'{(end / 60).zero_pad(2)}:{(end % 60).zero_pad(2)}'"
    )
  })

  hours = "[{windows.join(",")}]"
  week = ["mon", "tue", "wed", "thu", "fri", "sat", "sun"].map(day => "'{day}':{hours}")
  dates =
    List.filled_by(366, at => object("'day':'{time.date(Clock.now() + 24h * at)}','hours':{hours}"))
  object("'week':{object(week.join(","))},'dates':[{dates.join(",")}]")
}

// `campaigns` has the ids in the order of their numbers. The last one's file isn't confirmed.
fn check_loop(screen: web.Client, campaigns: [Text]) {
  reply = json.parse(screen.get("/screen/loop").body)
  var numbers = List<Size?>(), seconds = 0
  for slot in reply.at("slots").items() {
    seconds += slot.at("seconds").int()
    numbers.push(
      if slot.at("kind").text() == "campaign" { campaigns.find(slot.at("id").text()) } else { none }
    )
  }

  if seconds != loop_seconds { panic("the loop has the wrong length") }
  if numbers.count(number => number is not none) < 3_300 { panic("the loop is nowhere near full") }
  for at, number in numbers {
    one = number else continue
    if one == campaign_count - 1 { panic("a file isn't confirmed") }
    other = numbers[(at + 1) % numbers.size] else continue
    if one != other and one % 7 == other % 7 { panic("rivals play back to back") }
  }
}

fn main() {
  url = settings.url("URL") else panic("URL isn't set")
  var admin = web.Client { site: web.site(url) }, screen = web.Client { site: web.site(url) }
  var server = start()
  token = post(admin, "/login", "'name':'admin','password':'{password}'").at("token").text()
  admin.auth = web.bearer_from_secret(copy token, url)

  store = post(admin, "/stores", "'name':'Soho','time_zone':'Europe/London'").at("id").text()
  key = post(admin, "/stores/{store}/screens", "'name':'W','loop_seconds':{loop_seconds}")
    .at("key")
    .text()
  screen.auth = web.bearer_from_secret(copy key, url)

  // The last of these hours are open all day, since their windows touch.
  for minutes in 9..=60 {
    _ = admin.request("/stores/{store}/hours", with_body("PUT", largest_hours(minutes)))
  }

  schedule = object("'first_day':'2020-01-01','last_day':'9999-12-31'")
  campaigns = List.filled_by(campaign_count, number => {
    post(admin, "/campaigns", new_terms(admin, number, schedule)).at("id").text()
  })

  one_more = object(new_terms(admin, campaign_count, schedule))
  if admin.send("/campaigns", with_body("POST", one_more)).status() != some(409) {
    panic("there's no limit on campaigns")
  }

  // Every campaign's last day is moved, and the first one's 2,000 times more.
  for at, id in campaigns + List.filled(2_000, campaigns[0]) {
    last_day = object("'last_day':'9999-12-{29 + at % 2}'")
    _ = admin.request("/campaigns/{id}/last_day", with_body("PUT", last_day))
  }

  if json.parse(screen.get("/screen/files").body).at("fetch").items().count() != campaign_count {
    panic("the list of files is wrong")
  }

  for _ in 0..200 {
    _ = post(
      admin,
      "/stores/{store}/notices",
      "'text':'{"n".repeat(1_000)}','seconds':1,'schedule':{schedule}",
    )
  }

  hashes = List.filled_by(15_000, number => "'{hash(number)}'")
  held = hashes[..campaign_count - 1] + hashes[campaign_count..]
  _ = screen.request("/screen/files", with_body("PUT", object("'downloaded':[{held.join(",")}]")))
  check_loop(screen, campaigns)

  // The campaign has only just been booked, so these 1,000 plays cover the same ten seconds.
  now = Clock.now()
  plays = List.filled_by(1_000, at => {
    object(
      "'campaign':'{campaigns[0]}','started_at':'{time.format(now + 1s * (at % 10))}','seconds':1"
    )
  })

  _ = post(screen, "/screen/plays", "'plays':[{plays.join(",")}]")

  _ = exec.stop(server, :kill, 0s)
  server = start()
  report = json.parse(admin.get("/campaigns/{campaigns[0]}/report").body)
  if report.at("delivered_seconds").int() != 10 { panic("the plays are lost, or counted twice") }
  moved = json.parse(admin.get("/campaigns/{campaigns[0]}").body)
  if moved.at("terms").at("schedule").at("last_day").text() != "9999-12-30" {
    panic("a move is lost")
  }

  hours = json.parse(admin.get("/stores/{store}/hours").body)
  if hours.at("dates").items().count() != 366 { panic("the hours are lost") }
  check_loop(screen, campaigns)
  if exec.stop(server, :term, 10s) is not :exited(0) { panic("the server didn't stop cleanly") }
}
