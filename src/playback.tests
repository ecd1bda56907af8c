// Acts as a screen for several loops in a row, with drawn campaigns and notices and a drawn change
// before each loop. It reads only the server's JSON, and calls none of the server's code.
import json { Json }
import server/scenarios { TestClient }
import ./scenes {
  add_screen, add_store, Booking, confirm_files, created, hash, log_in, notice_body, object,
  report_plays, wait_for, wait_until, with_server,
}

type Brand = Int where 0 <= it <= 3
type Number = Int where 0 <= it <= 4
type Short = Int where 1 <= it <= 30
type Length = Int where 10 <= it <= 120
type Percent = Int where 1 <= it <= 100
type Minute = Int where 0 <= it <= 5
type Category = cola | tea | shoes

// The store is 14 hours ahead of UTC, and the scene begins three minutes before its midnight.
const midnight = 1_803_895_200
const beginning = midnight - 180

type When = all_month | first_day_only | from_second_day | small_hours(from: Minute, more: Minute)

// Returns the instants at which it goes on and off the air.
fn When.span(self) -> (Int, Int) {
  match self {
    :all_month => (beginning, Int.max_value())
    :first_day_only => (beginning, midnight)
    :from_second_day => (midnight, Int.max_value())
    :small_hours(from, more) => (midnight + 60 * from, midnight + 60 * (from + more + 1))
  }
}

fn small_hours(from: Minute, more: Minute) -> (Text, Text) {
  ("00:{from.zero_pad(2)}", "00:{(from + more + 1).zero_pad(2)}")
}

type Stores = everywhere | here | elsewhere

// A campaign's file is the digit of its number, and the notice's is "f".
data Drawn { brand: Brand, seconds: Short, share: Percent, gap: Short?, when: When, stores: Stores }

// A share that the gap leaves no room for would be refused.
fn Drawn.percent(self) -> Int { min(@share, 100 * @seconds / (@seconds + (@gap else 0))) }

fn Drawn.booking(self, advertiser: Str, number: Int, here: Str, elsewhere: Str) -> Booking {
  booking = Booking {
    advertiser,
    clip: "{number}",
    seconds: @seconds,
    share: "{@percent()}",
    gap: @gap else 0,
    store: match @stores {
      :everywhere => none
      :here => some(Text(here))
      :elsewhere => some(Text(elsewhere))
    },
  }

  match @when {
    :all_month => booking
    :first_day_only => Booking { ..booking, last_day: "2027-03-01" }
    :from_second_day => Booking { ..booking, first_day: "2027-03-02" }
    :small_hours(start, more) => {
      (from, until) = small_hours(start, more)
      Booking { ..booking, from, until }
    }
  }
}

type Change =
  | nothing
  | omit_after
  | go_offline
  | switch_off(seconds: Length)
  | toggle_file(Number)
  | toggle_notice_file
  | stop(Number)
  | set_categories(Brand, [Category; 2])

data Slot { kind: Text, seconds: Int, id: Text?, sha256: Text?, until: Moment? }
data Loop is Json { composed_at: Moment, loop_seconds: Int, slots: List<Slot> }

// What the test knows of one campaign.
data Booked {
  id: Text,
  drawn: Drawn,
  stopped_at: Int? = none,
  played: Int = 0,
  last_ended: Int = 0,
}

// The instants between which it may play in this store.
fn Booked.span(self) -> (Int, Int) {
  (from, until) = @drawn.when.span()
  if @drawn.stores is :elsewhere {
    (from, from)
  } else {
    (from, min(until, @stopped_at else until))
  }
}

fn Booked.promised(self, by: Int) -> Int {
  (from, until) = @span()
  max(min(until, by) - from, 0) * @drawn.percent() / 100
}

data Shop {
  length: Int,
  categories: [[Category; 2]; 4],
  campaigns: List<Booked>,
  notice_span: (Int, Int),
  files: List<Text> = ["0", "1", "2", "3", "4", "f"],
  now: Int = beginning,
  on_screen: Size? = none,
  unreported: List<Text> = [],
}

fn Shop.are_rivals(self, a: Size, b: Size) -> Bool {
  (one, other) = (@campaigns[a].drawn.brand, @campaigns[b].drawn.brand)
  one != other and @categories[one].any(category => @categories[other].has(category))
}

fn Shop.play_clip(edit self, number: Size, slot: Slot) {
  drawn = @campaigns[number].drawn
  (from, until) = @campaigns[number].span()
  expect slot.sha256 == hash("{number}") and @files.has("{number}")
  expect slot.seconds == drawn.seconds and from <= @now and @now + slot.seconds <= until
  expect @now >= @campaigns[number].last_ended + (drawn.gap else 0)
  if @on_screen is some(previous) { expect not @are_rivals(previous, number) }

  (id, started_at) = (@campaigns[number].id, Moment.from_seconds(@now))
  @unreported.push(object("'campaign':'{id}','started_at':'{started_at}','seconds':{slot.seconds}"))
  @campaigns[number].played += slot.seconds
  @campaigns[number].last_ended = @now + slot.seconds
}

// Plays one pass as README.md tells a screen to.
fn Shop.play(edit self, reply: Loop) {
  expect reply.loop_seconds == @length and reply.slots.sum(slot => slot.seconds) == @length
  for slot in reply.slots {
    var number: Size? = none
    if slot.kind == "filler" {
      expect slot.seconds > 0 and slot.sha256 is none
    } else if @now + slot.seconds <= (slot.until?.seconds() else panic("it has no `until`")) {
      number = @number_of(slot)
      if number is some(found) {
        expect slot.kind == "campaign"
        @play_clip(found, slot)
      } else {
        expect slot.kind == "notice" and slot.sha256 == hash("f") and @files.has("f")
        expect slot.seconds == 10 and @notice_span.0 <= @now and @now + 10 <= @notice_span.1
      }
    }

    @on_screen = number
    @now += slot.seconds
  }
}

fn Shop.number_of(self, slot: Slot) -> Size? { @campaigns.find_where(each => each.id == slot.id) }

// Checks what one pass wouldn't show: the wrap, and how long each slot may be repeated.
fn Shop.expect_safe_to_repeat(self, reply: Loop) {
  (first, last) = (reply.slots[0], reply.slots[reply.slots.size - 1])
  if @number_of(first) is some(a) and @number_of(last) is some(b) { expect not @are_rivals(a, b) }

  for k, slot in reply.slots {
    until = slot.until?.seconds() else continue
    closes = if @number_of(slot) is some(number) {
      @campaigns[number].span().1
    } else {
      @notice_span.1
    }

    expect until == min(closes, @now + 86_400)
    expect @now + reply.slots[..=k].sum(each => each.seconds) <= until
  }
}

// A loop of nothing but filler would break no rule.
fn Shop.expect_airtime(self, reply: Loop) {
  end = @now + @length
  for number, each in @campaigns {
    (from, until) = each.span()
    is_owed = each.promised(by: end) > each.played
    start = max(from, @now + max(each.drawn.gap else 0, 2))
    if is_owed and start + each.drawn.seconds <= min(end, until) and @files.has("{number}") {
      expect reply.slots.any(slot => slot.kind != "filler")
    }
  }

  if max(@notice_span.0, @now) + 10 <= min(@notice_span.1, end) and @files.has("f") {
    expect reply.slots.any(slot => slot.kind != "filler")
  }
}

fn Shop.toggle(edit self, screen: TestClient, file: Str) {
  if @files.find(file) is some(at) { @files.remove(at) } else { @files.push(file) }
  confirm_files(screen, @files.map(each => each[..]))
}

fn Shop.report(edit self, screen: TestClient) {
  expect report_plays(screen, @unreported).status() == 200
  @unreported.clear()
}

fn advertiser_body(categories: [Category; 2]) -> Text {
  object("'name':'A brand','categories':['{categories[0].name}','{categories[1].name}']")
}

test "loop after loop, what a screen plays breaks no rule, and is what the reports say" (
  length: Length,
  categories: [[Category; 2]; 4],
  drawn: [Drawn; 5],
  notice_hours: (Minute, Minute),
  changes: [Change; 10],
) with scenarios {
  set_time_limit(120s)
  with_server(() => {
    (admin, here, elsewhere) = (log_in("admin"), add_store("Pacific/Kiritimati"), add_store("UTC"))
    (_, screen) = add_screen(here, length)
    advertisers = categories.map(each => created(admin.post("/advertisers", advertiser_body(each))))
    (from, until) = small_hours(notice_hours.0, notice_hours.1)
    _ = created(admin.post("/stores/{here}/notices", notice_body("Hello", "f", [(from, until)])))

    wait_until("09:57:00")
    campaigns = List.filled_by(drawn.size, at => Booked {
      id: drawn[at].booking(advertisers[drawn[at].brand], at, here, elsewhere).book(admin),
      drawn: drawn[at],
    })

    notice_span = When.small_hours(notice_hours.0, notice_hours.1).span()
    var shop = Shop { length, categories, campaigns, notice_span }, latest: Loop? = none
    confirm_files(screen, ["0", "1", "2", "3", "4", "f"])
    for change in changes {
      if change is :go_offline and latest is some(reply) {
        shop.play(reply)
        continue
      }

      if change is :switch_off(seconds) { (shop.now, shop.on_screen) = (shop.now + seconds, none) }
      wait_for(Moment.from_seconds(shop.now))
      shop.report(screen)
      match change {
        :toggle_file(number) => shop.toggle(screen, "{number}")
        :toggle_notice_file => shop.toggle(screen, "f")
        :stop(number) => {
          expect admin.post("/campaigns/{campaigns[number].id}/stop", "").status() == 200
          shop.campaigns[number].stopped_at = shop.campaigns[number].stopped_at else shop.now
        }
        :set_categories(brand, new) => {
          expect admin.put("/advertisers/{advertisers[brand]}", advertiser_body(new)).status()
            == 200
          shop.categories[brand] = new
        }
        :nothing | :omit_after | :go_offline | :switch_off(_) => {}
      }

      after: Text = if shop.on_screen is some(number) { campaigns[number].id } else { "none" }
      query: Text = if change is :omit_after { "" } else { "?after={after}" }
      reply = json.decode<Loop>(screen.get("/screen/loop{query}").body)
      expect reply.composed_at.seconds() == shop.now
      shop.expect_safe_to_repeat(reply)
      shop.expect_airtime(reply)
      shop.play(reply)
      latest = reply
    }

    wait_for(Moment.from_seconds(shop.now))
    shop.report(screen)
    for each in shop.campaigns {
      report = admin.get("/campaigns/{each.id}/report")
      expect report.int_at("delivered_seconds") == each.played
      expect report.int_at("promised_seconds") == each.promised(by: shop.now)
    }
  })
}

type SmallShare = Int where 1 <= it <= 8
type Clip = Int where 3 <= it <= 20
type Passes = Int where 0 <= it <= 4

// Twice these shares fit in the loop with their breaks, so each pass makes up for one that was
// missed.
test "after any outage, every campaign is soon within a clip of its promise, and stays there" (
  clips: [(Brand, Clip, SmallShare); 3],
  missed: Passes,
) with scenarios {
  set_time_limit(120s)
  with_server(() => {
    (admin, here) = (log_in("admin"), add_store("Pacific/Kiritimati"))
    (_, screen) = add_screen(here, 300)
    categories: [[Category; 2]; 4] = [[:cola, :tea]; 4]
    advertisers = categories.map(each => created(admin.post("/advertisers", advertiser_body(each))))
    confirm_files(screen, ["0", "1", "2"])

    wait_until("09:57:00")
    campaigns = List.filled_by(clips.size, at => {
      (brand, seconds, share) = clips[at]
      drawn = Drawn { brand, seconds, share, gap: none, when: :all_month, stores: :everywhere }
      Booked { id: drawn.booking(advertisers[brand], at, here, here).book(admin), drawn }
    })

    var shop = Shop { length: 300, categories, campaigns, notice_span: (0, 0) }
    shop.now += missed * shop.length
    for pass in 1..=missed + 3 {
      wait_for(Moment.from_seconds(shop.now))
      shop.report(screen)
      shop.play(json.decode<Loop>(screen.get("/screen/loop").body))
      for each in shop.campaigns {
        shortfall = each.promised(by: shop.now) - each.played
        expect shortfall > -each.drawn.seconds
        if pass >= missed { expect shortfall < each.drawn.seconds }
      }
    }
  })
}
