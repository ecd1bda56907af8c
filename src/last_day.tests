// What moving a campaign's last day does to promises, plays, loops and reports, through the server.
import tasks
import server/scenarios { kill, start }
import ./scenes {
  book, Booking, confirm_files, date_hours, early_booking, hash, hours_body, log_in, march,
  marketer, new_shop, object, obstacles, poll, promised, put_last_day, report_plays, Shop,
  shortfall, wait_for, windows, with_server,
}

// Takes a day of March 2027.
fn move(id: Str, day: Str) {
  expect put_last_day(log_in("admin"), id, "2027-03-{day}").status() == 200
}

// Reports plays of 15 seconds from these times, and returns each one's outcome and counted seconds.
fn receipts(shop: Shop, starts: [Str]) -> List<(Text, Int)> {
  plays = starts.map(at => object("'campaign':'{shop.a}','started_at':'{march(at)}','seconds':15"))
  reply = report_plays(shop.screen, plays)
  List.filled_by(starts.size, at => {
    (reply.text_at("plays.{at}.outcome"), reply.int_at("plays.{at}.counted_seconds"))
  })
}

fn is_playing(shop: Shop) -> Bool { not poll(shop.screen).plays_of(shop.a).is_empty() }

fn nine_to_nine(dates: [Text] = []) -> Text { hours_body([windows("09:00-21:00"); 7], dates) }

test "added days are played and promised, also after a restart" with scenarios {
  with_server(() => {
    shop = new_shop(none, last_day: "2027-03-05")
    wait_for(march("02 12:00:00"))
    move(shop.a, "10")
    wait_for(march("08 12:00:00"))
    expect is_playing(shop)

    wait_for(march("12 12:00:00"))
    expect promised(shop.a) == 207_900
    kill()
    start([])
    expect promised(shop.a) == 207_900
  })
}

test "a campaign that's cut short ends on its new last day" with scenarios {
  with_server(() => {
    shop = new_shop(none, last_day: "2027-03-05")
    wait_for(march("02 12:00:00"))
    move(shop.a, "20")
    move(shop.a, "03")
    wait_for(march("03 12:00:00"))
    plays = poll(shop.screen).plays_of(shop.a)
    expect plays.size > 0 and plays.all(((_, until)) => until == march("04 00:00:00"))

    wait_for(march("04 00:05:00"))
    expect not is_playing(shop) and promised(shop.a) == 56_700
    expect shop.screen.get("/screen/files").text_at("unneeded.0") == hash("a")
    expect receipts(shop, ["03 23:59:50", "04 00:01:00"]) == [("counted", 10), ("off_schedule", 0)]
  })
}

test "a shortfall is made up in the added days" with scenarios {
  set_time_limit(120s)
  with_server(() => {
    shop = new_shop(nine_to_nine(), last_day: "2027-03-01")
    _ = shop.trade("01 09:00:00", "01 20:00:00")
    wait_for(march("01 20:30:00"))
    move(shop.a, "02")
    wait_for(march("02 09:00:00"))
    expect shortfall(shop.a) == 900

    _ = shop.trade("02 09:00:00", "02 10:05:00")
    expect shortfall(shop.a) <= 15
    _ = shop.trade("02 10:05:00", "02 21:00:00")
    expect promised(shop.a) == 21_600 and shortfall(shop.a) <= 15
  })
}

test "an added day on which the store opens early clears `store_closed`" with scenarios {
  with_server(() => {
    shop = new_shop(nine_to_nine([date_hours("2027-03-08", "07:00-21:00")]), last_day: "2027-03-05")
    c = book(Booking { ..early_booking(shop.store), last_day: "2027-03-05" })
    confirm_files(shop.screen, ["a", "c"])
    wait_for(march("02 12:00:00"))
    expect obstacles(c) == ["store_closed"]
    move(c, "08")
    expect obstacles(c) == [""]

    wait_for(march("08 12:00:00"))
    expect promised(c) == 360
  })
}

test "a campaign that's cut back to yesterday ends now, and keeps today's promise and plays"
    with scenarios {
  with_server(() => {
    shop = new_shop(none, last_day: "2027-03-05")
    wait_for(march("03 12:00:00"))
    expect promised(shop.a) == 45_900
    move(shop.a, "02")
    expect promised(shop.a) == 45_900 and not is_playing(shop)

    wait_for(march("03 13:00:00"))
    expect receipts(shop, ["03 11:00:00", "03 11:59:50", "03 12:01:00"])
      == [("counted", 15), ("counted", 10), ("off_schedule", 0)]
    kill()
    start([])
    expect promised(shop.a) == 45_900
  })
}

test "a campaign that's extended after it ended isn't promised the time in between" with scenarios {
  with_server(() => {
    shop = new_shop(none, last_day: "2027-03-05")
    wait_for(march("08 12:00:00"))
    confirm_files(shop.screen, [])
    expect promised(shop.a) == 99_900
    move(shop.a, "10")
    expect promised(shop.a) == 99_900 and not is_playing(shop)
    expect shop.screen.get("/screen/files").text_at("fetch.0.sha256") == hash("a")

    // One of these plays makes up for the first five days.
    confirm_files(shop.screen, ["a"])
    expect poll(shop.screen).plays_of(shop.a).size == 2

    wait_for(march("12 12:00:00"))
    expect promised(shop.a) == 99_900 + 54_000
    expect receipts(shop, ["05 12:00:00", "07 12:00:00", "08 11:59:50"])
      == [("counted", 15), ("off_schedule", 0), ("counted", 5)]
  })
}

// At 11:00 on 3 March in UTC, it's 2 March in the first zone and 4 March in the second.
test "no move changes what was promised, whatever the date is in the store" with scenarios {
  with_server(() => {
    (time_zone, today) = each(("Etc/GMT+12", "02"), ("Etc/GMT-14", "04"))
    (was, new) = each(("05", "02"), ("05", "03"), ("02", "03"), ("03", "04"))
    shop = new_shop(none, time_zone, "2027-03-{was}")
    wait_for(march("03 11:00:00"))
    before = promised(shop.a)
    move(shop.a, new)
    expect promised(shop.a) == before and is_playing(shop) == (today <= new)

    wait_for(march("03 12:00:00"))
    expect promised(shop.a) == before + if today <= new { 900 } else { 0 }
  })
}

test "moves that race each other, a stop or a crash leave the promise alone" with scenarios {
  with_server(() => {
    (shop, mia) = (new_shop(nine_to_nine(), last_day: "2027-03-05"), marketer("mia"))
    wait_for(march("03 22:00:00"))
    days = ["2027-03-02", "2027-03-10"]
    replies = simulate(() => tasks.map_index(3, at => {
      if at < 2 {
        put_last_day(mia, shop.a, days[at])
      } else {
        mia.post("/campaigns/{shop.a}/stop", "")
      }
    }))

    expect promised(shop.a) == 32_400
    if replies[2].end is :status(200) {
      expect mia.get("/campaigns/{shop.a}").body == replies[2].body
    }
  })
}
