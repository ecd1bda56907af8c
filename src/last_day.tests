// What moving a campaign's last day does to promises, plays, loops and reports, through the server.
import tasks
import server/scenarios { kill, Reply, start }
import ./scenes {
  book, Booking, confirm_files, date_hours, early_booking, hash, hours_body, log_in, march,
  marketer, new_shop, next_loop, play_from, put_last_day, receipts, report_of, report_plays, Shop,
  wait_for, windows, with_server,
}

// Takes a day of March 2027.
fn move(id: Str, day: Str) {
  expect put_last_day(log_in("admin"), id, "2027-03-{day}").status() == 200
}

// Reports whole plays of `a` that started at these times.
fn report_whole_plays(shop: Shop, starts: [Str]) -> Reply {
  report_plays(shop.screen, starts.map(at => play_from(shop.a, march(at), 15)))
}

fn is_playing(shop: Shop) -> Bool { not next_loop(shop.screen).plays_of(shop.a).is_empty() }

fn nine_to_nine(dates: [Text] = []) -> Text { hours_body([windows("09:00-21:00"); 7], dates) }

test "added days are played and promised, also after a restart" with scenarios {
  with_server(() => {
    shop = new_shop(none, last_day: "2027-03-05")
    wait_for(march("02 12:00:00"))
    move(shop.a, "10")
    wait_for(march("08 12:00:00"))
    expect is_playing(shop)

    wait_for(march("12 12:00:00"))
    expect report_of(shop.a).promised == 207_900
    kill()
    start([])
    expect report_of(shop.a).promised == 207_900
  })
}

test "a campaign that's cut short ends on its new last day" with scenarios {
  with_server(() => {
    shop = new_shop(none, last_day: "2027-03-05")
    wait_for(march("02 12:00:00"))
    move(shop.a, "20")
    move(shop.a, "03")
    wait_for(march("03 12:00:00"))
    plays = next_loop(shop.screen).plays_of(shop.a)
    expect plays.size > 0 and plays.all(((_, until)) => until == march("04 00:00:00"))

    wait_for(march("04 00:05:00"))
    expect not is_playing(shop) and report_of(shop.a).promised == 56_700
    expect shop.screen.get("/screen/files").text_at("unneeded.0") == hash("a")
    expect receipts(report_whole_plays(shop, ["03 23:59:50", "04 00:01:00"]))
      == [("counted", 10), ("off_schedule", 0)]
  })
}

test "a shortfall is made up in the added days" with scenarios {
  set_time_limit(120s)
  with_server(() => {
    shop = new_shop(nine_to_nine(), last_day: "2027-03-01")
    _ = shop.trade("01 09:00:00", "01 20:00:00")
    wait_for(march("01 20:30:00"))
    move(shop.a, "02")
    wait_for(march("02 09:00:00"))
    expect report_of(shop.a).shortfall == 900

    _ = shop.trade("02 09:00:00", "02 10:05:00")
    expect report_of(shop.a).shortfall <= 15
    _ = shop.trade("02 10:05:00", "02 21:00:00")
    expect report_of(shop.a).promised == 21_600 and report_of(shop.a).shortfall <= 15
  })
}

test "an added day on which the store opens early clears `store_closed`" with scenarios {
  with_server(() => {
    shop = new_shop(nine_to_nine([date_hours("2027-03-08", "07:00-21:00")]), last_day: "2027-03-05")
    c = book(Booking { ..early_booking(shop.store), last_day: "2027-03-05" })
    confirm_files(shop.screen, ["a", "c"])
    wait_for(march("02 12:00:00"))
    expect report_of(c).obstacles() == ["store_closed"]
    move(c, "08")
    expect report_of(c).obstacles() == [""]

    wait_for(march("08 12:00:00"))
    expect report_of(c).promised == 360
  })
}

test "a campaign that's cut back to yesterday ends now, and keeps today's promise and plays"
    with scenarios {
  with_server(() => {
    shop = new_shop(none, last_day: "2027-03-05")
    wait_for(march("03 12:00:00"))
    expect report_of(shop.a).promised == 45_900
    move(shop.a, "02")
    expect report_of(shop.a).promised == 45_900 and not is_playing(shop)

    wait_for(march("03 13:00:00"))
    expect receipts(report_whole_plays(shop, ["03 11:00:00", "03 11:59:50", "03 12:01:00"]))
      == [("counted", 15), ("counted", 10), ("off_schedule", 0)]
    kill()
    start([])
    expect report_of(shop.a).promised == 45_900
  })
}

test "a campaign that's extended after it ended isn't promised the time in between" with scenarios {
  with_server(() => {
    shop = new_shop(none, last_day: "2027-03-05")
    wait_for(march("08 12:00:00"))
    confirm_files(shop.screen, [])
    expect report_of(shop.a).promised == 99_900
    move(shop.a, "10")
    expect report_of(shop.a).promised == 99_900 and not is_playing(shop)
    expect shop.screen.get("/screen/files").text_at("fetch.0.sha256") == hash("a")

    // One of these plays makes up for the first five days.
    confirm_files(shop.screen, ["a"])
    expect next_loop(shop.screen).plays_of(shop.a).size == 2

    wait_for(march("12 12:00:00"))
    expect report_of(shop.a).promised == 99_900 + 54_000
    expect receipts(report_whole_plays(shop, ["05 12:00:00", "07 12:00:00", "08 11:59:50"]))
      == [("counted", 15), ("off_schedule", 0), ("counted", 5)]
  })
}

// At 11:00 on 3 March in UTC, it's 2 March in the first zone and 4 March in the second.
test "no move changes what was promised, whatever the date is in the store" with scenarios {
  with_server(() => {
    (time_zone, today) = each(("Etc/GMT+12", "02"), ("Etc/GMT-14", "04"))
    (was, new) = each(("05", "02"), ("05", "03"), ("02", "03"), ("03", "04"))
    shop = new_shop(none, time_zone, "2027-03-{was}")
    wait_for(march("03 11:00:00"))
    before = report_of(shop.a).promised
    move(shop.a, new)
    expect report_of(shop.a).promised == before and is_playing(shop) == (today <= new)

    wait_for(march("03 12:00:00"))
    expect report_of(shop.a).promised == before + if today <= new { 900 } else { 0 }
  })
}

test "moves that race each other, a stop or a crash leave the promise alone" with scenarios {
  with_server(() => {
    (shop, mia) = (new_shop(nine_to_nine(), last_day: "2027-03-05"), marketer("mia"))
    wait_for(march("03 22:00:00"))
    days = ["2027-03-02", "2027-03-10"]
    replies = simulate(() => tasks.map_index(3, at => {
      if at < 2 {
        put_last_day(mia, shop.a, days[at])
      } else {
        mia.post("/campaigns/{shop.a}/stop", "")
      }
    }))

    expect report_of(shop.a).promised == 32_400
    if replies[2].end is :status(200) {
      expect mia.get("/campaigns/{shop.a}").body == replies[2].body
    }
  })
}
