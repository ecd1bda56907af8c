// What opening hours do to promises, plays, loops and reports, through the server.
import server/scenarios { kill, start }
import ./scenes {
  add_screen, book, Booking, booking_in, confirm_files, created, date_hours, early_booking, hash,
  hours_body, log_in, march, new_shop, next_loop, notice_body, play, receipts, report_of,
  report_plays, set_hours, usual_hours, wait_for, windows, with_server,
}

test "a date replaces its weekday's hours, and only open seconds are promised" with scenarios {
  with_server(() => {
    shop =
      new_shop(usual_hours([date_hours("2027-03-03", ""), date_hours("2027-03-07", "10:00-16:00")]))
    b = book(Booking { ..booking_in(shop.store, "b"), share: "10", from: "07:00", until: "11:00" })
    wait_for(march("08 09:00:00"))
    expect report_of(shop.a).promised == 59_400 and report_of(b).promised == 3_960
  })
}

test "new hours leave what was promised alone, even with a past date" with scenarios {
  with_server(() => {
    shop = new_shop(none)
    wait_for(march("02 12:00:00"))
    expect report_of(shop.a).promised == 24_300
    set_hours(shop.store, usual_hours([date_hours("2027-03-01", "")]))
    expect report_of(shop.a).promised == 24_300

    wait_for(march("03 09:00:00"))
    expect report_of(shop.a).promised == 32_400
    kill()
    start([])
    expect report_of(shop.a).promised == 32_400
  })
}

test "a play counts by the hours that were in force when it played" with scenarios {
  with_server(() => {
    shop = new_shop(usual_hours())
    wait_for(march("01 15:00:00"))
    set_hours(shop.store, usual_hours([date_hours("2027-03-01", "")]))
    wait_for(march("01 16:00:00"))
    set_hours(shop.store, usual_hours())

    plays = ["14:00:00", "14:59:50", "15:30:00"].map(at => play(shop.a, at, 15))
    expect receipts(report_plays(shop.screen, plays))
      == [("counted", 15), ("counted", 10), ("off_schedule", 0)]

    wait_for(march("01 21:00:00"))
    expect report_of(shop.a).promised == 9_900
    set_hours(shop.store, hours_body([windows(""); 7]))
    expect report_of(shop.a).delivered == 25
  })
}

test "a promise is rounded down once, however often the hours change" with scenarios {
  with_server(() => {
    shop = new_shop(usual_hours())
    for second in 1..=8 {
      wait_for(march("01 09:00:0{second}"))
      set_hours(shop.store, hours_body([windows(""); 7]))
      set_hours(shop.store, usual_hours())
    }

    expect report_of(shop.a).promised == 2
  })
}

fn saturday_nights() -> Text {
  hours_body(List.filled(5, windows("")) + [windows("22:00-24:00"), windows("00:00-04:00")])
}

test "the night that the clocks go forward is promised an hour less" with scenarios {
  with_server(() => {
    shop = new_shop(saturday_nights(), "Europe/London")
    totals = ["20 12:00:00", "21 12:00:00", "28 12:00:00"].map(when => {
      wait_for(march(when))
      report_of(shop.a).promised
    })

    expect totals == [10_800, 10_800 + 5_400, 10_800 + 5_400 + 4_500]
  })
}

test "a campaign plays only while the store is open, and a notice plays on" with scenarios {
  with_server(() => {
    shop = new_shop(usual_hours())
    _ = created(log_in("admin").post("/stores/{shop.store}/notices", notice_body("Back at nine")))
    wait_for(march("01 12:00:00"))
    at_noon = next_loop(shop.screen).plays_of(shop.a)
    expect at_noon.size > 0 and at_noon.all(((_, until)) => until == march("01 21:00:00"))

    wait_for(march("01 20:59:50"))
    expect next_loop(shop.screen).plays_of(shop.a).is_empty()

    wait_for(march("01 22:00:00"))
    at_night = next_loop(shop.screen)
    expect at_night.seconds_of("notice") == 10 and at_night.seconds_of("filler") == 50

    wait_for(march("02 08:59:30"))
    at_opening = next_loop(shop.screen).plays_of(shop.a)
    expect at_opening.size > 0 and at_opening.all(((start, _)) => start >= 30)
  })
}

test "midnight is no break if both sides are open" with scenarios {
  with_server(() => {
    shop = new_shop(saturday_nights(), "Europe/London")
    wait_for(march("20 23:59:55"))
    plays = next_loop(shop.screen).plays_of(shop.a)
    expect plays.size > 0 and plays.all(((_, until)) => until == march("21 04:00:00"))
  })
}

test "closing a store takes campaigns out of the very next loop" with scenarios {
  with_server(() => {
    shop = new_shop(usual_hours())
    expect next_loop(shop.screen).seconds_of("campaign") == 15
    set_hours(shop.store, usual_hours([date_hours("2027-03-01", "")]))
    expect next_loop(shop.screen).seconds_of("campaign") == 0
  })
}

test "a screen that's off whenever its store is closed has nothing to make up" with scenarios {
  set_time_limit(120s)
  with_server(() => {
    shop = new_shop(usual_hours())
    for day in ["01", "02", "03"] { expect shop.trade("{day} 09:00:00", "{day} 21:00:00") == 1 }
    expect report_of(shop.a).promised == 32_400 and report_of(shop.a).shortfall <= 15
  })
}

test "a real shortfall waits through the night, and is made up after opening" with scenarios {
  set_time_limit(120s)
  with_server(() => {
    shop = new_shop(usual_hours())
    _ = shop.trade("01 09:00:00", "01 20:00:00")
    for when in ["01 21:00:00", "02 09:00:00"] {
      wait_for(march(when))
      expect report_of(shop.a).shortfall == 900
    }

    expect shop.trade("02 09:00:00", "02 10:05:00") == 2
    expect report_of(shop.a).shortfall <= 15
  })
}

test "a screen that's always on plays, delivers and is promised all night" with scenarios {
  with_server(() => {
    shop = new_shop(usual_hours())
    (_, window) = add_screen(shop.store, 60, always_on: true)
    confirm_files(window, ["a"])
    _ = created(log_in("admin").post("/stores/{shop.store}/notices", notice_body("Back at nine")))
    wait_for(march("01 22:00:00"))
    at_night = next_loop(window)
    plays = at_night.plays_of(shop.a)
    expect plays.size > 0 and plays.all(((_, until)) => until == march("02 22:00:00"))
    expect at_night.seconds_of("notice") == 10
    expect receipts(report_plays(window, [play(shop.a, "21:30:00", 15)])) == [("counted", 15)]

    wait_for(march("03 21:00:00"))
    expect report_of(shop.a).screens.map(line => line.promised_seconds) == [32_400, 54_000]
  })
}

test "a report says when a store won't be open for any of what's left of a campaign"
    with scenarios {
  with_server(() => {
    shop = new_shop(usual_hours())
    c = book(early_booking(shop.store))
    wait_for(march("02 12:00:00"))
    expect report_of(c).promised == 0 and report_of(c).obstacles() == ["store_closed"]
    expect shop.screen.get("/screen/files").text_at("fetch.0.sha256") == hash("c")

    set_hours(shop.store, usual_hours([date_hours("2027-03-06", "07:00-21:00")]))
    expect report_of(c).obstacles() == ["not_downloaded"]
    confirm_files(shop.screen, ["a", "c"])
    expect report_of(c).obstacles() == [""]

    wait_for(march("02 23:00:00"))
    expect report_of(shop.a).obstacles() == [""]
    wait_for(march("06 12:00:00"))
    expect report_of(c).promised == 360 and report_of(c).obstacles() == ["store_closed"]
  })
}

test "a closed store is no obstacle to a screen that's always on, or once a campaign is over"
    with scenarios {
  with_server(() => {
    shop = new_shop(usual_hours())
    _ = add_screen(shop.store, 60, always_on: true)
    c = book(Booking { ..early_booking(shop.store), last_day: "2027-03-02" })
    too_long = book(Booking { ..early_booking(shop.store), seconds: 61 })
    expect report_of(c).obstacles() == ["store_closed", "not_downloaded"]
    expect report_of(too_long).obstacles() == ["loop_too_short", "loop_too_short"]

    wait_for(march("02 08:00:00"))
    expect report_of(c).obstacles() == ["not_downloaded", "not_downloaded"]
  })
}

// Even weeks have the usual 72 hours, and odd weeks have 70.
test "campaigns that run until 2099 are promised each week's own hours, for a year" with scenarios {
  set_time_limit(120s)
  with_server(() => {
    shop = new_shop(usual_hours())
    last_day: Text = "2099-12-31"
    ids = List.filled_by(49, _ => book(Booking { ..booking_in(shop.store), share: "1", last_day }))
    early = book(Booking { ..early_booking(shop.store), last_day })
    for week in 1..=52 {
      wait_for(march("01 09:00:00") + 24h * 7 * week)
      odd_hours = hours_body([windows("10:00-20:00"); 7])
      set_hours(shop.store, if week % 2 == 0 { usual_hours() } else { odd_hours })
    }

    expect report_of(ids[0]).promised == 26 * (72 + 70) * 36
    expect report_of(early).promised == 0 and report_of(early).obstacles() == ["store_closed"]

    // They're all rivals, so the breaks leave room for three clips.
    expect next_loop(shop.screen).seconds_of("campaign") == 45
  })
}
