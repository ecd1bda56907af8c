// What opening hours do to promises, plays, loops and reports, through the server.
import time
import server/scenarios { kill, start, TestClient }
import ./scenes {
  add_advertiser, add_screen, add_store, Booking, confirm_files, date_hours, hours_body, log_in,
  play, report_plays, set_hours, usual_hours, wait_for, windows, with_server,
}

// Takes a day of March 2027 and a time in UTC, such as "02 09:00:00".
fn march(when: Str) -> Moment {
  time.parse("2027-03-{when.replace(" ", "T")}Z") else panic("that's a time")
}

// A store with one screen, whose loop is 60 seconds. `a` is a clip of 15 seconds at 25%, all day
// for all of March.
data Shop { store: Text, screen_id: Text, screen: TestClient, a: Text }

fn book(store: Str, terms: Booking) -> Text {
  admin = log_in("admin")
  Booking { ..terms, store, advertiser: add_advertiser(admin, "for-{terms.clip}") }.book(admin)
}

// It all happens in the first second of 09:00 on Monday 1 March.
fn new_shop(hours: Str?, time_zone: Str = "UTC") -> Shop {
  store = add_store(time_zone)
  if hours is some(body) { set_hours(store, body) }
  (screen_id, screen) = add_screen(store, 60)
  confirm_files(screen, ["a"])
  Shop { store, screen_id, screen, a: book(store, Booking { advertiser: "" }) }
}

fn promised(id: Str) -> Int {
  log_in("admin").get("/campaigns/{id}/report").int_at("promised_seconds")
}

test "a date replaces its weekday's hours, and only open seconds are promised" with scenarios {
  with_server(() => {
    shop =
      new_shop(usual_hours([date_hours("2027-03-03", ""), date_hours("2027-03-07", "10:00-16:00")]))
    breakfast = Booking { advertiser: "", clip: "b", share: "10", from: "07:00", until: "11:00" }
    b = book(shop.store, breakfast)
    wait_for(march("08 09:00:00"))
    expect promised(shop.a) == 59_400 and promised(b) == 3_960
  })
}

test "new hours leave what was promised alone, even with a past date" with scenarios {
  with_server(() => {
    shop = new_shop(none)
    wait_for(march("02 12:00:00"))
    expect promised(shop.a) == 24_300
    set_hours(shop.store, usual_hours([date_hours("2027-03-01", "")]))
    expect promised(shop.a) == 24_300

    wait_for(march("03 09:00:00"))
    expect promised(shop.a) == 32_400
    kill()
    start([])
    expect promised(shop.a) == 32_400
  })
}

test "a play counts by the hours that were in force when it played" with scenarios {
  with_server(() => {
    shop = new_shop(usual_hours())
    wait_for(march("01 15:00:00"))
    set_hours(shop.store, usual_hours([date_hours("2027-03-01", "")]))
    wait_for(march("01 16:00:00"))
    set_hours(shop.store, usual_hours())

    plays = ["14:00:00", "14:59:50", "15:30:00"].map(at => play(shop.a, at, 15))
    reply = report_plays(shop.screen, plays)
    expect [0, 1, 2].map(at => reply.int_at("plays.{at}.counted_seconds")) == [15, 10, 0]
    expect reply.text_at("plays.2.outcome") == "off_schedule"

    wait_for(march("01 21:00:00"))
    expect promised(shop.a) == 9_900
    set_hours(shop.store, hours_body([windows(""); 7]))
    expect log_in("admin").get("/campaigns/{shop.a}/report").int_at("delivered_seconds") == 25
  })
}

test "a promise is rounded down once, however often the hours change" with scenarios {
  with_server(() => {
    shop = new_shop(usual_hours())
    for second in 1..=8 {
      wait_for(march("01 09:00:0{second}"))
      set_hours(shop.store, hours_body([windows(""); 7]))
      set_hours(shop.store, usual_hours())
    }

    expect promised(shop.a) == 2
  })
}

fn saturday_nights() -> Text {
  hours_body(List.filled(5, windows("")) + [windows("22:00-24:00"), windows("00:00-04:00")])
}

test "the night that the clocks go forward is promised an hour less" with scenarios {
  with_server(() => {
    shop = new_shop(saturday_nights(), "Europe/London")
    totals = ["20 12:00:00", "21 12:00:00", "28 12:00:00"].map(when => {
      wait_for(march(when))
      promised(shop.a)
    })

    expect totals == [10_800, 10_800 + 5_400, 10_800 + 5_400 + 4_500]
  })
}
