import server/scenarios { day, hour, wait }
import ./scenes {
  add_advertiser, add_screen, add_store, Booking, booking_in, confirm_files, log_in, manager,
  marketer, new_shop, object, put_last_day, with_server,
}

test "a marketer books a campaign and stops it, and a manager can't" with scenarios {
  with_server(() => {
    (mia, max) = (marketer("mia"), manager("max", add_store("UTC")))
    booking = Booking { advertiser: add_advertiser(mia, "cola"), share: "12.5" }
    id = booking.book(mia)
    expect mia.get("/campaigns/{id}").json_at("terms.share_percent") == "12.50"
    expect mia.get("/campaigns").int_at("items.size") == 1

    expect max.post("/campaigns", booking.body()).status() == 403
    expect max.get("/campaigns/{id}").status() == 403
    expect max.post("/campaigns/{id}/stop", "").status() == 403

    stopped_at = mia.post("/campaigns/{id}/stop", "").text_at("stopped_at")
    wait(hour)
    expect mia.post("/campaigns/{id}/stop", "").text_at("stopped_at") == stopped_at
  })
}

test "campaigns are listed in pages of up to 500, each once, even if it's stopped" with scenarios {
  with_server(() => {
    (shop, admin) = (new_shop(none), log_in("admin"))
    ids = [shop.a] + List.filled_by(4, _ => booking_in(shop.store).book(admin))
    expect admin.post("/campaigns/{ids[1]}/stop", "").status() == 200

    var listed = List<Text>(), from = ""
    for size in [2, 2, 1] {
      page = admin.get("/campaigns?limit=2&from={from}")
      expect page.int_at("items.size") == size
      listed += List.filled_by(size, at => page.text_at("items.{at}.id"))
      if listed.size < 5 {
        from = page.text_at("next")
      } else {
        expect page.json_at("next") == "null"
      }
    }

    expect listed.sorted() == ids.sorted()
    expect [500, 0, 501].map(limit => admin.get("/campaigns?limit={limit}").status())
      == [200, 400, 400]
  })
}

test "terms that can't be met are refused" with scenarios {
  with_server(() => {
    mia = marketer("mia")
    good = Booking { advertiser: add_advertiser(mia, "cola"), seconds: 10, share: "25", gap: 30 }
    _ = good.book(mia)
    for (booking, code) in [
      (Booking { ..good, gap: 31 }, "share_too_large"),
      (Booking { ..good, advertiser: "nobody" }, "unknown_advertiser"),
      (Booking { ..good, store: "nowhere" }, "unknown_store"),
      (Booking { ..good, first_day: "2026-03-01", last_day: "2026-03-31" }, "in_the_past"),
    ] {
      expect mia.post("/campaigns", booking.body()).text_at("error") == code
    }

    for booking in [
      Booking { ..good, share: "0" },
      Booking { ..good, share: "100.01", gap: 0 },
      Booking { ..good, seconds: 0 },
      Booking { ..good, gap: -1 },
      Booking { ..good, last_day: "2027-02-28" },
    ] {
      expect mia.post("/campaigns", booking.body()).status() == 400
    }
  })
}

test "moving a last day changes only that day, and sending it again changes nothing"
    with scenarios {
  with_server(() => {
    mia = marketer("mia")
    id = Booking { advertiser: add_advertiser(mia, "cola"), last_day: "2027-03-05" }.book(mia)
    wait(27 * hour)
    one = mia.get("/campaigns/{id}").body.replace("2027-03-05", "2027-03-10")
    all = mia.get("/campaigns").body.replace("2027-03-05", "2027-03-10")
    for _ in 0..2 {
      reply = put_last_day(mia, id, "2027-03-10")
      expect reply.status() == 200 and reply.body == one
      expect mia.get("/campaigns/{id}").body == one and mia.get("/campaigns").body == all
    }
  })
}

test "a new last day is checked as at booking" with scenarios {
  with_server(() => {
    mia = marketer("mia")
    advertiser = add_advertiser(mia, "cola")
    a = Booking { advertiser, last_day: "2027-03-05" }.book(mia)
    b = Booking { advertiser, first_day: "2027-03-10", last_day: "2027-03-20" }.book(mia)
    too_early = put_last_day(mia, b, "2027-03-09")
    expect too_early.status() == 400 and too_early.text_at("error") == "before_first_day"
    expect put_last_day(mia, b, "2027-03-10").status() == 200

    wait(3 * day)
    past = put_last_day(mia, a, "2027-03-02")
    expect past.status() == 400 and past.text_at("error") == "in_the_past"
    for members in [
      "", "'last_day':null", "'last_day':'2027-02-30'", "'last_day':'2027-03-10','share_percent':5",
    ] {
      expect mia.put("/campaigns/{a}/last_day", object(members)).status() == 400
    }

    expect mia.get("/campaigns/{a}").text_at("terms.schedule.last_day") == "2027-03-05"

    wait(3 * day)
    expect put_last_day(mia, a, "2027-03-05").text_at("error") == "in_the_past"
  })
}

test "only a marketer moves a last day, and a stopped campaign stays stopped" with scenarios {
  with_server(() => {
    (mia, store) = (marketer("mia"), add_store("UTC"))
    (_, screen) = add_screen(store, 60)
    confirm_files(screen, ["a"])
    id = Booking { advertiser: add_advertiser(mia, "cola"), last_day: "2027-03-05" }.book(mia)
    expect put_last_day(manager("max", store), id, "2027-03-10").status() == 403
    expect put_last_day(screen, id, "2027-03-10").status() == 401
    expect put_last_day(mia, "unknown", "2027-03-10").status() == 404
    expect screen.get("/screen/loop?after=none").contains(id)

    stopped = mia.post("/campaigns/{id}/stop", "").body
    for last_day in ["2027-03-10", "2027-03-05"] {
      reply = put_last_day(mia, id, last_day)
      expect reply.status() == 409 and reply.text_at("error") == "campaign_stopped"
    }

    expect mia.get("/campaigns/{id}").body == stopped
    expect not screen.get("/screen/loop?after=none").contains(id)
  })
}

test "extending a finished campaign needs a place among those that are running" with scenarios {
  set_time_limit(120s)
  with_server(() => {
    mia = marketer("mia")
    booking = Booking { advertiser: add_advertiser(mia, "cola") }
    finished = Booking { ..booking, last_day: "2027-03-01" }.book(mia)
    ended_yesterday = Booking { ..booking, last_day: "2027-03-02" }.book(mia)
    wait(2 * day)
    running = List.filled_by(999, _ => booking.book(mia))
    expect mia.post("/campaigns", booking.body()).status() == 409

    refusal = put_last_day(mia, finished, "2027-03-10")
    expect refusal.status() == 409 and refusal.text_at("error") == "too_many_campaigns"
    expect put_last_day(mia, ended_yesterday, "2027-03-10").status() == 200
    expect put_last_day(mia, running[0], "2027-04-10").status() == 200

    _ = mia.post("/campaigns/{running[0]}/stop", "")
    expect put_last_day(mia, finished, "2027-03-10").status() == 200
  })
}
