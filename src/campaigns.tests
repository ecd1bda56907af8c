import server/scenarios { hour, wait }
import ./scenes { add_advertiser, add_store, Booking, manager, marketer, with_server }

test "a marketer books a campaign and stops it, and a manager can't" with scenarios {
  with_server(() => {
    (mia, max) = (marketer("mia"), manager("max", add_store("UTC")))
    booking = Booking { advertiser: add_advertiser(mia, "cola"), share: "12.5" }
    id = booking.book(mia)
    expect mia.get("/campaigns/{id}").json_at("terms.share_percent") == "12.50"
    expect mia.get("/campaigns").int_at("items.size") == 1

    expect max.post("/campaigns", booking.body()).status() == 403
    expect max.get("/campaigns/{id}").status() == 403
    expect max.post("/campaigns/{id}/stop", "").status() == 403

    stopped_at = mia.post("/campaigns/{id}/stop", "").text_at("stopped_at")
    wait(hour)
    expect mia.post("/campaigns/{id}/stop", "").text_at("stopped_at") == stopped_at
  })
}

test "terms that can't be met are refused" with scenarios {
  with_server(() => {
    mia = marketer("mia")
    good = Booking { advertiser: add_advertiser(mia, "cola"), seconds: 10, share: "25", gap: 30 }
    _ = good.book(mia)
    for (booking, code) in [
      (Booking { ..good, gap: 31 }, "share_too_large"),
      (Booking { ..good, advertiser: "nobody" }, "unknown_advertiser"),
      (Booking { ..good, store: "nowhere" }, "unknown_store"),
      (Booking { ..good, first_day: "2026-03-01", last_day: "2026-03-31" }, "in_the_past"),
    ] {
      expect mia.post("/campaigns", booking.body()).text_at("error") == code
    }

    for booking in [
      Booking { ..good, share: "0" },
      Booking { ..good, share: "100.01", gap: 0 },
      Booking { ..good, seconds: 0 },
      Booking { ..good, gap: -1 },
      Booking { ..good, last_day: "2027-02-28" },
    ] {
      expect mia.post("/campaigns", booking.body()).status() == 400
    }
  })
}
