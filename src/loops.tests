import server/scenarios { day, hour, wait }
import ./scenes {
  add_advertiser, add_screen, add_store, Booking, confirm_files, created, hash, log_in, manager,
  march, new_shop, next_loop, notice_body, object, play, report_plays, wait_until, with_server,
}

test "a clip plays only while the screen has confirmed its file, and until it's stopped"
    with scenarios {
  with_server(() => {
    (admin, store) = (log_in("admin"), add_store("UTC"))
    ((_, screen), (_, other)) = (add_screen(store, 60), add_screen(store, 60))
    id = Booking { advertiser: add_advertiser(admin, "cola"), share: "50" }.book(admin)
    expect next_loop(screen).shown() == "60"

    confirm_files(screen, ["a"])
    expect next_loop(screen).shown() == "a15 15 a15 15" and next_loop(other).shown() == "60"
    confirm_files(screen, ["b"])
    expect next_loop(screen).shown() == "60"

    confirm_files(screen, ["a"])
    _ = admin.post("/campaigns/{id}/stop", "")
    expect next_loop(screen).shown() == "60"
  })
}

test "a notice plays in its own store, and waits for its file if it has one" with scenarios {
  with_server(() => {
    store = add_store("UTC")
    ((id, screen), (elsewhere_id, elsewhere)) =
      (add_screen(store, 60), add_screen(add_store("UTC"), 60))
    max = manager("max", store)
    _ = created(max.post("/stores/{store}/notices", notice_body("Closing early")))
    _ = created(max.post("/stores/{store}/notices", notice_body("Fresh bread", "b")))
    expect next_loop(screen).shown() == "notice10 50" and next_loop(elsewhere).shown() == "60"
    expect max.get("/screens/{id}/loop").text_at("slots.0.text") == "Closing early"
    expect max.get("/screens/{elsewhere_id}/loop").status() == 403

    confirm_files(screen, ["b"])
    expect next_loop(screen).shown() == "notice10 20 notice10 20"
  })
}

test "a notice plays with its own file, in its local hours, and is over when they end"
    with scenarios {
  with_server(() => {
    (admin, tokyo) = (log_in("admin"), add_store("Asia/Tokyo"))
    (_, screen) = add_screen(tokyo, 60)
    hours = [("19:00", "20:00"), ("21:00", "21:30")]
    _ = created(admin.post("/stores/{tokyo}/notices", notice_body("Fresh bread", "b", hours)))
    confirm_files(screen, ["a", "b"])

    for (time_in_utc, expected, until) in [
      ("09:59:09", "60", none),
      ("09:59:10", "50 notice10", some("11:00:00")),
      ("09:59:59", "1 notice10 49", some("11:00:00")),
      ("10:00:00", "notice10 50", some("11:00:00")),
      ("10:59:50", "notice10 50", some("11:00:00")),
      ("10:59:51", "60", none),
      ("12:00:00", "notice10 50", some("12:30:00")),
      ("12:30:00", "60", none),
    ] {
      wait_until(time_in_utc)
      reply = next_loop(screen, after: none)
      expect reply.shown() == expected
      if until is some(end) {
        slot = reply.slots[if expected.starts_with("notice") { 0 } else { 1 }]
        expect slot.sha256 == hash("b") and slot.until == march("01 {end}")
      }
    }
  })
}

test "a clip plays in its own stores, on its dates and in its local hours" with scenarios {
  with_server(() => {
    (admin, tokyo) = (log_in("admin"), add_store("Asia/Tokyo"))
    (_, screen) = add_screen(tokyo, 60)
    (_, elsewhere) = add_screen(add_store("Asia/Tokyo"), 60)
    advertiser = add_advertiser(admin, "cola")
    _ = Booking {
      advertiser,
      store: tokyo,
      last_day: "2027-03-01",
      from: "19:00",
      until: "20:00",
    }.book(admin)

    for each in [screen, elsewhere] { confirm_files(each, ["a"]) }

    expect next_loop(screen).shown() == "60"  // It's 18:00 in Tokyo.
    wait(hour)
    expect screen.get("/screen/loop").text_at("slots.0.until") == "2027-03-01T11:00:00.000Z"
    expect next_loop(elsewhere).shown() == "60"
    wait(hour)
    expect next_loop(screen).shown() == "60"
    wait(day - hour)
    expect next_loop(screen).shown() == "60"
  })
}

test "a clip and a notice play in hours that begin and end between two polls" with scenarios {
  with_server(() => {
    (admin, store) = (log_in("admin"), add_store("UTC"))
    (_, screen) = add_screen(store, 3_600)
    advertiser = add_advertiser(admin, "cola")
    _ = Booking { advertiser, seconds: 90, share: "5", from: "10:15", until: "10:45" }.book(admin)
    lunch = notice_body("Lunch is ready", hours: [("11:30", "12:00")])
    _ = created(admin.post("/stores/{store}/notices", lunch))
    confirm_files(screen, ["a"])

    wait_until("10:00:00")
    expect next_loop(screen).shown() == "900 a90 2610"
    wait_until("11:00:00")
    expect next_loop(screen).shown() == "1800 notice10 1790"
  })
}

test "rivals are kept apart from one loop to the next, and as soon as they become rivals"
    with scenarios {
  with_server(() => {
    admin = log_in("admin")
    (_, screen) = add_screen(add_store("UTC"), 34)
    (coke, crisps) = (add_advertiser(admin, "cola"), add_advertiser(admin, "snacks"))
    a = Booking { advertiser: coke, clip: "a", share: "40" }.book(admin)
    b = Booking { advertiser: crisps, clip: "b", share: "40", last_day: "2027-03-30" }.book(admin)
    confirm_files(screen, ["a", "b"])
    expect next_loop(screen, after: none).shown() == "b15 a15 4"

    _ = admin.put("/advertisers/{crisps}", object("'name':'Crisps','categories':['snacks','cola']"))
    expect next_loop(screen).shown() == "b15 2 a15 2"
    expect next_loop(screen, after: b).shown() == "b15 2 a15 2"
    expect next_loop(screen, after: a).shown() == "2 b15 2 a15"
    expect next_loop(screen, after: none).shown() == "2 b15 2 a15"
    expect screen.get("/screen/loop?after=nothing").status() == 400
  })
}

test "a clip's gap carries over from the loop before" with scenarios {
  with_server(() => {
    admin = log_in("admin")
    (_, screen) = add_screen(add_store("UTC"), 60)
    id = Booking { advertiser: add_advertiser(admin, "cola"), gap: 40 }.book(admin)
    confirm_files(screen, ["a"])
    expect next_loop(screen, after: id).shown() == "40 a15 5"

    wait_until("10:00:25")
    _ = report_plays(screen, [play(id, "10:00:00", 15)])
    expect next_loop(screen).shown() == "30 a15 15"
  })
}

test "without `after`, a rival counts even if an advertiser lists a category twice" with scenarios {
  with_server(() => {
    admin = log_in("admin")
    (_, screen) = add_screen(add_store("UTC"), 60)
    twice =
      created(admin.post("/advertisers", object("'name':'Fizz','categories':['cola','cola']")))
    _ = Booking { advertiser: twice }.book(admin)
    confirm_files(screen, ["a"])
    expect next_loop(screen, after: none).shown() == "a15 45"

    _ = add_advertiser(admin, "cola")
    expect next_loop(screen, after: none).shown() == "2 a15 43"
  })
}

test "a loop waits only for rivals of what it follows, even if that campaign has been stopped"
    with scenarios {
  with_server(() => {
    admin = log_in("admin")
    (_, screen) = add_screen(add_store("UTC"), 60)
    fizz = created(admin.post("/advertisers", object("'name':'Fizz','categories':['tea','cola']")))
    _ = Booking { advertiser: fizz }.book(admin)
    confirm_files(screen, ["a"])

    for (advertiser, expected) in [
      (fizz, "a15 45"),
      (add_advertiser(admin, "shoes"), "a15 45"),
      (add_advertiser(admin, "tea"), "2 a15 43"),
      (add_advertiser(admin, "cola"), "2 a15 43"),
    ] {
      before = Booking { advertiser }.book(admin)
      _ = admin.post("/campaigns/{before}/stop", "")
      expect next_loop(screen, after: before).shown() == expected
    }
  })
}

test "a retired screen has no loop to preview" with scenarios {
  with_server(() => {
    (shop, admin) = (new_shop(none), log_in("admin"))
    expect admin.post("/screens/{shop.screen_id}/retire", "").status() == 200
    refusal = admin.get("/screens/{shop.screen_id}/loop")
    expect refusal.status() == 409 and refusal.text_at("error") == "retired"
  })
}
