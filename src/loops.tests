import server/scenarios { day, hour, Reply, TestClient, wait }
import ./scenes {
  add_advertiser, add_screen, add_store, Booking, confirm_files, created, hash, log_in, manager,
  notice_body, object, play, report_plays, wait_until, with_server,
}

// Shows a loop as "a15 notice10 5", where a clip is its hash's digit and a bare number is filler.
fn shown(reply: Reply) -> Text {
  List
    .filled_by(reply.int_at("slots.size"), at => {
      name: Text = match reply.text_at("slots.{at}.kind") {
        "campaign" => reply.text_at("slots.{at}.sha256").first_bytes(1)
        "notice" => "notice"
        else => ""
      }

      "{name}{reply.int_at("slots.{at}.seconds")}"
    })
    .join(" ")
}

fn polled(screen: TestClient, after: Str = "none") -> Text {
  shown(screen.get("/screen/loop?after={after}"))
}

test "a clip plays only while the screen has confirmed its file, and until it's stopped"
    with scenarios {
  with_server(() => {
    (admin, store) = (log_in("admin"), add_store("UTC"))
    ((_, screen), (_, other)) = (add_screen(store, 60), add_screen(store, 60))
    id = Booking { advertiser: add_advertiser(admin, "cola"), share: "50" }.book(admin)
    expect polled(screen) == "60"

    confirm_files(screen, ["a"])
    expect polled(screen) == "a15 15 a15 15" and polled(other) == "60"
    confirm_files(screen, ["b"])
    expect polled(screen) == "60"

    confirm_files(screen, ["a"])
    _ = admin.post("/campaigns/{id}/stop", "")
    expect polled(screen) == "60"
  })
}

test "a notice plays in its own store, and waits for its file if it has one" with scenarios {
  with_server(() => {
    store = add_store("UTC")
    ((id, screen), (elsewhere_id, elsewhere)) =
      (add_screen(store, 60), add_screen(add_store("UTC"), 60))
    max = manager("max", store)
    _ = created(max.post("/stores/{store}/notices", notice_body("Closing early")))
    _ = created(max.post("/stores/{store}/notices", notice_body("Fresh bread", "b")))
    expect polled(screen) == "notice10 50" and polled(elsewhere) == "60"
    expect max.get("/screens/{id}/loop").text_at("slots.0.text") == "Closing early"
    expect max.get("/screens/{elsewhere_id}/loop").status() == 403

    confirm_files(screen, ["b"])
    expect polled(screen) == "notice10 20 notice10 20"
  })
}

test "a notice plays with its own file, in its local hours, and is over when they end"
    with scenarios {
  with_server(() => {
    (admin, tokyo) = (log_in("admin"), add_store("Asia/Tokyo"))
    (_, screen) = add_screen(tokyo, 60)
    hours = [("19:00", "20:00"), ("21:00", "21:30")]
    _ = created(admin.post("/stores/{tokyo}/notices", notice_body("Fresh bread", "b", hours)))
    confirm_files(screen, ["a", "b"])

    for (time_in_utc, expected, until) in [
      ("09:59:09", "60", none),
      ("09:59:10", "50 notice10", some("11:00:00")),
      ("09:59:59", "1 notice10 49", some("11:00:00")),
      ("10:00:00", "notice10 50", some("11:00:00")),
      ("10:59:50", "notice10 50", some("11:00:00")),
      ("10:59:51", "60", none),
      ("12:00:00", "notice10 50", some("12:30:00")),
      ("12:30:00", "60", none),
    ] {
      wait_until(time_in_utc)
      reply = screen.get("/screen/loop")
      expect shown(reply) == expected
      if until is some(end) {
        at = if expected.starts_with("notice") { 0 } else { 1 }
        expect reply.text_at("slots.{at}.sha256") == hash("b")
        expect reply.text_at("slots.{at}.until") == "2027-03-01T{end}.000Z"
      }
    }
  })
}

test "a clip plays in its own stores, on its dates and in its local hours" with scenarios {
  with_server(() => {
    (admin, tokyo) = (log_in("admin"), add_store("Asia/Tokyo"))
    (_, screen) = add_screen(tokyo, 60)
    (_, elsewhere) = add_screen(add_store("Asia/Tokyo"), 60)
    advertiser = add_advertiser(admin, "cola")
    _ = Booking {
      advertiser,
      store: tokyo,
      last_day: "2027-03-01",
      from: "19:00",
      until: "20:00",
    }.book(admin)

    for each in [screen, elsewhere] { confirm_files(each, ["a"]) }

    expect polled(screen) == "60"  // It's 18:00 in Tokyo.
    wait(hour)
    expect screen.get("/screen/loop").text_at("slots.0.until") == "2027-03-01T11:00:00.000Z"
    expect polled(elsewhere) == "60"
    wait(hour)
    expect polled(screen) == "60"
    wait(day - hour)
    expect polled(screen) == "60"
  })
}

test "a clip and a notice play in hours that begin and end between two polls" with scenarios {
  with_server(() => {
    (admin, store) = (log_in("admin"), add_store("UTC"))
    (_, screen) = add_screen(store, 3_600)
    advertiser = add_advertiser(admin, "cola")
    _ = Booking { advertiser, seconds: 90, share: "5", from: "10:15", until: "10:45" }.book(admin)
    lunch = notice_body("Lunch is ready", hours: [("11:30", "12:00")])
    _ = created(admin.post("/stores/{store}/notices", lunch))
    confirm_files(screen, ["a"])

    wait_until("10:00:00")
    expect polled(screen) == "900 a90 2610"
    wait_until("11:00:00")
    expect polled(screen) == "1800 notice10 1790"
  })
}

test "rivals are kept apart from one loop to the next, and as soon as they become rivals"
    with scenarios {
  with_server(() => {
    admin = log_in("admin")
    (_, screen) = add_screen(add_store("UTC"), 34)
    (coke, crisps) = (add_advertiser(admin, "cola"), add_advertiser(admin, "snacks"))
    a = Booking { advertiser: coke, clip: "a", share: "40" }.book(admin)
    b = Booking { advertiser: crisps, clip: "b", share: "40", last_day: "2027-03-30" }.book(admin)
    confirm_files(screen, ["a", "b"])
    expect shown(screen.get("/screen/loop")) == "b15 a15 4"

    _ = admin.put("/advertisers/{crisps}", object("'name':'Crisps','categories':['snacks','cola']"))
    expect polled(screen) == "b15 2 a15 2"
    expect polled(screen, after: b) == "b15 2 a15 2"
    expect polled(screen, after: a) == "2 b15 2 a15"
    expect shown(screen.get("/screen/loop")) == "2 b15 2 a15"
    expect screen.get("/screen/loop?after=nothing").status() == 400
  })
}

test "a clip's gap carries over from the loop before" with scenarios {
  with_server(() => {
    admin = log_in("admin")
    (_, screen) = add_screen(add_store("UTC"), 60)
    id = Booking { advertiser: add_advertiser(admin, "cola"), gap: 40 }.book(admin)
    confirm_files(screen, ["a"])
    expect polled(screen, after: id) == "40 a15 5"

    wait_until("10:00:25")
    _ = report_plays(screen, [play(id, "10:00:00", 15)])
    expect polled(screen) == "30 a15 15"
  })
}

test "without `after`, a rival counts even if an advertiser lists a category twice" with scenarios {
  with_server(() => {
    admin = log_in("admin")
    (_, screen) = add_screen(add_store("UTC"), 60)
    twice =
      created(admin.post("/advertisers", object("'name':'Fizz','categories':['cola','cola']")))
    _ = Booking { advertiser: twice }.book(admin)
    confirm_files(screen, ["a"])
    expect shown(screen.get("/screen/loop")) == "a15 45"

    _ = add_advertiser(admin, "cola")
    expect shown(screen.get("/screen/loop")) == "2 a15 43"
  })
}

test "a loop waits only for rivals of what it follows, even if that campaign has been stopped"
    with scenarios {
  with_server(() => {
    admin = log_in("admin")
    (_, screen) = add_screen(add_store("UTC"), 60)
    fizz = created(admin.post("/advertisers", object("'name':'Fizz','categories':['tea','cola']")))
    _ = Booking { advertiser: fizz }.book(admin)
    confirm_files(screen, ["a"])

    for (advertiser, expected) in [
      (fizz, "a15 45"),
      (add_advertiser(admin, "shoes"), "a15 45"),
      (add_advertiser(admin, "tea"), "2 a15 43"),
      (add_advertiser(admin, "cola"), "2 a15 43"),
    ] {
      before = Booking { advertiser }.book(admin)
      _ = admin.post("/campaigns/{before}/stop", "")
      expect polled(screen, after: before) == expected
    }
  })
}
