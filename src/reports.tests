import tasks
import server/scenarios { day, hour, kill, start, TestClient, wait }
import ./scenes {
  add_advertiser, add_screen, add_store, book, Booking, booking_in, confirm_files, created, log_in,
  manager, next_loop, notice_body, play, play_from, report_of, report_plays, wait_until,
  with_server,
}

test "a report adds up its screens, and one's extra plays don't hide another's shortfall"
    with scenarios {
  with_server(() => {
    (admin, store) = (log_in("admin"), add_store("UTC"))
    ((_, busy), _) = (add_screen(store, 60), add_screen(store, 60))
    _ = add_screen(add_store("UTC"), 60)
    advertiser = add_advertiser(admin, "cola")
    id = Booking { advertiser, store, share: "12.5", from: "10:00", until: "10:04" }.book(admin)
    expect report_of(id, admin).totals() == (0, 0, 0)

    wait(2 * hour)
    _ = report_plays(busy, ["10:00:00", "10:01:00", "10:02:00"].map(at => play(id, at, 15)))
    expect report_of(id, admin).totals() == (60, 45, 30)
    expect report_of(id, admin).screens.size == 2
    expect manager("max", store).get("/campaigns/{id}/report").status() == 403
  })
}

test "a promise runs only while both the campaign and the screen are in service" with scenarios {
  with_server(() => {
    (admin, store) = (log_in("admin"), add_store("UTC"))
    (first, _) = add_screen(store, 60)
    id = Booking { advertiser: add_advertiser(admin, "cola"), from: "10:00", until: "11:00" }.book(
      admin
    )
    wait(day)
    _ = add_screen(store, 60)
    expect report_of(id, admin).promised == 900

    _ = admin.post("/screens/{first}/retire", "")
    wait(day)
    expect report_of(id, admin).promised == 1_800

    _ = admin.post("/campaigns/{id}/stop", "")
    wait(day)
    expect report_of(id, admin).promised == 1_800
  })
}

test "a report says why a screen can't play the clip" with scenarios {
  with_server(() => {
    admin = log_in("admin")
    (_, screen) = add_screen(add_store("UTC"), 60)
    booking = Booking { advertiser: add_advertiser(admin, "cola"), share: "5", gap: 45 }
    (fits, too_long) = (booking.book(admin), Booking { ..booking, gap: 46 }.book(admin))
    expect report_of(fits, admin).obstacles() == ["not_downloaded"]

    confirm_files(screen, ["a"])
    expect not admin.get("/campaigns/{fits}/report").contains("obstacle")
    expect report_of(too_long, admin).obstacles() == ["loop_too_short"]
  })
}

test "a campaign that's a month away is `not_downloaded`, although there's nothing to fetch yet"
    with scenarios {
  with_server(() => {
    store = add_store("UTC")
    (_, screen) = add_screen(store, 60)
    id = book(Booking { ..booking_in(store), first_day: "2027-03-31", last_day: "2027-03-31" })
    expect screen.get("/screen/files").int_at("fetch.size") == 0
    report = report_of(id)
    expect report.promised == 0 and report.obstacles() == ["not_downloaded"]
  })
}

// Acts as a screen: polls, plays a pass and reports it, over and over. Returns the notices shown.
// Fails if two different campaigns follow each other, so the scene's campaigns have to be rivals.
fn run_screen(screen: TestClient, passes: Int) -> Int {
  var after: Text = "none", now = Clock.now().round_down(1s), notices = 0
  for _ in 0..passes {
    var plays = List<Text>()
    for slot in next_loop(screen, after).slots {
      id: Text = if slot.kind == "campaign" {
        slot.id else panic("a clip has an id")
      } else {
        "none"
      }

      expect id == after or id == "none" or after == "none"
      if id != "none" { plays.push(play_from(id, now, slot.seconds)) }
      if slot.kind == "notice" { notices += 1 }
      after = id
      now += 1s * slot.seconds
    }

    wait(now - Clock.now())
    expect report_plays(screen, plays).status() == 200
  }

  notices
}

test "later loops make up for an outage, and then go back to the usual share" with scenarios {
  with_server(() => {
    admin = log_in("admin")
    (_, screen) = add_screen(add_store("UTC"), 120)
    coke =
      Booking { advertiser: add_advertiser(admin, "cola"), clip: "a", from: "10:00" }.book(admin)
    pepsi = Booking {
      advertiser: add_advertiser(admin, "cola"),
      clip: "b",
      share: "12.5",
      from: "10:00",
    }.book(admin)

    confirm_files(screen, ["a", "b"])
    wait_until("10:20:00")
    expect report_of(coke, admin).totals() == (300, 0, 300)
      and report_of(pepsi, admin).totals() == (150, 0, 150)

    _ = run_screen(screen, 10)
    expect report_of(coke, admin).totals() == (600, 600, 0)
      and report_of(pepsi, admin).totals() == (300, 300, 0)
    _ = run_screen(screen, 10)
    expect report_of(coke, admin).totals() == (900, 900, 0)
      and report_of(pepsi, admin).totals() == (450, 450, 0)
  })
}

// This runs many times, with a crash, a power loss or a bad disk at each write in turn.
test "whatever fails, an acknowledged play is kept and a retry doesn't count it twice"
    with scenarios {
  with_server(() => {
    (admin, store) = (log_in("admin"), add_store("UTC"))
    screens = List.filled_by(3, _ => add_screen(store, 60).1)
    id = Booking { advertiser: add_advertiser(admin, "cola") }.book(admin)
    wait(2 * hour)

    plays = [play(id, "10:00:00", 15), play(id, "10:01:00", 15)]
    replies = simulate(() => tasks.map_index(3, at => report_plays(screens[at], plays)))
    expect report_of(id, admin).delivered >= 30 * replies.count(reply => reply.end is :status(200))

    for screen in screens { expect report_plays(screen, plays).status() == 200 }
    kill()
    start([])
    expect report_of(id, admin).delivered == 90
  })
}

test "a short notice doesn't keep a long clip off a screen that's nearly empty" with scenarios {
  with_server(() => {
    (admin, store) = (log_in("admin"), add_store("UTC"))
    (_, screen) = add_screen(store, 60)
    advertiser = add_advertiser(admin, "cola")
    id = Booking { advertiser, seconds: 60, share: "10", from: "10:00" }.book(admin)
    _ = created(admin.post("/stores/{store}/notices", notice_body("Closing early")))
    confirm_files(screen, ["a"])

    wait_until("10:00:00")
    _ = run_screen(screen, 40)
    expect report_of(id, admin).totals() == (240, 240, 0)
  })
}

type Length = Int where 40 <= it <= 120
type Spare = Int where 0 <= it <= 30
type Half = Int where 1 <= it <= 50
type Few = Int where 1 <= it <= 3

// The share is one that a play in every second loop would meet. Each notice is short enough for the
// notices' quarter of the loop. Chance decides who gives way, so the campaign may lag a little.
test "whatever their lengths, a campaign keeps up with its share and notices get their turns" (
  length: Length,
  spare: Spare,
  percent_of_loops: Half,
  notices: Few,
) with scenarios {
  set_time_limit(120s)
  with_server(() => {
    (admin, store) = (log_in("admin"), add_store("UTC"))
    seconds = length - spare
    (_, screen) = add_screen(store, length)
    share = max(percent_of_loops * seconds / length, 1)
    advertiser = add_advertiser(admin, "cola")
    id = Booking { advertiser, seconds, share: "{share}", from: "10:00" }.book(admin)
    for _ in 0..notices {
      _ = created(admin.post("/stores/{store}/notices", notice_body("Hello")))
    }

    confirm_files(screen, ["a"])

    wait_until("10:00:00")
    expect run_screen(screen, 24) >= 6
    expect report_of(id, admin).shortfall <= 3 * seconds
  })
}
