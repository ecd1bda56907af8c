import server/scenarios { day, wait }
import ./scenes {
  add_advertiser, add_screen, add_store, Booking, confirm_files, hash, log_in, notice_body,
  with_key, with_server,
}

test "a screen fetches its own store's files for the week ahead, soonest first" with scenarios {
  with_server(() => {
    (admin, store, elsewhere) = (log_in("admin"), add_store("UTC"), add_store("UTC"))
    (_, screen) = add_screen(store, 60)
    advertiser = add_advertiser(admin, "cola")
    _ = Booking { advertiser, clip: "a", first_day: "2027-03-05" }.book(admin)
    _ = Booking { advertiser, clip: "a", first_day: "2027-03-06" }.book(admin)
    _ = Booking { advertiser, clip: "b", first_day: "2027-03-09" }.book(admin)
    _ = Booking { advertiser, clip: "c", store: elsewhere }.book(admin)
    _ = admin.post("/stores/{store}/notices", notice_body("Hello", "d"))
    _ = admin.post("/stores/{elsewhere}/notices", notice_body("Hello", "e"))

    files = screen.get("/screen/files")
    expect files.int_at("fetch.size") == 2
    expect files.text_at("fetch.0.sha256") == hash("d")
    expect files.text_at("fetch.1.url") == "https://media.example/a.mp4"
    expect files.text_at("fetch.1.needed_on") == "2027-03-05"

    confirm_files(screen, ["a", "d"])
    expect screen.get("/screen/files").int_at("fetch.size") == 0
    wait(day)
    expect screen.get("/screen/files").text_at("fetch.0.sha256") == hash("b")
  })
}

test "a stopped campaign's file is unneeded, and a lost file is fetched again" with scenarios {
  with_server(() => {
    (admin, store) = (log_in("admin"), add_store("UTC"))
    ((_, screen), (_, other)) = (add_screen(store, 60), add_screen(store, 60))
    id = Booking { advertiser: add_advertiser(admin, "cola") }.book(admin)
    confirm_files(screen, ["a"])
    expect other.get("/screen/files").int_at("fetch.size") == 1

    confirm_files(screen, [])
    expect screen.get("/screen/files").int_at("fetch.size") == 1

    confirm_files(screen, ["a"])
    expect screen.get("/screen/files").int_at("unneeded.size") == 0
    _ = admin.post("/campaigns/{id}/stop", "")
    expect screen.get("/screen/files").text_at("unneeded.0") == hash("a")
  })
}

test "a player that takes over a screen with a new key starts with no files" with scenarios {
  with_server(() => {
    (admin, store) = (log_in("admin"), add_store("UTC"))
    ((id, broken), (_, other)) = (add_screen(store, 60), add_screen(store, 60))
    _ = Booking { advertiser: add_advertiser(admin, "cola") }.book(admin)
    for screen in [broken, other] { confirm_files(screen, ["a"]) }

    spare = with_key(admin.post("/screens/{id}/key", ""))
    expect not spare.get("/screen/loop").contains(hash("a"))
    expect spare.get("/screen/files").text_at("fetch.0.sha256") == hash("a")
    expect other.get("/screen/loop").contains(hash("a"))

    confirm_files(spare, ["a"])
    expect spare.get("/screen/loop").contains(hash("a"))
  })
}
