// Tests of the whole server, which find each route by themselves.
import server/access_test { Customer }
import server/request_search
import server/scenarios
import ./scenes {
  add_advertiser, add_screen, add_store, Booking, confirm_files, date_hours, hours_body, log_in,
  manager, marketer, notice_body, play, put_last_day, report_plays, windows, with_server,
}

fn split_hours() -> Text {
  spans = "08:00-13:00 14:00-21:00"
  hours_body([windows(spans); 7], ["2027-03-03", "2027-03-04"].map(day => date_hours(day, spans)))
}

fn set_up_chain(name: Str) -> Customer {
  store = add_store("Europe/London")
  (mia, max) = (marketer("{name}-marketer"), manager("{name}-manager", store))
  (_, screen) = add_screen(store, 60)
  campaign = Booking { advertiser: add_advertiser(mia, "cola") }.book(mia)
  _ = put_last_day(mia, campaign, "2027-04-07")
  _ = max.post("/stores/{store}/notices", notice_body("Hello from {name}"))
  _ = max.put("/stores/{store}/hours", split_hours())
  confirm_files(screen, ["a"])
  _ = report_plays(screen, [play(campaign, "09:00:30", 15)])
  Customer { people: [log_in("admin"), mia, max, screen] }
}

// This sends thousands of generated requests, and fails if one breaks a rule in state.stet, causes
// a panic or gets a 500.
test "no sequence of requests breaks a rule" (seed: request_search.Seed) with scenarios {
  set_time_limit(120s)
  request_search.run(with_server, seed, set_up_chain, except: ["POST /password"])
}

// Here a "customer" is one store, with its manager and its screen.
fn set_up_store(name: Str) -> Customer {
  (admin, store) = (log_in("admin"), add_store("Europe/London"))
  (mia, max) = (marketer("{name}-marketer"), manager("{name}-manager", store))
  (screen_id, screen) = add_screen(store, 60)

  // Rivalries are the whole chain's, so a shared category would rightly change both stores' loops.
  campaign = Booking { advertiser: add_advertiser(mia, name), store }.book(mia)
  _ = put_last_day(mia, campaign, "2027-04-07")
  notice = notice_body("Hello from {name}", "b", [("08:00", "20:00")])
  _ = max.post("/stores/{store}/notices", notice.replace("b.mp4", "{name}.mp4"))
  _ = max.put("/stores/{store}/hours", split_hours())
  confirm_files(screen, ["a"])
  _ = screen.get("/screen/loop?after=none")
  _ = max.get("/screens/{screen_id}/loop?after=none")
  _ = report_plays(screen, [play(campaign, "09:00:30", 15)])
  Customer {
    people: [max, screen],
    staff: [admin, mia],
    staff_only: [
      "/people/*",
      "/advertisers/*",
      "/campaigns/*",
      "POST /stores",
      "POST /stores/:id/screens",
      "POST /screens/*",
    ],
    refused: [
      (screen, "/* except /screen/* /login /healthz"),
      (max, "/screen/*"),
      (mia, "POST PUT DELETE /people/* /stores/* /screens/* /screen/*"),
    ],
  }
}

// This fails if one store's manager or screen can see or change what's another's.
test "each route keeps stores apart, and refuses the wrong kind of caller" with scenarios {
  set_time_limit(5m)
  access_test.run(with_server, set_up_store, [:untested("POST /password")])
}
