import tasks
import server/scenarios { kill, start }
import ./scenes {
  add_screen, add_store, date_hours, hours_body, log_in, manager, marketer, object, set_hours,
  usual_hours, wait_until, windows, with_server,
}

test "a store is always open until its hours are set, and new hours replace the old"
    with scenarios {
  with_server(() => {
    store = add_store("UTC")
    max = manager("max", store)
    expect max.get("/stores/{store}/hours").body == hours_body([windows("00:00-24:00"); 7])

    wait_until("10:00:00")
    dates = [date_hours("2027-12-25", ""), date_hours("2020-01-01", "10:00-12:00 13:00-16:00")]
    reply = max.put("/stores/{store}/hours", usual_hours(dates))
    expect reply.text_at("since").starts_with("2027-03-01T10:00:00")
    since = `,"since":"` + reply.text_at("since") + `"}`
    expect reply.body == usual_hours(dates.reversed()).trim_suffix("}") + since

    kill()
    start([])
    expect max.get("/stores/{store}/hours").body == reply.body

    reply_without = max.put("/stores/{store}/hours", usual_hours().replace(`,"dates":[]`, ""))
    expect reply_without.int_at("dates.size") == 0
    expect max.get("/stores/{store}/hours").body == reply_without.body
  })
}

test "only a store's own managers and admins set its hours, and marketers may read them"
    with scenarios {
  with_server(() => {
    store = add_store("UTC")
    (admin, mia, meg) = (log_in("admin"), marketer("mia"), manager("meg", add_store("UTC")))
    (_, screen) = add_screen(store, 60)
    for (caller, id, reading, setting) in [
      (mia, store, 200, 403),
      (meg, store, 403, 403),
      (screen, store, 401, 401),
      (admin, "nowhere", 404, 404),
    ] {
      expect caller.get("/stores/{id}/hours").status() == reading
      expect caller.put("/stores/{id}/hours", usual_hours()).status() == setting
    }

    expect not admin.get("/stores/{store}/hours").contains("since")
    expect admin.put("/stores/{store}/hours", usual_hours()).status() == 200
  })
}

fn many_dates(count: Size, hours: Str) -> List<Text> {
  List.filled_by(count, at => date_hours("{Date.from_day_number(21_000 + at)}", hours))
}

fn many_windows(count: Size) -> Text {
  List.filled_by(count, at => "10:{(2 * at).zero_pad(2)}-10:{(2 * at + 1).zero_pad(2)}").join(" ")
}

test "hours that aren't well formed are refused, and change nothing" with scenarios {
  with_server(() => {
    (admin, store) = (log_in("admin"), add_store("UTC"))
    set_hours(store, usual_hours([date_hours("2027-03-03", "")]))
    before = admin.get("/stores/{store}/hours").body
    for body in [
      usual_hours().replace(`,"sun":[]`, ""),
      usual_hours().replace(`"sun":[]`, `"sun":null`),
      usual_hours().replace(`"sun":[]`, `"sun":[],"hol":[]`),
      usual_hours().replace(`"dates":[]`, `"dates":null`),
      object("'dates':[]"),
      hours_body([windows("09:00-13:00 12:00-17:00"); 7]),
      hours_body([windows("22:00-02:00"); 7]),
      hours_body([windows(many_windows(25)); 7]),
      usual_hours([date_hours("2027-03-04", "09:00-13:00 12:00-17:00")]),
      usual_hours([date_hours("2027-02-30", "")]),
      usual_hours([object("'day':'2027-03-04'")]),
      usual_hours(["2027-03-04", "2027-03-05", "2027-03-04"].map(day => date_hours(day, ""))),
      usual_hours(many_dates(367, "")),
    ] {
      expect admin.put("/stores/{store}/hours", body).status() == 400
      expect admin.get("/stores/{store}/hours").body == before
    }
  })
}

test "a store's hours can have 366 dates of 24 windows each" with scenarios {
  with_server(() => {
    store = add_store("UTC")
    set_hours(store, usual_hours(many_dates(366, many_windows(24))))
    expect log_in("admin").get("/stores/{store}/hours").int_at("dates.365.hours.size") == 24
  })
}

test "when three managers set the hours at once, each is accepted and one's stand" with scenarios {
  with_server(() => {
    store = add_store("UTC")
    managers = ["max", "meg", "mo"].map(name => manager(name, store))
    replies = simulate(only: [], () => tasks.map_index(3, at => {
      managers[at].put("/stores/{store}/hours", usual_hours(many_dates(at, "")))
    }))

    expect replies.all(reply => reply.status() == 200)
    saved = managers[0].get("/stores/{store}/hours").body
    expect replies.count(reply => reply.body == saved) == 1
  })
}
