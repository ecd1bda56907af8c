import server/scenarios { anonymous }
import ./scenes { add_store, created, log_in, manager, marketer, with_server }

test "a manager sees their own stores, and a marketer sees them all" with scenarios {
  with_server(() => {
    (soho, _) = (add_store("Europe/London"), add_store("Europe/Paris"))
    seen = manager("max", soho).get("/stores")
    expect seen.int_at("items.size") == 1 and seen.text_at("items.0.id") == soho
    expect marketer("mia").get("/stores").int_at("items.size") == 2
  })
}

test "rights end as soon as an admin takes them away" with scenarios {
  with_server(() => {
    _ = add_store("UTC")
    (admin, mia) = (log_in("admin"), marketer("mia"))
    id = admin.get("/people").text_at("items.0.id")
    expect mia.put("/people/{id}/rights", `{"is_marketer":true}`).status() == 403

    expect admin.put("/people/{id}/rights", `{"manages":["nowhere"]}`).status() == 400
    expect admin.put("/people/{id}/rights", `{}`).status() == 204
    expect mia.get("/stores").int_at("items.size") == 0

    expect admin.delete("/people/{id}").status() == 204
    expect mia.get("/stores").status() == 401
  })
}

test "a person replaces the password that the admin gave them" with scenarios {
  with_server(() => {
    change = `{"old_password":"mia password","new_password":"only mia knows"}`
    expect marketer("mia").post("/password", change).status() == 200
    expect anonymous().post("/login", `{"name":"mia","password":"mia password"}`).status() == 401
    expect anonymous().post("/login", `{"name":"mia","password":"only mia knows"}`).status() == 200
  })
}

test "signing out ends that token, and no other" with scenarios {
  with_server(() => {
    (first, second) = (log_in("admin"), log_in("admin"))
    expect first.post("/logout", "").status() == 204
    expect first.get("/stores").status() == 401 and second.get("/stores").status() == 200
  })
}
