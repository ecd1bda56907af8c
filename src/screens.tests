import server/scenarios
import ./scenes { add_screen, add_store, log_in, manager, with_key, with_server }

test "a screen's key works on its own routes, and a person's token doesn't" with scenarios {
  with_server(() => {
    store = add_store("UTC")
    (id, screen) = add_screen(store, 60)
    expect screen.get("/screen").text_at("id") == id
    expect screen.get("/stores").status() == 401
    expect log_in("admin").get("/screen").status() == 401

    expect manager("max", store).get("/stores/{store}/screens").text_at("items.0.id") == id
    expect manager("meg", add_store("UTC")).get("/stores/{store}/screens").status() == 403
  })
}

test "a key stops working when it's replaced, or its screen is retired" with scenarios {
  with_server(() => {
    admin = log_in("admin")
    (id, first) = add_screen(add_store("UTC"), 60)
    second = with_key(admin.post("/screens/{id}/key", ""))
    expect first.get("/screen").status() == 401 and second.get("/screen").status() == 200

    expect admin.post("/screens/{id}/retire", "").status() == 200
    expect second.get("/screen").status() == 401
    expect admin.post("/screens/{id}/key", "").status() == 409
    expect admin.post("/screens/{id}/retire", "").status() == 409
  })
}

test "a screen shows whether it's always on, which it isn't unless that was asked for"
    with scenarios {
  with_server(() => {
    (admin, store, always_on) = (log_in("admin"), add_store("UTC"), each(false, true))
    (id, screen) = add_screen(store, 60, always_on)
    expect screen.get("/screen").json_at("always_on") == "{always_on}"
    expect not screen.get("/screen/loop").contains("always_on")
    expect admin.get("/stores/{store}/screens").json_at("items.0.always_on") == "{always_on}"
    expect admin.post("/screens/{id}/key", "").json_at("always_on") == "{always_on}"
    expect admin.post("/screens/{id}/retire", "").json_at("always_on") == "{always_on}"
  })
}
