// Replacing an admin, by restarting the server with a new name and removing the old one.
import json
import server/members
import server/saved_state
import server/scenarios { anonymous, Reply, start, TestClient }
import ./main
import ./scenes { add_screen, add_store, log_in, marketer, with_server }
import ./state { database }

// Restarts the server with this admin in its settings.
fn start_as(name: Str) {
  start(["ADMIN_NAME={name}", "ADMIN_PASSWORD={name} password"])
}

fn try_log_in(name: Str) -> Reply {
  anonymous().post("/login", "name={name}&password={name}+password", :form)
}

fn id_of(name: Str) -> Text { try_log_in(name).text_at("id") }

// Returns the names that an admin is shown, in order, with a star after each admin's. It takes them
// one at a time, to try the paging.
fn listed(admin: TestClient) -> List<Text> {
  var names = List<Text>(), from = ""
  loop {
    page = json.parse(admin.get("/people?limit=1&from={from}").body)
    for person in page.at("items").items() {
      star = if person.at("is_admin").opt_bool() == true { "*" } else { "" }
      names.push("{person.at("name").text()}{star}")
    }

    from = page.at("next").opt_text() else return names.sorted()
  }
}

// The server has started with "admin", and this replaces them with "second".
fn replace_admin() {
  store = add_store("UTC")
  (first, mia, (_, screen)) = (log_in("admin"), marketer("mia"), add_screen(store, 60))
  start_as("second")
  second = log_in("second")
  (first_id, second_id) = (id_of("admin"), id_of("second"))
  expect listed(second) == ["admin*", "mia"] and listed(first) == ["mia"]
  expect [first, second].all(admin => admin.delete("/people/{second_id}").status() == 404)
  expect mia.delete("/people/{first_id}").status() == 403
  expect second.put("/people/{first_id}/rights", `{}`).status() == 404

  expect second.delete("/people/{first_id}").status() == 204
  expect first.get("/stores").status() == 401 and try_log_in("admin").status() == 401

  start_as("admin")
  expect first.get("/stores").status() == 401 and try_log_in("admin").status() == 401
  expect listed(log_in("second")) == ["mia"]
  expect log_in("mia").get("/stores").text_at("items.0.id") == store
  expect screen.get("/screen/loop").status() == 200
}

test "a new admin removes the old one for good, and what they set up stays" with scenarios {
  with_server(replace_admin)
}

// Adds the admin in OLD_ADMIN as releases did before admins could be removed, and then serves.
fn main_with_old_admin() -> u8 {
  with saved_state.Store = (database.open() catch _ { return 1 }) {
    members.add_admin_from_env("OLD_ADMIN", "ADMIN_PASSWORD", database, 1) catch _ { return 1 }
  }

  main.main()
}

fn with_old_admin(name: Str, scene: fn()) {
  scenarios.run(
    main_with_old_admin,
    settings: ["OLD_ADMIN={name}", "ADMIN_PASSWORD={name} password"],
    scene,
  )
}

test "an admin that an older release added is replaced in the same way" with scenarios {
  with_old_admin("admin", replace_admin)
}

test "a new admin removes all of those that an older release added" with scenarios {
  with_old_admin("one", () => {
    start(["OLD_ADMIN=two", "ADMIN_PASSWORD=two password"])
    start_as("third")
    expect listed(log_in("third")) == ["one*", "two*"]
    for name in ["one", "two"] {
      expect log_in("third").delete("/people/{id_of(name)}").status() == 204
      expect try_log_in(name).status() == 401
    }
  })
}
