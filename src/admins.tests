// Replacing an admin, by restarting the server with a new name and removing the old one.
import json
import tasks
import server/members
import server/saved_state
import server/scenarios { anonymous, Reply, start, TestClient }
import ./main
import ./scenes { add_screen, add_store, log_in, marketer, with_server }
import ./state { database }

// Restarts the server with this admin in its settings.
fn start_as(name: Str) {
  start(["ADMIN_NAME={name}", "ADMIN_PASSWORD={name} password"])
}

fn try_log_in(name: Str) -> Reply {
  anonymous().post("/login", "name={name}&password={name}+password", :form)
}

fn id_of(name: Str) -> Text { try_log_in(name).text_at("id") }

// Returns the names that an admin is shown, in order, with a star after each admin's. It takes them
// one at a time, to try the paging.
fn listed(admin: TestClient) -> List<Text> {
  var names = List<Text>(), from = ""
  loop {
    page = json.parse(admin.get("/people?limit=1&from={from}").body)
    for person in page.at("items").items() {
      star = if person.at("is_admin").opt_bool() == true { "*" } else { "" }
      names.push("{person.at("name").text()}{star}")
    }

    from = page.at("next").opt_text() else return names.sorted()
  }
}

// The server has started with "admin", and this replaces them with "second".
fn replace_admin() {
  store = add_store("UTC")
  (first, mia, (_, screen)) = (log_in("admin"), marketer("mia"), add_screen(store, 60))
  start_as("second")
  second = log_in("second")
  (first_id, second_id) = (id_of("admin"), id_of("second"))
  expect listed(second) == ["admin*", "mia"] and listed(first) == ["mia"]
  expect [first, second].all(admin => admin.delete("/people/{second_id}").status() == 404)
  expect mia.delete("/people/{first_id}").status() == 403
  expect second.put("/people/{first_id}/rights", `{}`).status() == 404

  expect second.delete("/people/{first_id}").status() == 204
  expect first.get("/stores").status() == 401 and try_log_in("admin").status() == 401

  start_as("admin")
  expect first.get("/stores").status() == 401 and try_log_in("admin").status() == 401
  expect listed(log_in("second")) == ["mia"]
  expect log_in("mia").get("/stores").text_at("items.0.id") == store
  expect screen.get("/screen/loop").status() == 200
}

test "a new admin removes the old one for good, and what they set up stays" with scenarios {
  with_server(replace_admin)
}

test "a restart with only a new password leaves the old one in force" with scenarios {
  with_server(() => {
    start(["ADMIN_NAME=admin", "ADMIN_PASSWORD=another password"])
    refusal = anonymous().post("/login", `{"name":"admin","password":"another password"}`)
    expect refusal.status() == 401 and refusal.text_at("error") == "bad_password"
    expect try_log_in("admin").status() == 200
  })
}

// Adds the admin in OLD_ADMIN as releases did before admins could be removed, and then serves.
fn main_with_old_admin() -> u8 {
  with saved_state.Store = (database.open() catch _ { return 1 }) {
    members.add_admin_from_env("OLD_ADMIN", "ADMIN_PASSWORD", database, 1) catch _ { return 1 }
  }

  main.main()
}

fn with_old_admin(name: Str, scene: fn()) {
  scenarios.run(
    main_with_old_admin,
    settings: ["OLD_ADMIN={name}", "ADMIN_PASSWORD={name} password"],
    scene,
  )
}

test "an admin that an older release added is replaced in the same way" with scenarios {
  with_old_admin("admin", replace_admin)
}

test "a new admin removes all of those that an older release added" with scenarios {
  with_old_admin("one", () => {
    start(["OLD_ADMIN=two", "ADMIN_PASSWORD=two password"])
    start_as("third")
    expect listed(log_in("third")) == ["one*", "two*"]
    for name in ["one", "two"] {
      expect log_in("third").delete("/people/{id_of(name)}").status() == 204
      expect try_log_in(name).status() == 401
    }
  })
}

type Who = Int where 0 <= it <= 3
type Step = start_as(Who) | remove(by: Who, whom: Who)
type Steps = List<Step> where it.size <= 8

const admin_names: List<Text> = ["admin", "second", "third", "fourth"]

data Admin { who: Who, id: Text, client: TestClient, is_removed: Bool = false }

fn signed_in(who: Who) -> Admin {
  Admin { who, id: id_of(admin_names[who]), client: log_in(admin_names[who]) }
}

test "exactly the later admins see and remove an admin, who can then do nothing" (steps: Steps)
    with scenarios {
  with_server(() => {
    var admins: List<Admin> = [signed_in(0)]  // in the order that they were added
    for step in steps {
      match step {
        :start_as(who) => {
          start_as(admin_names[who])
          if not admins.any(admin => admin.who == who) { admins.push(signed_in(who)) }
        }
        :remove(by, whom) => {
          (caller, target) = (by % admins.size, whom % admins.size)
          is_there = target < caller and not admins[target].is_removed
          expected = if admins[caller].is_removed { 401 } else if is_there { 204 } else { 404 }
          expect admins[caller].client.delete("/people/{admins[target].id}").status() == expected
          if expected == 204 { admins[target].is_removed = true }
        }
      }
    }

    for at, admin in admins {
      if admin.is_removed {
        expect admin.client.get("/stores").status() == 401
        expect try_log_in(admin_names[admin.who]).status() == 401
      } else {
        earlier = admins[..at].filter(other => not other.is_removed)
        expect listed(admin.client) == earlier.map(other => "{admin_names[other.who]}*").sorted()
      }
    }
  })
}

test "an admin who is being removed can remove another only before that takes effect"
    with scenarios {
  with_server(() => {
    for name in admin_names[1..3] { start_as(name) }
    admins = [signed_in(0), signed_in(1), signed_in(2)]

    // Each of the later two removes the one before, while the first tries to remove the last.
    statuses = simulate(only: [], () => tasks.map_index(3, at => {
      admins[at].client.delete("/people/{admins[(at + 2) % 3].id}").status()
    }))

    expect statuses[0] != 204 and statuses[2] == 204
    left: List<Text> = if statuses[1] == 204 { [] } else { ["admin*"] }
    expect listed(admins[2].client) == left and admins[1].client.get("/stores").status() == 401
  })
}
