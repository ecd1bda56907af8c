// Helpers for the tests that run the real server on a simulated network, disk and clock. Each scene
// starts on Monday 2027-03-01, just after 09:00 UTC.
import server/scenarios { Reply, TestClient, anonymous, as_user }
import ./main

pub fn with_server(scene: fn()) {
  scenarios.run(main.main, settings: ["ADMIN_NAME=admin", "ADMIN_PASSWORD=admin password"], scene)
}

// Lets a test write JSON with single quotes, in a string that has interpolations.
pub fn object(members: Str) -> Text { "\{{members}}".replace("'", `"`) }

pub fn log_in(name: Str) -> TestClient {
  as_user(name)
    .with_login(anonymous().post("/login", "name={name}&password={name}+password", :form))
}

// Returns the id of what a request has created.
pub fn created(reply: Reply) -> Text {
  expect reply.status() == 201
  reply.text_at("id")
}

pub fn add_store(time_zone: Str) -> Text {
  created(log_in("admin").post("/stores", object("'name':'A shop','time_zone':'{time_zone}'")))
}

fn add_person(name: Str, rights: Str) -> TestClient {
  person = object("'name':'{name}','password':'{name} password','rights':{object(rights)}")
  _ = created(log_in("admin").post("/people", person))
  log_in(name)
}

pub fn marketer(name: Str) -> TestClient { add_person(name, "'is_marketer':true") }

pub fn manager(name: Str, store: Str) -> TestClient { add_person(name, "'manages':['{store}']") }

// Returns a client that signs in with the key in this reply.
pub fn with_key(reply: Reply) -> TestClient {
  as_user("screen").with_header("authorization", "Bearer {reply.text_at("key")}")
}

// Returns the new screen's id, and a client that acts as it.
pub fn add_screen(store: Str, loop_seconds: Int) -> (Text, TestClient) {
  screen = object("'name':'Window','loop_seconds':{loop_seconds}")
  reply = log_in("admin").post("/stores/{store}/screens", screen)
  (created(reply), with_key(reply))
}

pub fn add_advertiser(by: TestClient, category: Str) -> Text {
  created(by.post("/advertisers", object("'name':'A brand','categories':['{category}']")))
}
