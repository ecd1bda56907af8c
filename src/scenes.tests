// Helpers for the tests that run the real server on a simulated network, disk and clock. Each scene
// starts on Monday 2027-03-01, just after 09:00 UTC.
import server/scenarios { Reply, TestClient, anonymous, as_user }
import ./main

pub fn with_server(scene: fn()) {
  scenarios.run(main.main, settings: ["ADMIN_NAME=admin", "ADMIN_PASSWORD=admin password"], scene)
}

pub fn log_in(name: Str) -> TestClient {
  as_user(name)
    .with_login(anonymous().post("/login", "name={name}&password={name}+password", :form))
}

// Returns the id of what a request has created.
pub fn created(reply: Reply) -> Text {
  expect reply.status() == 201
  reply.text_at("id")
}
