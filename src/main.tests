// Tests of the whole server, which find each route by themselves.
import server/access_test { Customer }
import server/request_search
import server/scenarios
import ./scenes { log_in, with_server }

fn set_up_chain(_name: Str) -> Customer {
  admin = log_in("admin")
  _ = admin.post("/stores", `{"name":"Soho","time_zone":"Europe/London"}`)
  Customer { people: [admin] }
}

// This sends thousands of generated requests, and fails if one breaks a rule in state.stet, causes
// a panic or gets a 500.
test "no sequence of requests breaks a rule" (seed: request_search.Seed) with scenarios {
  request_search.run(with_server, seed, set_up_chain)
}
