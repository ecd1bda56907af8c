import server/scenarios { anonymous }
import ./scenes { log_in, with_server }

test "an admin adds a store, in a time zone that exists" with scenarios {
  with_server(() => {
    admin = log_in("admin")
    soho = `{"name":"Soho","time_zone":"Europe/London"}`
    expect admin.post("/stores", soho).text_at("time_zone") == "Europe/London"
    expect admin.post("/stores", soho.replace("London", "Soho")).status() == 400
    expect anonymous().post("/stores", soho).status() == 401
  })
}
