import server/scenarios
import ./scenes { add_store, created, manager, marketer, notice_body, with_server }

test "only a store's own managers change its notices" with scenarios {
  with_server(() => {
    (soho, paris) = (add_store("Europe/London"), add_store("Europe/Paris"))
    (max, meg, mia) = (manager("max", soho), manager("meg", paris), marketer("mia"))
    id = created(max.post("/stores/{soho}/notices", notice_body("Closing early")))
    expect mia.get("/stores/{soho}/notices").text_at("items.0.notice.text") == "Closing early"
    expect meg.get("/stores/{soho}/notices").status() == 403

    for other in [meg, mia] {
      expect other.post("/stores/{soho}/notices", notice_body("Free cake")).status() == 403
      expect other.delete("/stores/{soho}/notices/{id}").status() == 403
    }

    expect meg.delete("/stores/{paris}/notices/{id}").status() == 404
    expect max.delete("/stores/{soho}/notices/{id}").status() == 204
    expect max.get("/stores/{soho}/notices").int_at("items.size") == 0
  })
}

test "a store has room for 200 notices" with scenarios {
  with_server(() => {
    store = add_store("UTC")
    max = manager("max", store)
    for _ in 0..200 {
      _ = created(max.post("/stores/{store}/notices", notice_body("Hello")))
    }

    expect max.post("/stores/{store}/notices", notice_body("Hello")).status() == 409
  })
}
