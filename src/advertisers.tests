import server/scenarios
import ./scenes { add_advertiser, add_store, manager, marketer, object, with_server }

test "marketers keep the list of advertisers, and managers can't" with scenarios {
  with_server(() => {
    (mia, max) = (marketer("mia"), manager("max", add_store("UTC")))
    id = add_advertiser(mia, "cola")
    change = object("'name':'Fizz','categories':['cola','snacks']")
    expect mia.put("/advertisers/{id}", change).status() == 200
    expect mia.get("/advertisers").text_at("items.0.categories.1") == "snacks"

    expect max.put("/advertisers/{id}", change).status() == 403
    expect max.post("/advertisers", change).status() == 403
    expect max.get("/advertisers").status() == 403
  })
}

test "a category has one spelling, so that capitals or spaces can't hide a rivalry" with scenarios {
  with_server(() => {
    mia = marketer("mia")
    for category in ["Cola", "cola ", ""] {
      expect mia.post("/advertisers", object("'name':'Fizz','categories':['{category}']")).status()
        == 400
    }
  })
}
