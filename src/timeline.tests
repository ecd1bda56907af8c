fn ad(name: Str, category: Str, seconds: Seconds) -> Item {
  Item { source: :campaign(name), seconds, brand: Brand { id: name, categories: [category] } }
}

// Shows a loop as "coke15 5 pepsi15", where a bare number is filler.
fn shown(stage: Stage, order: [Size], pause: Gap = 0) -> Text {
  cues = stage.fit(order, pause) else return "doesn't fit"
  stage.slots(cues).map(slot => "{slot.brand()?.id else ""}{slot.seconds}").join(" ")
}

fn drinks_and_shoes(length: Seconds, take follows: List<Brand> = []) -> Stage {
  Stage([ad("coke", "cola", 15), ad("pepsi", "cola", 15), ad("nike", "shoes", 15)], length, follows)
}

test "filler takes up the rest of the loop" {
  expect shown(drinks_and_shoes(60), []) == "60"
  expect shown(drinks_and_shoes(60), [0, 2]) == "coke15 nike15 30"
  expect shown(drinks_and_shoes(60), [0, 2], pause: 15) == "coke15 15 nike15 15"
  expect shown(drinks_and_shoes(29), [0, 2]) == "doesn't fit"
}

test "rivals are parted by another clip or by filler, even where the loop wraps" {
  expect shown(drinks_and_shoes(60), [0, 2, 1, 2]) == "coke15 nike15 pepsi15 nike15"
  expect shown(drinks_and_shoes(34), [0, 1]) == "coke15 2 pepsi15 2"
  expect shown(drinks_and_shoes(33), [0, 1]) == "doesn't fit"
  expect shown(drinks_and_shoes(45), [0, 2, 1]) == "doesn't fit"
  expect shown(drinks_and_shoes(30), [0, 0]) == "coke15 coke15"
}

test "a loop doesn't open with a rival of what it follows" {
  after_pepsi = drinks_and_shoes(32, [Brand { id: "pepsi", categories: ["snacks", "cola"] }])
  expect shown(after_pepsi, [0, 2]) == "2 coke15 nike15"
  expect shown(after_pepsi, [2, 0]) == "nike15 coke15 2"
}

test "a clip keeps its gap inside the loop, around the wrap and from the loop before" {
  spaced = Item { ..ad("coke", "cola", 10), min_gap: 20 }
  expect shown(Stage([spaced], 60, []), [0, 0]) == "coke10 20 coke10 20"
  expect shown(Stage([spaced], 59, []), [0, 0]) == "doesn't fit"
  expect shown(Stage([spaced], 29, []), [0]) == "doesn't fit"
  expect shown(Stage([Item { ..spaced, wait: 7 }], 60, []), [0, 0]) == "7 coke10 20 coke10 13"
}

test "a clip is over by the time that its hours end" {
  closing = Stage([Item { ..ad("coke", "cola", 10), lasts: 25 }], 60, [])
  expect shown(closing, [0, 0]) == "coke10 coke10 40"
  expect shown(closing, [0, 0, 0]) == "doesn't fit"
}

test "the next loop's stage keeps the gaps and the break that this loop's plays leave owing" {
  coke = Item { ..ad("coke", "cola", 10), min_gap: 20 }
  var stage = Stage([coke, Item { ..ad("pepsi", "cola", 15), wait: 45 }], 60, [])
  stage.move_on(stage.fit([1]) else panic("it fits"))
  expect shown(stage, [0]) == "2 coke10 48" and shown(stage, [1]) == "pepsi15 45"

  stage.move_on(stage.fit([1, 1, 0], pause: 3) else panic("they fit"))
  expect shown(stage, [0]) == "6 coke10 44"

  stage.move_on(stage.fit([1]) else panic("it fits"))
  expect shown(stage, [0]) == "coke10 50"
}
