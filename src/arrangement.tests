import ./timeline { Brand, Item }

fn ad(name: Str, category: Str, seconds: timeline.Seconds, min_gap: Gap = 0) -> Item {
  brand = Brand { id: name, categories: [category] }
  Item { source: :campaign(name), seconds, brand, min_gap }
}

// Adds these plays in turn, and shows the loop as "a 5 b", where a number is filler.
fn arranged(stage: Stage, plays: [Size], packing: Packing = :spread) -> Text {
  var cues = List<Cue>()
  for item in plays {
    cues = with_play(stage, cues, item, packing) else return "no room"
  }

  stage.slots(spread_out(stage, cues)).map(slot => slot.brand()?.id else "{slot.seconds}").join(" ")
}

test "clips take turns, with the filler shared out between them" {
  stage = Stage([ad("a", "cola", 10), ad("b", "shoes", 10)], 60, [])
  expect arranged(stage, [0, 0, 1, 1]) == "a 5 b 5 a 5 b 5"
  expect arranged(stage, [0, 1, 0, 1, 0, 1]) == "a b a b a b"
  expect arranged(stage, [0, 1, 0, 1, 0, 1, 0]) == "no room"
}

test "other clips part rivals, so a loop can be full" {
  stage = Stage([ad("a", "cola", 15), ad("b", "cola", 15), ad("c", "shoes", 15)], 60, [])
  expect arranged(stage, [0, 1, 2, 2], each(Packing.all)) == "a c b c"
}

test "a tight loop groups each rival's plays, to save on breaks" {
  stage = Stage([ad("a", "cola", 10), ad("b", "cola", 10)], 64, [])
  expect arranged(stage, [0, 1, 0, 1, 0, 1], :spread) == "no room"

  // The a's meet at the wrap.
  expect arranged(stage, [0, 1, 0, 1, 0, 1], :tight) == "a 2 b b b 2 a a"
}

test "other clips fill a clip's gaps" {
  stage = Stage([ad("a", "cola", 10, min_gap: 20), ad("b", "shoes", 10)], 90, [])
  expect arranged(stage, [0, 1, 1, 0, 1, 1, 0, 1, 1], :tight) == "a b b a b b a b b"
}

test "a full loop opens with a clip that may follow the loop before" {
  pepsi = Brand { id: "pepsi", categories: ["cola"] }
  expect arranged(Stage([ad("a", "cola", 30), ad("b", "shoes", 30)], 60, [pepsi]), [0, 1]) == "b a"
}
