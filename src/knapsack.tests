import ./timeline { Brand, Item, Seconds }

fn clip(name: Str, category: Str, seconds: Seconds) -> Item {
  Item { source: :campaign(name), seconds, brand: Brand { id: name, categories: [category] } }
}

// Each item is offered this many times, at its worth. Returns how many plays each has.
fn chosen(stage: Stage, worths: [Int], times: Int, start: [Size] = []) -> List<Int> {
  var offers = List<Offer>()
  for item, worth in worths {
    offers.grow_by(times, Offer { item, worth_per_second: F64(worth) })
  }

  cues = best_loop(stage, stage.fit(start) else panic("the start fits"), offers)
  List.filled_by(stage.items.size, item => cues.count(cue => cue.item == item))
}

test "a full loop beats one that starts with the best play and wastes the rest" {
  stage = Stage([clip("a", "cola", 35), clip("b", "shoes", 30)], 60, [])
  expect chosen(stage, [3, 2], 2) == [0, 2]
  expect chosen(stage, [4, 2], 2) == [1, 0]
}

test "rivals' breaks take room, and so do the plays that it starts with" {
  stage = Stage([clip("a", "cola", 30), clip("b", "cola", 30), clip("c", "shoes", 10)], 60, [])
  expect chosen(stage, [3, 2, 0], 1) == [1, 0, 0]
  expect chosen(stage, [3, 2, 0], 2) == [2, 0, 0]
  expect chosen(stage, [3, 2, 0], 2, start: [2]) == [1, 0, 1]
}

test "a long loop is filled, although that takes more than the limit on tries" {
  expect chosen(Stage([clip("a", "cola", 1)], 200, []), [1], 300) == [200]
}

type Clip = Int where 1 <= it <= 60
type Worth = Int where 0 <= it <= 9

test "of a few clips, it finds a choice that no other beats" (clips: [(Clip, Worth); 3]) {
  stage = Stage(List.filled_by(3, at => clip("{at}", "{at}", clips[at].0)), 60, [])
  plays = chosen(stage, clips.map(((_, worth)) => worth), 2)
  found = List.filled_by(3, at => plays[at] * clips[at].0 * clips[at].1).sum()
  for number in 0..27 {
    other = [number % 3, number / 3 % 3, number / 9]
    seconds = List.filled_by(3, at => other[at] * clips[at].0)
    if seconds.sum() <= 60 {
      expect List.filled_by(3, at => seconds[at] * clips[at].1).sum() <= found
    }
  }
}
