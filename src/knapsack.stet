// Chooses the plays that are worth most together, of those that fit in one loop. It's a search by
// branch and bound that gives up early, so it can miss the best choice.
import ./arrangement
import ./timeline { Cue, is_sound, Stage }

// One play of `Stage.items[item]`. An item's offers have to be given from the best to the worst.
pub data Offer { item: Size, worth_per_second: F64 }

// Once it has tried to place this many plays, the search only finishes the loop that it's on.
const max_tries = 60

data Search { best: List<Cue>, best_worth: F64 = 0.0, tries: Int = 0 }

// The most that these offers could add in `room` seconds, if the last clip could be cut.
fn ceiling(stage: Stage, offers: [Offer], passed_over: [Bool], room: Int) -> F64 {
  var left = room, worth = 0.0
  for offer in offers {
    seconds = stage.items[offer.item].seconds
    if passed_over[offer.item] or seconds > room { continue }
    worth += offer.worth_per_second * F64(min(seconds, left))
    left -= seconds
    if left <= 0 { break }
  }

  worth
}

// Tries the loops that add some of the offers to `cues`, which are worth `worth` so far.
fn Search.extend(
  edit self,
  stage: Stage,
  cues: [Cue],
  worth: F64,
  offers: [Offer],
  take passed_over: List<Bool>,
) {
  proved require is_sound(stage, cues), is_sound(stage, @best)
  claim is_sound(stage, @best)
  decreases offers.size

  if worth > @best_worth { (@best, @best_worth) = (copy cues, worth) }
  room = stage.length - arrangement.busy_seconds(cues)
  for at, offer in offers {
    seconds = stage.items[offer.item].seconds
    if passed_over[offer.item] or seconds > room { continue }
    if worth + ceiling(stage, offers[at..], passed_over, room) <= @best_worth { return }
    @tries += 1
    if arrangement.with_play(stage, cues, offer.item, :tight) is some(more) {
      gain = offer.worth_per_second * F64(seconds)

      // allow(deep-input): each level adds a play, and a loop holds at most 3,600.
      @extend(stage, more, worth + gain, offers[at + 1..], copy passed_over)
      if @tries >= max_tries { return }
    }

    passed_over[offer.item] = true
  }
}

// Returns `cues` with the best choice of offers added. One that's worth nothing is never taken.
pub fn best_loop(stage: Stage, cues: [Cue], offers: [Offer]) -> List<Cue> {
  proved require is_sound(stage, cues)
  claim is_sound(stage, result)

  best_first =
    offers.filter(offer => offer.worth_per_second > 0.0).sorted_by(offer => -offer.worth_per_second)
  var search = Search { best: cues }
  search.extend(stage, cues, 0.0, best_first, stage.items.map(_ => false))
  search.best
}
