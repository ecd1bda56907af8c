// Finds a good order for a loop's plays, by adding them one at a time. It's a greedy search, so it
// can miss an order that would fit. Every order that it keeps has come from `Stage.fit`.
import ./timeline { Cue, Gap, is_sound, Stage }

// `spread` keeps a clip's plays far from each other. `tight` puts first the filler that it can save
// between rivals and in gaps.
pub type Packing = spread | tight

// Trying a position takes a pass over the whole loop, so only this many of the best are tried.
const max_tries = 16

// Filler that isn't needed as a break would look like a flicker if it were shorter than this.
const min_pause = 3

// Returns a score for putting `item` before each cue, and last for putting it at the end. The
// lowest score is the best.
fn scores(stage: Stage, cues: [Cue], item: Size, packing: Packing) -> List<(Int, Int, Int)> {
  if cues.is_empty() { return [(0, 0, 0)] }
  (first, last) = (cues[0], cues[cues.size - 1])
  (seconds, min_gap) = (stage.items[item].seconds, stage.items[item].min_gap)

  // Distances are measured as if the loop had no spare time, since that's shared out afterward.
  span = last.end - first.start + max(stage.break_between(last.item, first.item), first.start)
  own = cues.filter(cue => cue.item == item)
  var passed = 0
  var all = List<(Int, Int, Int)>()
  for at in 0..=cues.size {
    (previous, next) = (if at > 0 { cues[at - 1] } else { last }, cues.get(at) else first)
    from = if at > 0 { previous.end } else { last.end - span }
    until = if at < cues.size { next.start } else { first.start + span }
    if at > 0 and previous.item == item { passed += 1 }

    var since_own = Int(stage.length), until_own = Int(stage.length)
    if own.size > 0 {
      since_own = from - if passed > 0 { own[passed - 1].end } else { own[own.size - 1].end - span }
      until_own = (if passed < own.size { own[passed].start } else { own[0].start + span }) - until
    }

    needed = max(stage.break_between(previous.item, item), min_gap - since_own)
      + seconds
      + max(stage.break_between(item, next.item), min_gap - until_own)
    growth = max(needed - (until - from), 0)
    closeness = -min(since_own, until_own)
    parts_a_repeat = previous.item == next.item
    tie = (if parts_a_repeat { 0 } else { cues.size + 1 }) - at
    all.push(match packing {
      :spread => (closeness, growth, tie)
      :tight => (growth, closeness, tie)
    })
  }

  all
}

// Returns the positions at which `item` is within its own times, and pushes no later play out of
// its times. `Stage.fit` has the last word, so this only saves the tries for where they may work.
fn open_positions(stage: Stage, cues: [Cue], item: Size) -> List<Size> {
  new = stage.items[item]
  var positions = List<Size>(), not_before = Int(new.wait), free_at = 0
  for at, latest_end in latest_ends(stage, cues, item) {
    if max(free_at, not_before) + new.seconds <= latest_end { positions.push(at) }
    cue = cues.get(at) else break
    free_at = cue.end + stage.break_between(cue.item, item)
    if cue.item == item { not_before = cue.end + new.min_gap }
  }

  positions
}

// Returns when `item` has to end at each position, if the plays after it are as late as can be.
fn latest_ends(stage: Stage, cues: [Cue], item: Size) -> List<Int> {
  var not_after = stage.items.map(each => min(each.lasts, stage.length))
  var ends: List<Int> = [not_after[item]], start = Int(stage.length)
  for at, cue in reverse cues {
    filler = if cues.get(at + 1) is some(next) {
      stage.break_between(cue.item, next.item)
    } else {
      0
    }

    start = min(start - filler, not_after[cue.item]) - (cue.end - cue.start)
    not_after[cue.item] = start - stage.items[cue.item].min_gap
    ends.push(min(start - stage.break_between(item, cue.item), not_after[item]))
  }

  ends.reversed()
}

// Returns `cues` with one more play of `item`, or none if no room was found for it.
pub fn with_play(stage: Stage, cues: [Cue], item: Size, packing: Packing) -> List<Cue>? {
  claim if result is some(more) { is_sound(stage, more) }

  if busy_seconds(cues) + stage.items[item].seconds > stage.length { return none }
  score = scores(stage, cues, item, packing)
  var untried = open_positions(stage, cues, item)
  for _ in 0..min(max_tries, untried.size) {
    best = untried.find_min_by(at => score[at]) else panic("there's always a position")
    var order = cues.map(cue => cue.item)
    order.insert(untried.remove(best), item)
    if stage.fit(order) is some(more) { return more }
  }

  none
}

pub fn busy_seconds(cues: [Cue]) -> Int { cues.sum(cue => cue.end - cue.start) }

// Shares the spare time out between the plays, so that the filler isn't all at the end.
pub fn spread_out(stage: Stage, take cues: List<Cue>) -> List<Cue> {
  proved require is_sound(stage, cues)
  claim is_sound(stage, result)

  if cues.is_empty() { return cues }
  order = cues.map(cue => cue.item)
  var pause = (stage.length - busy_seconds(cues)) / cues.size
  while pause >= min_pause {
    if stage.fit(order, Gap(pause)) is some(wider) { return wider }
    pause = pause * 3 / 4
  }

  cues
}
