// Lays plays out on a loop's timeline, and fills the rest with filler. This module doesn't choose
// what to play or in which order. It's what keeps any choice within the rules.
part proofs/timeline

pub type Seconds = Int where 1 <= it <= 3_600
pub type Gap = Int where 0 <= it <= 3_600

// A shorter flash of filler wouldn't be seen as a break between two rivals.
pub const rival_break = 2

// An advertiser.
pub data Brand { id: Text, categories: List<Text> }

pub fn are_rivals(a: Brand, b: Brand) -> Bool {
  claim result == (a.id != b.id and any category in a.categories { b.categories.has(category) })

  a.categories.any(category => b.categories.has(category)) and a.id != b.id
}

pub type Source = campaign(id: Text) | notice(id: Text, text: Text)

// Something that could play. `file` is a hash, `min_gap` is the least time between its plays, and
// `wait` and `lasts` are the seconds into the loop at which it may first start and has to be over.
pub data Item {
  source: Source,
  seconds: Seconds,
  file: Text? = none,
  brand: Brand? = none,
  min_gap: Gap = 0,
  wait: Gap = 0,
  lasts: Int = Int.max_value(),
}

pub fn clash(a: Brand?, b: Brand?) -> Bool {
  a is some(one) and b is some(other) and are_rivals(one, other)
}

// What a loop is built from. `follows` has the advertisers who may be on the screen just before it.
// The last two fields save working out the rivalries for each order that's tried.
pub type Stage {
  pub readonly items: List<Item>,
  pub readonly length: Seconds,
  pub readonly follows: List<Brand>,
  clashes: List<List<Bool>>,
  may_open: List<Bool>,
}
  claim @clashes.size == @items.size and @may_open.size == @items.size
  claim every a in 0..@items.size { @clashes[a].size == @items.size }
  claim every a in 0..@items.size {
    every b in 0..@items.size { @clashes[a][b] == clash(@items[a].brand, @items[b].brand) }
  }
  claim every a in 0..@items.size { @may_open[a] == can_follow(@follows, @items[a].brand) }

pub fn can_follow(follows: [Brand], brand: Brand?) -> Bool {
  follows.all(earlier => not clash(earlier, brand))
}

pub fn Stage.new(take items: List<Item>, length: Seconds, take follows: List<Brand>) -> Stage {
  claim result.items == old items and result.length == length and result.follows == old follows

  clashes = items.map(a => items.map(b => clash(a.brand, b.brand)))
  may_open = items.map(item => can_follow(follows, item.brand))
  Stage { items, length, follows, clashes, may_open }
}

// Returns the filler that has to come between two items, which are given by their indexes.
pub fn Stage.break_between(self, a: Size, b: Size) -> Int {
  if @clashes[a][b] { rival_break } else { 0 }
}

pub fn Stage.has_rivals(self) -> Bool { @clashes.any(row => row.has(true)) }

// One play of `Stage.items[item]`, in seconds from the start of the loop.
pub data Cue { item: Size, start: Int, end: Int }

// Sets the stage for the loop that follows these plays, as if nobody's hours began or ended.
pub fn Stage.move_on(edit self, cues: [Cue]) {
  var items = @items.map(item => Item { ..item, wait: 0, lasts: @length })
  for cue in cues {
    items[cue.item].wait = Gap(max(cue.end + items[cue.item].min_gap - @length, 0))
  }

  var follows = List<Brand>()
  if cues.last() is some(last)
      and @length - last.end < rival_break
      and items[last.item].brand is some(brand) {
    follows.push(brand)
  }

  may_open = items.map(item => can_follow(follows, item.brand))
  self = Stage { items, length: @length, follows, clashes: @clashes, may_open }
}

// Whole clips, in order and inside the loop, with their gaps and a break where rivals would meet.
pub spec fn is_sound(stage: Stage, cues: [Cue]) -> Bool {
  is_in_sequence(stage, cues)
    and keeps_gaps(stage, cues)
    and if cues.size > 0 {
      last = cues[cues.size - 1]
      cues[0].start + stage.length >= last.end + needed_break(stage, last, cues[0])
    }
}

spec fn is_in_sequence(stage: Stage, cues: [Cue]) -> Bool {
  every cue in cues {
    cue.item < stage.items.size
      and cue.start >= stage.items[cue.item].wait
      and cue.end == cue.start + stage.items[cue.item].seconds
      and cue.end <= min(stage.length, stage.items[cue.item].lasts)
  }
    and every k in 1..cues.size {
      cues[k].start >= cues[k - 1].end + needed_break(stage, cues[k - 1], cues[k])
    }
    and if cues.size > 0 {
      cues[0].start >= rival_break or can_follow(stage.follows, stage.items[cues[0].item].brand)
    }
}

// Each play is at least its gap before the item's later plays, in this pass and in the next.
spec fn keeps_gaps(stage: Stage, cues: [Cue]) -> Bool {
  every j in 0..cues.size {
    every k in 0..cues.size {
      if cues[j].item == cues[k].item and cues[j].item < stage.items.size {
        next_start = if j < k { cues[k].start } else { cues[k].start + stage.length }
        next_start >= cues[j].end + stage.items[cues[j].item].min_gap
      }
    }
  }
}

spec fn needed_break(stage: Stage, a: Cue, b: Cue) -> Int {
  if clash(stage.items[a.item].brand, stage.items[b.item].brand) { rival_break } else { 0 }
}

// Starts each play in `order` as early as the rules allow, with at least `pause` seconds of filler
// after the one before. Returns none if they don't fit in the loop.
pub fn Stage.fit(self, order: [Size], pause: Gap = 0) -> List<Cue>? {
  claim if result is some(cues) { is_sound(self, cues) }

  // Each item has to start no sooner than its gap after its last play, and to end no later than its
  // gap before its first play comes round again.
  var not_before = @items.map(item => Int(item.wait))
  var not_after = @items.map(item => min(item.lasts, @length))
  var cues = List<Cue>()
  for index in order {
    invariant is_in_sequence(self, cues) and keeps_gaps(self, cues)
    invariant every i in 0..@items.size {
      not_before[i] >= @items[i].wait and not_after[i] <= min(@items[i].lasts, @length)
    }

    invariant every cue in cues {
      not_before[cue.item] >= cue.end + @items[cue.item].min_gap
        and not_after[cue.item] <= cue.start + @length - @items[cue.item].min_gap
    }

    item = @items[index]
    free_at = if cues.last() is some(previous) {
      previous.end + max(pause, @break_between(previous.item, index))
    } else if @may_open[index] {
      0
    } else {
      rival_break
    }

    start = max(free_at, not_before[index])
    end = start + item.seconds
    not_before[index] = end + item.min_gap
    not_after[index] = min(not_after[index], start + @length - item.min_gap)
    if end > not_after[index] { return none }
    cues.push(Cue { item: index, start, end })
  }

  if cues.first() is some(first) and cues.last() is some(last) {
    if last.end + @break_between(last.item, first.item) > first.start + @length { return none }
  }

  cues
}

// A part of a finished loop. It's filler if it has no item.
pub data Slot { seconds: Int, item: Item? = none }

pub fn Slot.brand(self) -> Brand? { (try @item).brand }

pub spec fn keeps_rivals_apart(slots: [Slot], follows: [Brand]) -> Bool {
  slots.size > 0
    and every k in 1..slots.size { not clash(slots[k - 1].brand(), slots[k].brand()) }
    and not clash(slots[slots.size - 1].brand(), slots[0].brand())
    and can_follow(follows, slots[0].brand())
}

pub spec fn has_whole_items(slots: [Slot], items: [Item]) -> Bool {
  every slot in slots {
    slot.seconds > 0
      and if slot.item is some(item) { items.has(item) and slot.seconds == item.seconds }
  }
}

// The second of the loop at which a slot starts.
pub spec fn start_of(slots: [Slot], k: Int) -> Int {
  if 0 <= k <= slots.size { slots[..k].sum(slot => slot.seconds) } else { 0 }
}

pub spec fn keeps_times(slots: [Slot]) -> Bool {
  every k in 0..slots.size {
    if slots[k].item is some(item) {
      item.wait <= start_of(slots, k) and start_of(slots, k) + item.seconds <= item.lasts
    }
  }
}

pub spec fn is_same_campaign(a: Item, b: Item) -> Bool {
  a.source is :campaign(one) and b.source is :campaign(other) and one == other
}

// `fit` knows a clip by its index, so it wouldn't keep a gap between two items for one campaign.
pub spec fn has_each_campaign_once(items: [Item]) -> Bool {
  every j in 0..items.size {
    every k in 0..items.size {
      if is_same_campaign(items[j], items[k]) { j == k }
    }
  }
}

// Each slot of a campaign is at least its gap before its later ones, in this pass and in the next.
pub spec fn keeps_spacing(slots: [Slot], length: Int) -> Bool {
  every j in 0..slots.size {
    every k in 0..slots.size {
      if slots[j].item is some(a) and slots[k].item is some(b) and is_same_campaign(a, b) {
        next_start = start_of(slots, k) + if j < k { 0 } else { length }
        next_start >= start_of(slots, j) + a.seconds + a.min_gap
      }
    }
  }
}

pub fn Stage.slots(self, cues: [Cue]) -> List<Slot> {
  proved require is_sound(self, cues)
  claim result.sum(slot => slot.seconds) == @length
  claim has_whole_items(result, @items)
  claim keeps_rivals_apart(result, @follows)
  claim keeps_times(result)
  claim if has_each_campaign_once(@items) { keeps_spacing(result, @length) }

  var slots = List<Slot>(), filled = 0
  spec var cue_of: [Int] = []
  for k, cue in cues {
    // Each clip's slot starts when its cue does, so it has the cue's gaps and times.
    invariant plays_cues(slots, cue_of, self, cues)
    invariant every index in cue_of { index < k }
    invariant filled == slots.sum(slot => slot.seconds) and has_whole_items(slots, @items)
    invariant every i in 1..slots.size { not clash(slots[i - 1].brand(), slots[i].brand()) }
    invariant if k == 0 {
      filled == 0 and slots.size == 0
    } else {
      filled == cues[k - 1].end
        and slots.size > 0
        and slots[slots.size - 1].item == some(@items[cues[k - 1].item])
        and slots[0].item == if cues[0].start > 0 { none } else { some(@items[cues[0].item]) }
    }

    if cue.start > filled {
      slots.push(Slot { seconds: cue.start - filled })
      spec cue_of = cue_of + [k]
    }

    prove start_of(slots, slots.size) == cue.start
    slots.push(Slot { seconds: cue.end - cue.start, item: @items[cue.item] })
    spec cue_of = cue_of + [k]
    filled = cue.end
  }

  if filled < @length {
    proof starts_are_kept(slots, Slot { seconds: @length - filled })
    slots.push(Slot { seconds: @length - filled })
    spec cue_of = cue_of + [cues.size]
  }

  proof slots_keep_cues_times(slots, cue_of, self, cues)
  slots
}
