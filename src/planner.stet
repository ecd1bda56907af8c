// Composes one loop for one screen. It decides which play is added next, until nothing more is
// wanted or fits.
part catch_up, contention, look_ahead

import ./arrangement { Packing }
import ./capacity
import ./knapsack { Offer }
import ./timeline {
  Brand, Cue, has_each_campaign_once, is_sound, Item, keeps_rivals_apart, keeps_spacing,
  keeps_times, Seconds, Slot, Stage,
}

pub const whole_share = 10_000  // A share is in hundredths of a percent.

// A campaign's seconds on this screen. `promised` runs to the end of the new loop.
pub data Progress { promised: Size, delivered: Size }

fn Progress.part_with(self, more: Int) -> F64 { F64(@delivered + more) / F64(max(@promised, 1)) }

// `airtime` is the seconds of the new loop that are in the campaign's dates and hours.
pub data Demand { share: Int, airtime: Size, total: Progress, this_hour: Progress }
  where 0 < share <= whole_share

// What the new loop adds to the campaign's promise.
fn Demand.new_seconds(self) -> Int { @share * @airtime / whole_share }

// How short the campaign is before the new loop.
fn Demand.shortfall(self) -> Int { @total.promised - @total.delivered - @new_seconds() }

fn Demand.usual_plays(self, seconds: Seconds, length: Seconds) -> Int {
  (@share * length).ceil_div(whole_share * seconds)
}

// Something that's scheduled on the screen now. A notice has no demand, and wants one play.
pub data Candidate { item: Item, demand: Demand? = none }

// How short a campaign will be when the new loop ends, if it gets this many plays.
fn Candidate.shortfall_after(self, plays: Int) -> Int {
  demand = @demand else return 0
  demand.total.promised - demand.total.delivered - plays * @item.seconds
}

// Whether it's a campaign that's short by less than its clip.
fn Candidate.is_up_to_date(self) -> Bool {
  @demand is some(demand) and demand.shortfall() < @item.seconds
}

// The most plays that a campaign may have in one loop.
fn Candidate.most_plays(self, length: Seconds) -> Int {
  demand = @demand else return 0
  min(2 * demand.usual_plays(@item.seconds, length), length / (@item.seconds + @item.min_gap))
}

// Those of them that it's owed in full by the end of the loop.
fn Candidate.whole_plays(self, length: Seconds) -> Int {
  min(max(@shortfall_after(0), 0) / @item.seconds, @most_plays(length))
}

// Plays are added in this order.
type Tier = first | borrowed | reserved_notice | share | make_up | extra_notice

// What goes ahead of its usual tier. `first` is a number of plays for each candidate, and each of
// the `borrowers` has one more after those. The `reserved` notices are in their part of the loop.
data Precedence { first: List<Int>, borrowers: Set<Int> = Set(), reserved: Set<Int> }

// Notices come before campaigns for this part of a loop, and after them for the rest.
pub const notice_percent = 25

// The lowest turn goes first: by tier, and then by the part of its promise that a campaign has had.
// The current hour counts before the total. Otherwise a new campaign that overbooks a screen would
// push an old one off it, since a day's loss is a small part of the old one's total.
type Turn = (Int, F64, F64)

spec fn Demand.is_met_by(self, seconds: Int, length: Int) -> Bool {
  10_000 * seconds >= @share * length
}

// Returns the turn of a campaign's next play in this loop, or none if it has enough.
fn Demand.turn(self, seconds: Seconds, length: Seconds, plays: Size) -> Turn? {
  spec missing = @total.promised - @total.delivered - plays * seconds
  spec is_share = missing > 0 and not @is_met_by(plays * seconds, length)
  spec is_make_up = missing >= seconds and not @is_met_by(plays / 2 * seconds, length)
  claim (result is not none) == (is_share or is_make_up)
  claim if result is some(turn) {
    turn.0 == Int(if is_share { Tier.share } else { Tier.make_up })
  }

  usual_plays = @usual_plays(seconds, length)
  planned = plays * seconds
  owed = @total.promised - @total.delivered - planned
  tier: Tier = if plays < usual_plays and owed > 0 {
    :share
  } else if plays < 2 * usual_plays and owed >= seconds {
    // The limit keeps a long outage, or reports that are late, from flooding a loop with one clip.
    :make_up
  } else {
    return none
  }

  (Int(tier), @this_hour.part_with(planned), @total.part_with(planned))
}

// Returns the length of the clip that's first in turn, of those that could play in this loop.
fn first_clip_seconds(stage: Stage, candidates: [Candidate]) -> Int {
  turns = List.filled_by(candidates.size, at => {
    demand = try candidates[at].demand
    _ = try stage.fit([at])
    demand.turn(candidates[at].item.seconds, stage.length, 0)
  })

  (first, _) = next_turn(turns, List.filled(turns.size, 0)) else return 0
  candidates[first].item.seconds
}

// Notices are taken in the order that they're given, and leave at least `kept` seconds free.
fn reserve_notices(candidates: [Candidate], length: Seconds, kept: Int) -> Set<Int> {
  var reserved = Set<Int>(), room = min(length * notice_percent / 100, length - kept)
  for index, candidate in candidates {
    if candidate.demand is none and candidate.item.seconds <= room {
      reserved.add(index)
      room -= candidate.item.seconds
    }
  }

  reserved
}

fn Precedence.turn(self, at: Size, candidate: Candidate, length: Seconds, plays: Size) -> Turn? {
  if plays < @first[at] or (plays == @first[at] and @borrowers.has(at)) {
    tier: Tier = if plays < @first[at] { :first } else { :borrowed }

    // Notices lead, and then the campaign that's short by most seconds.
    kind = if candidate.demand is none { 0.0 } else { 1.0 }
    return (Int(tier), kind, F64(-candidate.shortfall_after(plays)))
  }

  if candidate.demand is some(demand) { return demand.turn(candidate.item.seconds, length, plays) }
  if plays > 0 { return none }
  (Int(if @reserved.has(at) { Tier.reserved_notice } else { Tier.extra_notice }), 0.0, 0.0)
}

// The plays that fit, how many each candidate has, how many of those come before make-up, their
// seconds in each tier, and whether that's all that were wanted.
data Filled {
  cues: List<Cue>,
  plays: List<Size>,
  due_plays: List<Int>,
  tier_seconds: List<Int>,
  has_all: Bool,
}

// Within a tier, a candidate with a lower rank goes first, whatever its turn.
fn fill(
  stage: Stage,
  candidates: [Candidate],
  precedence: Precedence,
  packing: Packing,
  ranks: [Int],
) -> Filled {
  claim is_sound(stage, result.cues)

  var plays = List.filled(candidates.size, Size(0))
  var due_plays = List.filled(candidates.size, 0)
  var turns =
    List.filled_by(candidates.size, at => precedence.turn(at, candidates[at], stage.length, 0))
  var cues = List<Cue>(), tier_seconds = List.filled(Tier.all.size, 0), has_all = true
  while next_turn(turns, ranks) is some((at, tier)) {
    if arrangement.with_play(stage, cues, at, packing) is some(more) {
      cues = more
      plays[at] += 1
      if tier < Int(Tier.make_up) { due_plays[at] += 1 }
      tier_seconds[tier] += candidates[at].item.seconds
      turns[at] = precedence.turn(at, candidates[at], stage.length, plays[at])
    } else {
      turns[at] = none
      has_all = false
    }
  }

  Filled { cues, plays, due_plays, tier_seconds, has_all }
}

// Returns the candidate that goes next, and its tier.
fn next_turn(turns: [Turn?], ranks: [Int]) -> (Size, Int)? {
  var best: (Size, (Int, Int, F64, F64))? = none
  for at, turn in turns {
    (tier, this_hour, total) = turn else continue
    key = (tier, ranks[at], this_hour, total)
    if best is none or (best is some((_, lowest)) and key < lowest) { best = (at, key) }
  }

  (at, (tier, _, _, _)) = try best
  (at, tier)
}

// Tries up to three ways to fill the loop, until one fits all that's wanted.
fn best_fill(stage: Stage, candidates: [Candidate], precedence: Precedence) -> Filled {
  claim is_sound(stage, result.cues)

  unranked = List.filled(candidates.size, 0)
  var best = fill(stage, candidates, precedence, :spread, unranked)
  if best.has_all { return best }

  // The tiers are compared in order, since a fuller loop may have given up a share for make-up.
  tight = fill(stage, candidates, precedence, :tight, unranked)
  if tight.tier_seconds > best.tier_seconds { best = tight }

  // Clips that could go anywhere may have crowded out one that has only part of the loop. Letting
  // it go first is out of turn, so that mustn't cost anyone a play that's due.
  spans = stage.items.map(item => min(item.lasts, stage.length) - item.wait)
  if best.has_all or spans.min() == spans.max() { return best }
  narrow_first = fill(stage, candidates, precedence, :tight, spans)
  for at, plays in best.due_plays {
    if narrow_first.due_plays[at] < plays { return best }
  }

  if narrow_first.tier_seconds > best.tier_seconds { narrow_first } else { best }
}

// `downloaded` has the hashes that the screen has confirmed, and `follows` has the advertisers who
// may be on it just before this loop. Without `notices_give_way`, it's the notices' turn, and they
// have their part of the loop whatever that costs.
pub fn compose(
  length: Seconds,
  candidates: [Candidate],
  downloaded: Set<Text>,
  follows: [Brand],
  notices_give_way: Bool = true,
) -> List<Slot> {
  claim result.sum(slot => slot.seconds) == length
  claim every slot in result {
    slot.seconds > 0
      and if slot.item is some(item) {
        slot.seconds == item.seconds and if item.file is some(hash) { downloaded.has(hash) }
      }
  }

  claim keeps_rivals_apart(result, follows)
  claim every slot in result {
    if slot.item is some(item) {
      any each in candidates { each.item == item }
    }
  }

  claim keeps_times(result)
  claim if has_each_campaign_once(candidates.map(each => each.item)) {
    keeps_spacing(result, length)
  }

  playable = candidates.filter(each => {
    each.item.seconds + each.item.min_gap <= length
      and (each.item.file.map(hash => downloaded.has(hash)) else true)
  })

  stage = Stage(playable.map(each => each.item), length, follows)
  stage.slots(arrangement.spread_out(stage, choose_plays(stage, playable, notices_give_way)))
}
