// Fills a loop by taking turns: it decides which play is added next, until nothing more is wanted
// or fits.
part of planner

// Plays are added in this order.
type Tier = first | borrowed | reserved_notice | share | make_up | extra_notice

// What goes ahead of its usual tier. `first` is a number of plays for each candidate, and each of
// the `borrowers` has one more after those. The `reserved` notices are in their part of the loop.
data Precedence { first: List<Int>, borrowers: Set<Int> = Set(), reserved: Set<Int> }

// The lowest turn goes first: by tier, and then by the part of its promise that a campaign has had.
// The current hour counts before the total. Otherwise a new campaign that overbooks a screen would
// push an old one off it, since a day's loss is a small part of the old one's total.
type Turn = (Int, F64, F64)

spec fn Demand.is_met_by(self, seconds: Int, length: Int) -> Bool {
  10_000 * seconds >= @share * length
}

// Returns the turn of a campaign's next play in this loop, or none if it has enough.
fn Demand.turn(self, seconds: Seconds, length: Seconds, plays: Size) -> Turn? {
  spec missing = @total.promised - @total.delivered - plays * seconds
  spec is_share = missing > 0 and not @is_met_by(plays * seconds, length)
  spec is_make_up = missing >= seconds and not @is_met_by(plays / 2 * seconds, length)
  claim (result is not none) == (is_share or is_make_up)
  claim if result is some(turn) {
    turn.0 == Int(if is_share { Tier.share } else { Tier.make_up })
  }

  usual_plays = @usual_plays(seconds, length)
  planned = plays * seconds
  owed = @total.promised - @total.delivered - planned
  tier: Tier = if plays < usual_plays and owed > 0 {
    :share
  } else if plays < 2 * usual_plays and owed >= seconds {
    // The limit keeps a long outage, or reports that are late, from flooding a loop with one clip.
    :make_up
  } else {
    return none
  }

  (Int(tier), @this_hour.part_with(planned), @total.part_with(planned))
}

fn Precedence.turn(self, at: Size, candidate: Candidate, length: Seconds, plays: Size) -> Turn? {
  if plays < @first[at] or (plays == @first[at] and @borrowers.has(at)) {
    tier: Tier = if plays < @first[at] { :first } else { :borrowed }

    // Notices lead, and then the campaign that's short by most seconds.
    kind = if candidate.demand is none { 0.0 } else { 1.0 }
    return (Int(tier), kind, F64(-candidate.shortfall_after(plays)))
  }

  if candidate.demand is some(demand) { return demand.turn(candidate.item.seconds, length, plays) }
  if plays > 0 { return none }
  (Int(if @reserved.has(at) { Tier.reserved_notice } else { Tier.extra_notice }), 0.0, 0.0)
}

// The plays that fit, how many each candidate has, how many of those come before make-up, their
// seconds in each tier, and whether that's all that were wanted.
data Filled {
  cues: List<Cue>,
  plays: List<Size>,
  due_plays: List<Int>,
  tier_seconds: List<Int>,
  has_all: Bool,
}

// Within a tier, a candidate with a lower rank goes first, whatever its turn.
fn fill(
  stage: Stage,
  candidates: [Candidate],
  precedence: Precedence,
  packing: Packing,
  ranks: [Int],
) -> Filled {
  claim is_sound(stage, result.cues)

  var plays = List.filled(candidates.size, Size(0))
  var due_plays = List.filled(candidates.size, 0)
  var turns =
    List.filled_by(candidates.size, at => precedence.turn(at, candidates[at], stage.length, 0))
  var cues = List<Cue>(), tier_seconds = List.filled(Tier.all.size, 0), has_all = true
  while next_turn(turns, ranks) is some((at, tier)) {
    if arrangement.with_play(stage, cues, at, packing) is some(more) {
      cues = more
      plays[at] += 1
      if tier < Int(Tier.make_up) { due_plays[at] += 1 }
      tier_seconds[tier] += candidates[at].item.seconds
      turns[at] = precedence.turn(at, candidates[at], stage.length, plays[at])
    } else {
      turns[at] = none
      has_all = false
    }
  }

  Filled { cues, plays, due_plays, tier_seconds, has_all }
}

// Returns the candidate that goes next, and its tier.
fn next_turn(turns: [Turn?], ranks: [Int]) -> (Size, Int)? {
  var best: (Size, (Int, Int, F64, F64))? = none
  for at, turn in turns {
    (tier, this_hour, total) = turn else continue
    key = (tier, ranks[at], this_hour, total)
    if best is none or (best is some((_, lowest)) and key < lowest) { best = (at, key) }
  }

  (at, (tier, _, _, _)) = try best
  (at, tier)
}

// Fills the loop with nobody ahead of their turn.
fn take_turns(stage: Stage, candidates: [Candidate], notices: ShortNotices) -> Filled {
  claim is_sound(stage, result.cues)

  nobody = List.filled(candidates.size, 0)
  best_fill(stage, candidates, Precedence { first: nobody, reserved: notices.reserved })
}

// Tries up to three ways to fill the loop, until one fits all that's wanted.
fn best_fill(stage: Stage, candidates: [Candidate], precedence: Precedence) -> Filled {
  claim is_sound(stage, result.cues)

  unranked = List.filled(candidates.size, 0)
  var best = fill(stage, candidates, precedence, :spread, unranked)
  if best.has_all { return best }

  // The tiers are compared in order, since a fuller loop may have given up a share for make-up.
  tight = fill(stage, candidates, precedence, :tight, unranked)
  if tight.tier_seconds > best.tier_seconds { best = tight }

  // Clips that could go anywhere may have crowded out one that has only part of the loop. Letting
  // it go first is out of turn, so that mustn't cost anyone a play that's due.
  spans = stage.items.map(item => min(item.lasts, stage.length) - item.wait)
  if best.has_all or spans.min() == spans.max() { return best }
  narrow_first = fill(stage, candidates, precedence, :tight, spans)
  for at, plays in best.due_plays {
    if narrow_first.due_plays[at] < plays { return best }
  }

  if narrow_first.tier_seconds > best.tier_seconds { narrow_first } else { best }
}

fn Filled.has_at_least(self, plays: [Int]) -> Bool {
  for at, least in plays {
    if @plays[at] < least { return false }
  }

  true
}

// Whether a campaign misses one of these plays, and is left with a shortfall that `is_too_much`.
fn Filled.leaves_short(
  self,
  candidates: [Candidate],
  plays: [Int],
  is_too_much: fn(Int) -> Bool,
) -> Bool {
  for at, each in candidates {
    if @plays[at] < plays[at] and is_too_much(each.shortfall_after(@plays[at])) { return true }
  }

  false
}
