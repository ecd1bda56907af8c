// Settles who goes without when a loop can't hold all that's wanted. A poll saves nothing, so each
// rule goes by how short the campaigns are now.
part of planner

fn Filled.holds_shares(self, candidates: [Candidate]) -> Bool {
  campaign_seconds(candidates, @cues) * whole_share >= booked(candidates)
}

// Whether a campaign misses one of these plays, and is left with a shortfall that `is_too_much`.
fn Filled.leaves_short(
  self,
  candidates: [Candidate],
  plays: [Int],
  is_too_much: fn(Int) -> Bool,
) -> Bool {
  for at, each in candidates {
    if @plays[at] < plays[at] and is_too_much(each.shortfall_after(@plays[at])) { return true }
  }

  false
}

// Once a campaign is far behind, even its usual plays can be make-up, since they're rounded up and
// it's first in turn. So those that are at most a little behind get what they're owed before it.
fn with_shares_kept(
  stage: Stage,
  candidates: [Candidate],
  reserved: Set<Int>,
  take usual: Filled,
) -> Filled {
  proved require is_sound(stage, usual.cues)
  claim is_sound(stage, result.cues)
  claim every at in 0..candidates.size {
    if candidates[at].is_up_to_date() and result.plays[at] < (old usual).plays[at] {
      candidates[at].shortfall_after(result.plays[at]) <= 2 * longest_play(candidates, stage.length)
    }
  }

  scale = Scale(candidates, stage.length)
  shortfalls = candidates.filter_map(each => each.demand?.shortfall())
  furthest = shortfalls.filter(seconds => not scale.is_past_limit(seconds)).max() else return usual

  // Rivals' breaks can put everyone behind. The first to pass the limit mustn't then bear it all.
  has_rivals = stage.has_rivals()
  limit = if has_rivals { furthest + scale.half_a_little() } else { furthest }
  first = List.filled_by(candidates.size, at => match candidates[at].demand {
    some(demand) if demand.shortfall() <= limit => candidates[at].whole_plays(stage.length)
    else => if reserved.has(at) { 1 } else { 0 }
  })

  if usual.has_at_least(first) { return usual }
  kept = best_fill(stage, candidates, Precedence { first, reserved })

  // With rivals or gaps, the new order may fit fewer of someone's plays.
  had = List.filled_by(first.size, at => {
    if candidates[at].is_up_to_date() { usual.plays[at] } else { 0 }
  })

  if kept.leaves_short(candidates, had, short => scale.is_past_limit(short)) { return usual }
  if is_lightly_booked(candidates, stage.length) or kept.holds_shares(candidates) { return kept }

  // The notices' part leaves too little for the shares, so it's split as on an overbooked screen.
  if reserved.size > 0 and not usual.holds_shares(candidates) { return usual }

  // Rivals waste least when one has a loop to itself, so the other waits for as long as it may.
  if has_rivals and not usual.leaves_short(candidates, first, short => scale.is_past_limit(short)) {
    return usual
  }

  kept
}

// Finds more time for those that are behind, or else for a long notice, if the loop has any to
// spare.
fn with_shortfalls_served(
  stage: Stage,
  candidates: [Candidate],
  reserved: Set<Int>,
  take usual: Filled,
  notices_give_way: Bool,
) -> List<Cue> {
  proved require is_sound(stage, usual.cues)
  claim is_sound(stage, result)

  if campaign_seconds(candidates, usual.cues) == stage.length { return usual.cues }
  if catch_up(stage, candidates, reserved, usual, notices_give_way) is some(cues) { return cues }
  chosen = with_make_up(stage, candidates, reserved, usual)
    else with_long_notice(stage, candidates, reserved, usual, notices_give_way)
    else usual
  chosen.cues
}

fn choose_plays(stage: Stage, candidates: [Candidate], notices_give_way: Bool) -> List<Cue> {
  claim is_sound(stage, result)

  kept = if notices_give_way { first_clip_seconds(stage, candidates) } else { 0 }
  var reserved = reserve_notices(candidates, stage.length, kept)
  nobody = List.filled(candidates.size, 0)
  var usual = best_fill(stage, candidates, Precedence { first: nobody, reserved })
  if usual.has_all or booked(candidates) > stage.length * whole_share { return usual.cues }

  // A campaign that's short by less than a clip may just be waiting its turn, so notices can stay.
  owed = candidates.map(each => each.whole_plays(stage.length))
  clip = longest_clip(candidates)
  may_sit_out =
    notices_give_way and reserved.size > 0 and is_lightly_booked(candidates, stage.length)
  if may_sit_out and usual.leaves_short(candidates, owed, short => short >= clip) {
    reserved = Set()
    usual = best_fill(stage, candidates, Precedence { first: nobody, reserved })
  }

  usual = with_shares_kept(stage, candidates, reserved, usual)
  chosen = with_shortfalls_served(stage, candidates, reserved, usual, notices_give_way)
  with_make_up_waiting(stage, candidates, reserved, chosen, notices_give_way) else chosen
}
