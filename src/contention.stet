// Settles who goes without when a loop can't hold all that's wanted. A poll saves nothing, so each
// rule goes by how short the campaigns are now.
part of planner

// The seconds of the loop that the shares add up to, times `whole_share`.
fn booked(candidates: [Candidate]) -> Int {
  candidates.sum(each => each.demand.map(demand => demand.share * demand.airtime) else 0)
}

// Whether the shares leave the notices their part of the loop.
fn is_lightly_booked(candidates: [Candidate], length: Seconds) -> Bool {
  100 * booked(candidates) <= (100 - notice_percent) * length * whole_share
}

fn is_fully_booked(candidates: [Candidate], length: Seconds) -> Bool {
  booked(candidates) >= length * whole_share
}

fn Candidate.is_long_notice(self, length: Seconds) -> Bool {
  @demand is none and 100 * @item.seconds > notice_percent * length
}

// "A little behind" is twice this many seconds. A notice that gets no turns doesn't count.
fn longest_play(candidates: [Candidate], length: Seconds) -> Int {
  is_full = is_fully_booked(candidates, length)
  counted = candidates.filter(each => not (is_full and each.is_long_notice(length)))
  counted.map(each => Int(each.item.seconds)).max() else 0
}

fn campaign_seconds(candidates: [Candidate], cues: [Cue]) -> Int {
  cues.sum(cue => if candidates[cue.item].demand is none { 0 } else { cue.end - cue.start })
}

fn Filled.holds_shares(self, candidates: [Candidate]) -> Bool {
  campaign_seconds(candidates, @cues) * whole_share >= booked(candidates)
}

fn Filled.has_at_least(self, plays: [Int]) -> Bool {
  for at, least in plays {
    if @plays[at] < least { return false }
  }

  true
}

// Whether a campaign misses one of these plays, and is left short by this many seconds or more.
fn Filled.leaves_short(self, candidates: [Candidate], plays: [Int], seconds: Int) -> Bool {
  for at, each in candidates {
    if @plays[at] < plays[at] and each.shortfall_after(@plays[at]) >= seconds { return true }
  }

  false
}

// Once a campaign is far behind, even its usual plays can be make-up, since they're rounded up and
// it's first in turn. So those that are at most a little behind get what they're owed before it.
fn with_shares_kept(
  stage: Stage,
  candidates: [Candidate],
  reserved: Set<Int>,
  take usual: Filled,
) -> Filled {
  proved require is_sound(stage, usual.cues)
  claim is_sound(stage, result.cues)
  claim every at in 0..candidates.size {
    if candidates[at].is_up_to_date() and result.plays[at] < (old usual).plays[at] {
      candidates[at].shortfall_after(result.plays[at]) <= 2 * longest_play(candidates, stage.length)
    }
  }

  longest = longest_play(candidates, stage.length)
  shortfalls = candidates.filter_map(each => each.demand?.shortfall())
  furthest = shortfalls.filter(seconds => seconds <= 2 * longest).max() else return usual

  // Rivals' breaks can put everyone behind. The first to pass the limit mustn't then bear it all.
  has_rivals = stage.has_rivals()
  limit = if has_rivals { furthest + longest } else { furthest }
  first = List.filled_by(candidates.size, at => match candidates[at].demand {
    some(demand) if demand.shortfall() <= limit => candidates[at].whole_plays(stage.length)
    else => if reserved.has(at) { 1 } else { 0 }
  })

  if usual.has_at_least(first) { return usual }
  kept = best_fill(stage, candidates, Precedence { first, reserved })

  // With rivals or gaps, the new order may fit fewer of someone's plays.
  had = List.filled_by(first.size, at => {
    if candidates[at].is_up_to_date() { usual.plays[at] } else { 0 }
  })

  if kept.leaves_short(candidates, had, 2 * longest + 1) { return usual }
  if is_lightly_booked(candidates, stage.length) or kept.holds_shares(candidates) { return kept }

  // The notices' part leaves too little for the shares, so it's split as on an overbooked screen.
  if reserved.size > 0 and not usual.holds_shares(candidates) { return usual }

  // Rivals waste least when one has a loop to itself, so the other waits for as long as it may.
  if has_rivals and not usual.leaves_short(candidates, first, 2 * longest + 1) { return usual }
  kept
}

fn longest_clip(candidates: [Candidate]) -> Int {
  candidates.map(each => if each.demand is none { 0 } else { Int(each.item.seconds) }).max() else 0
}

// The fewest of these plays that a campaign has to keep when it lends time. It may be left short by
// `longest`. The other half of "a little behind" is for waiting its turn in later loops.
fn Candidate.plays_to_keep(self, plays: Size, longest: Size) -> Int {
  claim result == plays or @shortfall_after(result) <= longest

  min(plays, max(@shortfall_after(0) - longest, 0).ceil_div(@item.seconds))
}

// Fills the loop again, with another play for at least one of the borrowers. That may take time
// from the `lenders`, and from nobody else. Returns none if no such loop was found.
fn borrow(
  stage: Stage,
  candidates: [Candidate],
  reserved: Set<Int>,
  usual: Filled,
  borrowers: Set<Int>,
  lenders: [Bool],
  longest: Size,
) -> Filled? {
  claim if result is some(filled) {
    is_sound(stage, filled.cues) and every at in 0..candidates.size {
      filled.plays[at] >= usual.plays[at]
        or (lenders[at] and candidates[at].shortfall_after(filled.plays[at]) <= longest)
    }
  }

  if borrowers.is_empty() { return none }
  first = List.filled_by(candidates.size, at => {
    if lenders[at] {
      candidates[at].plays_to_keep(usual.plays[at], longest)
    } else {
      usual.plays[at]
    }
  })

  filled = best_fill(stage, candidates, Precedence { first, borrowers, reserved })
  if filled.has_at_least(first) and borrowers.any(at => filled.plays[at] > usual.plays[at]) {
    filled
  } else {
    none
  }
}

// Lets a campaign that's a whole clip short borrow from those that have had all that they're owed.
fn with_make_up(
  stage: Stage,
  candidates: [Candidate],
  reserved: Set<Int>,
  usual: Filled,
) -> Filled? {
  claim if result is some(filled) { is_sound(stage, filled.cues) }

  var borrowers = Set<Int>()
  for at, each in candidates {
    if not each.is_up_to_date() and usual.plays[at] < each.whole_plays(stage.length) {
      borrowers.add(at)
    }
  }

  if borrowers.is_empty() { return none }
  lenders = List.filled_by(candidates.size, at => not borrowers.has(at) and not reserved.has(at))
  borrow(stage, candidates, reserved, usual, borrowers, lenders, longest_clip(candidates))
    else with_lenders_ahead(stage, candidates, reserved, usual, lenders)
}

// When nobody can lend enough, a lender that's short by part of a clip has that play in what would
// be filler. Then it can lend in a later loop.
fn with_lenders_ahead(
  stage: Stage,
  candidates: [Candidate],
  reserved: Set<Int>,
  usual: Filled,
  lenders: [Bool],
) -> Filled? {
  claim if result is some(filled) { is_sound(stage, filled.cues) }

  var early = Set<Int>()
  for at, each in candidates {
    plays = usual.plays[at]
    if lenders[at] and each.shortfall_after(plays) > 0 and plays < each.most_plays(stage.length) {
      early.add(at)
    }
  }

  borrow(stage, candidates, reserved, usual, early, lenders.map(_ => false), 0)
}

// Lets the first long notice that was left out borrow from the notices that are after it in turn,
// and from campaigns that are up to date. So each loan is made up before the next.
fn with_long_notice(
  stage: Stage,
  candidates: [Candidate],
  reserved: Set<Int>,
  usual: Filled,
  notices_give_way: Bool,
) -> Filled? {
  claim if result is some(filled) { is_sound(stage, filled.cues) }

  if is_fully_booked(candidates, stage.length) { return none }
  notice = try List.filled_by(candidates.size, at => at).find_where(at => {
    candidates[at].is_long_notice(stage.length) and usual.plays[at] == 0
  })

  lenders = List.filled_by(candidates.size, at => {
    if candidates[at].demand is not none { return candidates[at].is_up_to_date() }
    at > notice and (notices_give_way or not reserved.has(at))
  })

  longest = max(longest_clip(candidates), candidates[notice].item.seconds)
  borrow(stage, candidates, reserved, usual, Set.of([notice]), lenders, longest)
}

// Finds more time for those that are behind, or else for a long notice, if the loop has any to
// spare.
fn with_shortfalls_served(
  stage: Stage,
  candidates: [Candidate],
  reserved: Set<Int>,
  take usual: Filled,
  notices_give_way: Bool,
) -> List<Cue> {
  proved require is_sound(stage, usual.cues)
  claim is_sound(stage, result)

  if campaign_seconds(candidates, usual.cues) == stage.length { return usual.cues }
  if catch_up(stage, candidates, reserved, usual, notices_give_way) is some(cues) { return cues }
  chosen = with_make_up(stage, candidates, reserved, usual)
    else with_long_notice(stage, candidates, reserved, usual, notices_give_way)
    else usual
  chosen.cues
}

fn choose_plays(stage: Stage, candidates: [Candidate], notices_give_way: Bool) -> List<Cue> {
  claim is_sound(stage, result)

  kept = if notices_give_way { first_clip_seconds(stage, candidates) } else { 0 }
  var reserved = reserve_notices(candidates, stage.length, kept)
  nobody = List.filled(candidates.size, 0)
  var usual = best_fill(stage, candidates, Precedence { first: nobody, reserved })
  if usual.has_all or booked(candidates) > stage.length * whole_share { return usual.cues }

  // A campaign that's short by less than a clip may just be waiting its turn, so notices can stay.
  owed = candidates.map(each => each.whole_plays(stage.length))
  may_sit_out =
    notices_give_way and reserved.size > 0 and is_lightly_booked(candidates, stage.length)
  if may_sit_out and usual.leaves_short(candidates, owed, longest_clip(candidates)) {
    reserved = Set()
    usual = best_fill(stage, candidates, Precedence { first: nobody, reserved })
  }

  usual = with_shares_kept(stage, candidates, reserved, usual)
  chosen = with_shortfalls_served(stage, candidates, reserved, usual, notices_give_way)
  with_make_up_waiting(stage, candidates, reserved, chosen, notices_give_way) else chosen
}
