// Finds time for make-up, or for a long notice, by borrowing it from campaigns. They get it back in
// later loops.
part of planner

// The fewest of these plays that a campaign has to keep when it lends time. It may be left short by
// `loan_limit`, which leaves half of "a little behind" for waiting its turn in later loops.
fn Candidate.plays_to_keep(self, plays: Size, loan_limit: Size) -> Int {
  claim result == plays or @shortfall_after(result) <= loan_limit

  min(plays, max(@shortfall_after(0) - loan_limit, 0).ceil_div(@item.seconds))
}

// Fills the loop again, with another play for at least one of the borrowers. That may take time
// from the `lenders`, and from nobody else. Returns none if no such loop was found.
fn Contest.borrow(
  self,
  usual: Filled,
  borrowers: Set<Int>,
  lenders: [Bool],
  loan_limit: Size,
) -> Filled? {
  claim if result is some(filled) {
    is_sound(@stage, filled.cues) and every at in 0..@candidates.size {
      filled.plays[at] >= usual.plays[at]
        or (lenders[at] and @candidates[at].shortfall_after(filled.plays[at]) <= loan_limit)
    }
  }

  if borrowers.is_empty() { return none }
  first = List.filled_by(@candidates.size, at => {
    if lenders[at] {
      @candidates[at].plays_to_keep(usual.plays[at], loan_limit)
    } else {
      usual.plays[at]
    }
  })

  filled =
    best_fill(@stage, @candidates, Precedence { first, borrowers, reserved: @notices.reserved })
  if filled.has_at_least(first) and borrowers.any(at => filled.plays[at] > usual.plays[at]) {
    filled
  } else {
    none
  }
}

// Lets a campaign that's a whole clip short borrow from those that have had all that they're owed.
fn Contest.with_make_up(self, usual: Filled) -> Filled? {
  claim if result is some(filled) { is_sound(@stage, filled.cues) }

  var borrowers = Set<Int>()
  for at, each in @candidates {
    if not each.is_up_to_date() and usual.plays[at] < each.whole_plays(@stage.length) {
      borrowers.add(at)
    }
  }

  if borrowers.is_empty() { return none }
  lenders =
    List.filled_by(@candidates.size, at => not borrowers.has(at) and not @notices.reserved.has(at))
  @borrow(usual, borrowers, lenders, @scale.longest_clip) else @with_lenders_ahead(usual, lenders)
}

// When nobody can lend enough, a lender that's short by part of a clip has that play in what would
// be filler. Then it can lend in a later loop.
fn Contest.with_lenders_ahead(self, usual: Filled, lenders: [Bool]) -> Filled? {
  claim if result is some(filled) { is_sound(@stage, filled.cues) }

  var early = Set<Int>()
  for at, each in @candidates {
    plays = usual.plays[at]
    if lenders[at] and each.shortfall_after(plays) > 0 and plays < each.most_plays(@stage.length) {
      early.add(at)
    }
  }

  @borrow(usual, early, lenders.map(_ => false), 0)
}

// Lets the first long notice that was left out borrow from the notices that are after it in turn,
// and from campaigns that are up to date. So each loan is made up before the next.
fn Contest.with_long_notice(self, usual: Filled) -> Filled? {
  claim if result is some(filled) { is_sound(@stage, filled.cues) }

  if is_fully_booked(@candidates, @stage.length) { return none }
  notice = try List.filled_by(@candidates.size, at => at).find_where(at => {
    @candidates[at].is_long_notice(@stage.length) and usual.plays[at] == 0
  })

  lenders = List.filled_by(@candidates.size, at => {
    if @candidates[at].demand is not none { return @candidates[at].is_up_to_date() }
    at > notice and (@notices.hold is not :their_turn or not @notices.reserved.has(at))
  })

  loan_limit = max(@scale.longest_clip, @candidates[notice].item.seconds)
  @borrow(usual, Set.of([notice]), lenders, loan_limit)
}
