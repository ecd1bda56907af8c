// Keeps a campaign that's far behind from taking the others' shares. Even its usual plays can be
// make-up, since they're rounded up and it's first in turn.
part of planner

// Fills the loop again, so that those that are at most a little behind get what they're owed first.
fn Contest.with_shares_kept(self, usual: Filled) -> Filled? {
  claim if result is some(kept) { is_sound(@stage, kept.cues) }
  claim if result is some(kept) {
    every at in 0..@candidates.size {
      if @candidates[at].is_up_to_date() and kept.plays[at] < usual.plays[at] {
        @candidates[at].shortfall_after(kept.plays[at])
          <= 2 * longest_play(@candidates, @stage.length)
      }
    }
  }

  first = try @plays_owed_first()
  if usual.has_at_least(first) { return none }

  kept = best_fill(@stage, @candidates, Precedence { first, reserved: @notices.reserved })
  is_better = not @harms_the_up_to_date(usual, kept.plays)
    and (@is_affordable(kept) or not @has_reason_to_take_turns(usual, first))
  if is_better { kept } else { none }
}

// The whole plays that are owed to those that are at most a little behind, and one for each
// reserved notice. Returns none if every campaign is further behind.
fn Contest.plays_owed_first(self) -> List<Int>? {
  shortfalls = @candidates.filter_map(each => each.demand?.shortfall())
  furthest = try shortfalls.filter(seconds => not @scale.is_past_limit(seconds)).max()

  // Rivals' breaks can put everyone behind. The first to pass the limit mustn't then bear it all.
  most_behind = if @stage.has_rivals() { furthest + @scale.half_a_little() } else { furthest }
  List.filled_by(@candidates.size, at => match @candidates[at].demand {
    some(demand) if demand.shortfall() <= most_behind => @candidates[at].whole_plays(@stage.length)
    else => if @notices.reserved.has(at) { 1 } else { 0 }
  })
}

// Whether the campaigns together have as much of this loop as their shares add up to.
fn Contest.holds_shares(self, filled: Filled) -> Bool {
  @campaign_seconds(filled.cues) * whole_share >= booked(@candidates)
}

// Whether this loop wastes no time that the shares need, or the screen has plenty to spare.
fn Contest.is_affordable(self, kept: Filled) -> Bool {
  is_lightly_booked(@candidates, @stage.length) or @holds_shares(kept)
}

// Whether the `usual` loop should stand, when keeping the shares would waste time.
fn Contest.has_reason_to_take_turns(self, usual: Filled, first: [Int]) -> Bool {
  // The notices' part leaves too little for the shares, so it's split as on an overbooked screen.
  is_crowded = @notices.reserved.size > 0 and not @holds_shares(usual)

  // Rivals waste least when one has a loop to itself, so the other waits for as long as it may.
  rival_can_wait = @stage.has_rivals()
    and not usual.leaves_short(@candidates, first, short => @scale.is_past_limit(short))
  is_crowded or rival_can_wait
}
