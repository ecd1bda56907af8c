// Keeps make-up from putting another campaign more than a little behind. A loop that does no harm
// by itself can leave two campaigns near that limit, with no next loop that serves them both. So
// the loops after it are rehearsed, and if they go badly, the make-up waits.
part of planner

// With fewer, the end of a make-up would more often wait for good on a nearly full screen.
const loops_ahead = 20

// Whether it's a campaign that may be at most a little behind.
fn Scale.is_near(self, candidate: Candidate) -> Bool {
  candidate.demand is some(demand) and not @is_surely_past_limit(demand.shortfall())
}

// What this many loops add to a campaign's promise, rounded up.
fn Demand.seconds_in(self, loops: Int) -> Int { (loops * @share * @airtime).ceil_div(whole_share) }

// For how many loops the near campaigns stay at most a little behind, and whether they're all back
// to half of that by then.
data Outlook { safe_loops: Size, recovers: Bool = false }

fn Outlook.beats(self, other: Outlook) -> Bool {
  if @recovers != other.recovers { return @recovers }
  if @recovers { @safe_loops < other.safe_loops } else { @safe_loops > other.safe_loops }
}

// Rehearses `first` and the loops after it, which have no time for those that it leaves far behind.
fn Scale.outlook(self, stage: Stage, candidates: [Candidate], first: [Cue]) -> Outlook {
  claim if result.recovers { result.safe_loops > 0 }
  claim if result.safe_loops > 0 {
    every at in 0..candidates.size {
      if @is_near(candidates[at]) {
        candidates[at].shortfall_after(count_plays(first, at)) <= @a_little
      }
    }
  }

  // A late campaign joins the near ones before it's made up, since a poll can't tell them apart.
  var near = Set<Int>(), worst = 0
  for at, each in candidates {
    short = each.shortfall_after(count_plays(first, at))
    if @is_near(each) and @is_past_limit(short) { return Outlook { safe_loops: 0 } }
    if @is_surely_past_limit(short) { continue }
    near.add(at)
    worst = max(worst, short)
  }

  if worst <= @half_a_little() { return Outlook { safe_loops: 1, recovers: true } }
  var notices = ShortNotices {
    reserved: reserve_notices(candidates, stage.length, 0),
    hold: :their_turn,
  }

  var next = copy stage, later = copy candidates, cues = copy first
  for passed in 1..=loops_ahead {
    next.move_on(cues)
    for at, edit each in later {
      edit demand = each.demand else continue
      demand.total.promised += demand.seconds_in(passed) - demand.seconds_in(passed - 1)
      demand.total.delivered += count_plays(cues, at) * each.item.seconds
    }

    // At worst, the notices have the last loop of one four and the first of the next.
    give_way = passed > 1 and (passed - 2) % notice_cycle != 0
    offers = @offers(later, stage.length).filter(offer => near.has(offer.item))
    notices.hold = Hold(later, stage.length, give_way)
    cues = knapsack.best_loop(next, notices.opening_cues(next), offers)
    worst = near.map(at => later[at].shortfall_after(count_plays(cues, at))).max() else 0
    if @is_past_limit(worst) { return Outlook { safe_loops: passed } }
    if worst <= @half_a_little() { return Outlook { safe_loops: passed + 1, recovers: true } }
  }

  Outlook { safe_loops: loops_ahead + 1 }
}

// Returns a loop in which those that are far behind have only the time that the others leave, if
// that has a better outlook than `chosen`.
fn Contest.with_make_up_waiting(self, chosen: [Cue]) -> List<Cue>? {
  claim if result is some(cues) { is_sound(@stage, cues) }
  claim if result is some(cues) {
    limit = 2 * longest_play(@candidates, @stage.length)
    every at in 0..@candidates.size {
      if @candidates[at].demand is some(demand) and demand.shortfall() <= limit {
        @candidates[at].shortfall_after(count_plays(cues, at)) <= limit
      }
    }
  }

  if has_too_many_plays(@candidates, @stage.length) { return none }
  to_beat = @scale.outlook(@stage, @candidates, chosen)
  if to_beat.recovers and to_beat.safe_loops == 1 { return none }

  offers = @scale.offers(@candidates, @stage.length)
  var cues = @notices.opening_cues(@stage)
  for is_near in [true, false] {
    theirs = offers.filter(offer => @scale.is_near(@candidates[offer.item]) == is_near)
    cues = knapsack.best_loop(@stage, cues, theirs)
  }

  // Make-up that's safe waits only for a loop that wastes nothing. That lets a rival get ahead once
  // it's on the screen, and not lose a play to the break each time that it nears the limit.
  if to_beat.recovers and not @is_all_campaigns(cues) { return none }
  cues = @with_other_notices(cues)
  is_better = @scale.outlook(@stage, @candidates, cues).beats(to_beat)
  if is_better and shares_fit(@candidates, @stage.length) { cues } else { none }
}
