// Keeps make-up from putting another campaign more than a little behind. A loop that does no harm
// by itself can leave two campaigns near that limit, with no next loop that serves them both. So
// the loops after it are rehearsed, and if they go badly, the make-up waits.
part of planner

// With fewer, the end of a make-up would more often wait for good on a nearly full screen.
const loops_ahead = 20

// Whether it's a campaign that may be at most a little behind.
fn Scale.is_near(self, candidate: Candidate) -> Bool {
  candidate.demand is some(demand) and not @is_surely_past_limit(demand.shortfall())
}

// What becomes of the near campaigns. Loops are counted from the one that's being chosen, which is
// loop 1.
type Outlook =
  | recovers(in_loop: Size)  // They're all back to half of "a little behind".
  | holds                    // They stay within the limit, for as far as was rehearsed.
  | overruns(in_loop: Size)  // One of them passes the limit.

// Recovering is best, and the sooner the better. Overrunning is worst, and the later the better.
fn Outlook.beats(self, other: Outlook) -> Bool {
  match (self, other) {
    (:recovers(ours), :recovers(theirs)) => ours < theirs
    (:overruns(ours), :overruns(theirs)) => ours > theirs
    (:recovers(_), _) | (:holds, :overruns(_)) => true
    else => false
  }
}

// Returns a loop in which those that are far behind have only the time that the others leave, if
// that has a better outlook than `chosen`.
fn Contest.with_make_up_waiting(self, chosen: [Cue]) -> List<Cue>? {
  claim if result is some(cues) { is_sound(@stage, cues) }
  claim if result is some(cues) {
    limit = 2 * longest_play(@candidates, @stage.length)
    every at in 0..@candidates.size {
      if @candidates[at].demand is some(demand) and demand.shortfall() <= limit {
        @candidates[at].shortfall_after(count_plays(cues, at)) <= limit
      }
    }
  }

  if has_too_many_plays(@candidates, @stage.length) { return none }
  to_beat = @outlook(chosen)
  cues = @with_other_notices(try @waiting_loop(to_beat))
  is_better = @outlook(cues).beats(to_beat)
  if is_better and shares_fit(@candidates, @stage.length) { cues } else { none }
}

// The loop that make-up would wait for, if there's one that's worth trying against this outlook.
fn Contest.waiting_loop(self, to_beat: Outlook) -> List<Cue>? {
  claim if result is some(cues) { is_sound(@stage, cues) }

  match to_beat {
    // Nothing beats this.
    :recovers(1) => none
    // Make-up that's safe waits only for a loop that wastes nothing. That lets a rival get ahead
    // once it's on the screen, and not lose a play to the break each time that it nears the limit.
    :recovers(_) => {
      cues = @near_ones_first()
      if @is_all_campaigns(cues) { cues } else { none }
    }
    :holds | :overruns(_) => @near_ones_first()
  }
}

// The best loop for the near campaigns, with the others in the time that's left.
fn Contest.near_ones_first(self) -> List<Cue> {
  claim is_sound(@stage, result)

  offers = @scale.offers(@candidates, @stage.length)
  var cues = @notices.opening_cues(@stage)
  for is_near in [true, false] {
    theirs = offers.filter(offer => @scale.is_near(@candidates[offer.item]) == is_near)
    cues = knapsack.best_loop(@stage, cues, theirs)
  }

  cues
}

// Judges `first` by how short it leaves the near campaigns, and if that doesn't settle it, by the
// loops that would follow.
fn Contest.outlook(self, first: [Cue]) -> Outlook {
  claim if result is :overruns(in_loop) { in_loop >= 1 }
  claim if result is not :overruns(1) {
    every at in 0..@candidates.size {
      if @scale.is_near(@candidates[at]) {
        @candidates[at].shortfall_after(count_plays(first, at)) <= @scale.a_little
      }
    }
  }

  // A late campaign joins the near ones before it's made up, since a poll can't tell them apart.
  var near = Set<Int>(), worst = 0
  for at, each in @candidates {
    short = each.shortfall_after(count_plays(first, at))
    if @scale.is_near(each) and @scale.is_past_limit(short) { return :overruns(1) }
    if @scale.is_surely_past_limit(short) { continue }
    near.add(at)
    worst = max(worst, short)
  }

  if worst <= @scale.half_a_little() { return :recovers(1) }

  var rehearsal = Rehearsal(self, first, near)
  for in_loop in 2..=loops_ahead + 1 {
    rehearsal.play_next_loop()
    worst = rehearsal.worst_shortfall()
    if @scale.is_past_limit(worst) { return :overruns(in_loop) }
    if worst <= @scale.half_a_little() { return :recovers(in_loop) }
  }

  :holds
}
