// Plays out the loops that would follow one that's being chosen, if only some campaigns had time in
// them. look_ahead.stet judges what comes of it.
part of planner

// `cues` is the latest loop, which comes `passed` loops after the first. The stage, the candidates
// and the notices are as they'd be at its poll. Only the candidates in `served` have plays.
type Rehearsal {
  scale: Scale,
  served: Set<Int>,
  stage: Stage,
  candidates: List<Candidate>,
  notices: ShortNotices,
  cues: List<Cue>,
  passed: Size = 0,
}

fn Rehearsal.new(contest: Contest, first: [Cue], take served: Set<Int>) -> Rehearsal {
  // Later loops have all of the short notices, even if some gave way in this one.
  reserved = reserve_notices(contest.candidates, contest.stage.length, 0)
  Rehearsal {
    scale: contest.scale,
    served,
    stage: contest.stage,
    candidates: contest.candidates,
    notices: ShortNotices { reserved, hold: contest.notices.hold },
    cues: first,
  }
}

// What this many loops add to a campaign's promise, rounded up.
fn Demand.seconds_in(self, loops: Int) -> Int { (loops * @share * @airtime).ceil_div(whole_share) }

// Which loop of each four is the notices' turn goes by chance, so a rehearsal takes the worst case,
// in which they have two in a row: the last loop of one four, and the first of each four after it.
fn is_notices_turn(passed: Size) -> Bool { passed == 1 or (passed - 2) % notice_cycle == 0 }

expect [1, 2, 3, 4, 5, 6, 7, 8, 9, 10].filter(passed => is_notices_turn(passed)) == [1, 2, 6, 10]

fn Rehearsal.play_next_loop(edit self) {
  @passed += 1
  @stage.move_on(@cues)
  for at, edit each in @candidates {
    edit demand = each.demand else continue
    demand.total.promised += demand.seconds_in(@passed) - demand.seconds_in(@passed - 1)
    demand.total.delivered += count_plays(@cues, at) * each.item.seconds
  }

  @notices.hold = Hold(@candidates, @stage.length, notices_give_way: not is_notices_turn(@passed))
  offers = @scale.offers(@candidates, @stage.length).filter(offer => @served.has(offer.item))
  @cues = knapsack.best_loop(@stage, @notices.opening_cues(@stage), offers)
}

// The most that any of those who are served is short by, when the latest loop ends.
fn Rehearsal.worst_shortfall(self) -> Int {
  @served.map(at => @candidates[at].shortfall_after(count_plays(@cues, at))).max() else 0
}
