// Keeps shortfalls from growing where the shares fit. Taking turns can waste part of every loop, as
// when clips of 15 and 20 seconds share it. So while a campaign lags, the loop is chosen as a
// whole.
part of planner

// Returns none if the campaigns are to take turns, as when nobody lags or the shares don't fit.
fn catch_up(
  stage: Stage,
  candidates: [Candidate],
  reserved: Set<Int>,
  usual: Filled,
  notices_give_way: Bool,
) -> List<Cue>? {
  claim if result is some(cues) { is_sound(stage, cues) }
  claim if result is some(cues) {
    every at in 0..candidates.size {
      plays = count_plays(cues, at)
      if candidates[at].is_up_to_date() and plays < usual.plays[at] {
        candidates[at].shortfall_after(plays) <= 2 * longest_play(candidates, stage.length)
      }
    }
  }

  scale = Scale(candidates, stage.length)

  // On a full screen, what the others gave up to one that's far behind could never be paid back.
  is_any_far_behind =
    candidates.any(each => each.demand is some(it) and scale.is_past_limit(it.shortfall()))
  if is_any_far_behind and is_fully_booked(candidates, stage.length) { return none }

  is_needed =
    candidates.any(each => each.demand is some(it) and scale.lag(it) >= scale.longest_clip / 2)
  if not is_needed or not shares_fit(candidates, stage.length) { return none }

  start = opening_notices(stage, candidates, reserved, notices_give_way)
  best = knapsack.best_loop(stage, start, scale.offers(candidates, stage.length))
  cues = with_other_notices(stage, candidates, best)

  // The search can miss a play that the usual order fits.
  for at, each in candidates {
    plays = count_plays(cues, at)
    if each.is_up_to_date()
        and plays < usual.plays[at]
        and scale.is_past_limit(each.shortfall_after(plays)) {
      return none
    }
  }

  cues
}
