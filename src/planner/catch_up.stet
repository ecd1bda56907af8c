// Keeps shortfalls from growing where the shares fit. Taking turns can waste part of every loop, as
// when clips of 15 and 20 seconds share it. So while a campaign lags, the loop is chosen as a
// whole.
part of planner

// Returns none if the campaigns are to take turns, as when nobody lags or the shares don't fit.
fn Contest.catch_up(self, usual: Filled) -> List<Cue>? {
  claim if result is some(cues) { is_sound(@stage, cues) }
  claim if result is some(cues) {
    every at in 0..@candidates.size {
      plays = count_plays(cues, at)
      if @candidates[at].is_up_to_date() and plays < usual.plays[at] {
        @candidates[at].shortfall_after(plays) <= 2 * longest_play(@candidates, @stage.length)
      }
    }
  }

  if not @should_catch_up() { return none }
  start = @notices.opening_cues(@stage)
  best = knapsack.best_loop(@stage, start, @scale.offers(@candidates, @stage.length))
  cues = @with_other_notices(best)
  plays = List.filled_by(@candidates.size, at => count_plays(cues, at))
  if @harms_the_up_to_date(usual, plays) { none } else { cues }
}

fn Contest.should_catch_up(self) -> Bool {
  // On a full screen, what the others gave up to one that's far behind could never be paid back.
  is_any_far_behind =
    @candidates.any(each => each.demand is some(it) and @scale.is_past_limit(it.shortfall()))
  if is_any_far_behind and is_fully_booked(@candidates, @stage.length) { return false }

  is_any_lagging =
    @candidates.any(each => each.demand is some(it) and @scale.lag(it) >= @scale.longest_clip / 2)
  is_any_lagging and shares_fit(@candidates, @stage.length)
}
