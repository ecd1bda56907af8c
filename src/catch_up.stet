// Keeps shortfalls from growing where the shares fit. Taking turns can waste part of every loop, as
// when clips of 15 and 20 seconds share it. So while a campaign lags, the loop is chosen as a
// whole: the fullest that can be found, where a second counts for more the further its campaign
// lags.
part of planner

// Finding out whether the shares fit, or looking ahead, would slow a poll if they and the short
// notices took more plays than this in a loop.
const max_plays = 48

// Adds each of these notices that fits.
fn with_notices(stage: Stage, notices: [Int]) -> List<Cue> {
  claim is_sound(stage, result)

  var cues = List<Cue>()
  for at in notices {
    if arrangement.with_play(stage, cues, Size(at), :tight) is some(more) { cues = more }
  }

  cues
}

fn has_too_many_plays(candidates: [Candidate], length: Seconds) -> Bool {
  usual_plays = candidates.sum(each => each.demand?.usual_plays(each.item.seconds, length) else 0)
  usual_plays + reserve_notices(candidates, length, 0).size > max_plays
}

// Whether some mix of loops would meet every share, beside the short notices' turns.
fn shares_fit(candidates: [Candidate], length: Seconds) -> Bool {
  if has_too_many_plays(candidates, length) { return false }
  campaigns = candidates.filter(each => each.demand is not none)
  notices = reserve_notices(candidates, length, 0).keys().map(at => candidates[at])

  // This is about loops in general, so it ignores what has just played, and when hours end.
  items = (campaigns + notices).map(each => Item { ..each.item, wait: 0, lasts: length })
  stage = Stage(items, length, [])

  // Each kind of loop is what it starts with, and the part of all loops that it makes up.
  notice_cues = with_notices(stage, List.filled_by(notices.size, at => campaigns.size + at))
  turns = F64(notice_percent) / 100.0
  kinds: List<(List<Cue>, F64)> = if notices.size > 0 and is_lightly_booked(candidates, length) {
    [(notice_cues, turns), ([], 1.0 - turns)]
  } else {
    [(notice_cues, 1.0)]
  }

  // Rivals need some time to spare, for the break when one's loop gives way to another's.
  limit = if stage.has_rivals() { 1.0 - capacity.tolerance } else { 1.0 + capacity.tolerance }
  wanted = campaigns.map(each => F64(booked([each])) / F64(whole_share * each.item.seconds))
  capacity.has_room(wanted, limit, prices => {
    var offers = List<Offer>(), plays = List.filled(campaigns.size, 0.0)
    for at, each in campaigns {
      offer = Offer { item: at, worth_per_second: prices[at] / F64(each.item.seconds) }
      offers.grow_by(each.most_plays(length), offer)
    }

    for (start, part) in kinds {
      for cue in knapsack.best_loop(stage, start, offers) {
        if cue.item < campaigns.size { plays[cue.item] += part }
      }
    }

    plays
  })
}

// What shortfalls are measured against: the longest clip, and "a little behind".
data Scale { clip: Int, a_little: Int }

fn Scale.new(candidates: [Candidate], length: Seconds) -> Scale {
  Scale { clip: longest_clip(candidates), a_little: 2 * longest_play(candidates, length) }
}

// One that has only just passed "a little behind" has probably been waiting its turn.
fn Scale.is_outage(self, shortfall: Int) -> Bool { shortfall > @a_little + @clip / 2 }

// The seconds of its shortfall that a campaign presses for, which may be negative. An outage
// mustn't outweigh the others' shares. So after one, it lags by what it has lost this hour and one
// clip more, or by half a clip if the outage was in this hour.
fn Scale.lag(self, demand: Demand) -> Int {
  if not @is_outage(demand.shortfall()) { return demand.shortfall() }
  recent = demand.this_hour.promised - demand.this_hour.delivered - demand.new_seconds() + @clip
  if @is_outage(recent) { @clip / 2 } else { recent }
}

// What each second of a campaign's next play is worth, if it has this many in the loop already.
fn Scale.worth(self, demand: Demand, seconds: Seconds, plays: Size) -> F64 {
  // This is its lag halfway through the loop, if it misses the play.
  still_new = demand.new_seconds() - plays * seconds
  lag = @lag(demand) + still_new / 2

  // Without the two clips, lags would count for more than wasted time, and the loss would grow.
  worth = F64(max(2 * @clip + lag, 1))

  // Plays that keep a campaign at most a little behind come first, then those that bring one back.
  shortfall = demand.shortfall()
  if shortfall + still_new <= @a_little or @is_outage(shortfall) { return worth }
  worth + if shortfall <= @a_little { 1e9 } else { 1e5 }
}

// An offer for each play that a campaign is owed any part of.
fn Scale.offers(self, candidates: [Candidate], length: Seconds) -> List<Offer> {
  var offers = List<Offer>()
  for at, each in candidates {
    demand = each.demand else continue
    for plays in 0..each.most_plays(length) {
      if each.shortfall_after(plays) <= 0 { break }
      offers.push(Offer { item: at, worth_per_second: @worth(demand, each.item.seconds, plays) })
    }
  }

  offers
}

// Whether the next loop would have to open with a break, to play a rival of this one's last clip.
fn needs_break_after(stage: Stage, cues: [Cue]) -> Bool {
  last = cues.last() else return false
  last.end == stage.length
    and stage.items.any(item => timeline.clash(item.brand, stage.items[last.item].brand))
}

// What a loop that's chosen as a whole starts with: the short notices, unless they may sit it out.
fn opening_notices(
  stage: Stage,
  candidates: [Candidate],
  reserved: Set<Int>,
  notices_give_way: Bool,
) -> List<Cue> {
  claim is_sound(stage, result)

  sit_out = notices_give_way and is_lightly_booked(candidates, stage.length)
  with_notices(stage, if sit_out { [] } else { reserved.keys() })
}

// The other notices have what's left, unless that could cost a rival a play in the next loop.
fn with_other_notices(stage: Stage, candidates: [Candidate], take cues: List<Cue>) -> List<Cue> {
  proved require is_sound(stage, cues)
  claim is_sound(stage, result)

  for at, each in candidates {
    if each.demand is not none or count_plays(cues, at) > 0 { continue }
    more = arrangement.with_play(stage, cues, at, :tight) else continue
    if needs_break_after(stage, cues) or not needs_break_after(stage, more) { cues = more }
  }

  cues
}

// Returns none if the campaigns are to take turns, as when nobody lags or the shares don't fit.
fn catch_up(
  stage: Stage,
  candidates: [Candidate],
  reserved: Set<Int>,
  usual: Filled,
  notices_give_way: Bool,
) -> List<Cue>? {
  claim if result is some(cues) { is_sound(stage, cues) }
  claim if result is some(cues) {
    every at in 0..candidates.size {
      plays = count_plays(cues, at)
      if candidates[at].is_up_to_date() and plays < usual.plays[at] {
        candidates[at].shortfall_after(plays) <= 2 * longest_play(candidates, stage.length)
      }
    }
  }

  scale = Scale(candidates, stage.length)

  // On a full screen, what the others gave up to one that's far behind could never be paid back.
  is_any_far_behind =
    candidates.any(each => each.demand is some(it) and it.shortfall() > scale.a_little)
  if is_any_far_behind and is_fully_booked(candidates, stage.length) { return none }

  is_needed = candidates.any(each => each.demand is some(it) and scale.lag(it) >= scale.clip / 2)
  if not is_needed or not shares_fit(candidates, stage.length) { return none }

  start = opening_notices(stage, candidates, reserved, notices_give_way)
  best = knapsack.best_loop(stage, start, scale.offers(candidates, stage.length))
  cues = with_other_notices(stage, candidates, best)

  // The search can miss a play that the usual order fits.
  for at, each in candidates {
    plays = count_plays(cues, at)
    if each.is_up_to_date()
        and plays < usual.plays[at]
        and each.shortfall_after(plays) > scale.a_little {
      return none
    }
  }

  cues
}

fn count_plays(cues: [Cue], item: Int) -> Int { cues.count(cue => cue.item == item) }
