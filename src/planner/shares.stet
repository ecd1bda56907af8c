// How much of a screen's time the shares add up to, and whether they can all be met.
part of planner

// The seconds of the loop that the shares add up to, times `whole_share`.
fn booked(candidates: [Candidate]) -> Int {
  candidates.sum(each => each.demand.map(demand => demand.share * demand.airtime) else 0)
}

// Whether the shares leave the notices their part of the loop.
fn is_lightly_booked(candidates: [Candidate], length: Seconds) -> Bool {
  100 * booked(candidates) <= (100 - notice_percent) * length * whole_share
}

fn is_fully_booked(candidates: [Candidate], length: Seconds) -> Bool {
  booked(candidates) >= length * whole_share
}

fn is_overbooked(candidates: [Candidate], length: Seconds) -> Bool {
  booked(candidates) > length * whole_share
}

// Finding out whether the shares fit, or looking ahead, would slow a poll if they and the short
// notices took more plays than this in a loop.
const max_plays = 48

fn has_too_many_plays(candidates: [Candidate], length: Seconds) -> Bool {
  usual_plays = candidates.sum(each => each.demand?.usual_plays(each.item.seconds, length) else 0)
  usual_plays + reserve_notices(candidates, length, 0).size > max_plays
}

// Whether some mix of loops would meet every share, beside the short notices' turns.
fn shares_fit(candidates: [Candidate], length: Seconds) -> Bool {
  if has_too_many_plays(candidates, length) { return false }
  campaigns = candidates.filter(each => each.demand is not none)
  notices = reserve_notices(candidates, length, 0).keys().map(at => candidates[at])

  // This is about loops in general, so it ignores what has just played, and when hours end.
  items = (campaigns + notices).map(each => Item { ..each.item, wait: 0, lasts: length })
  stage = Stage(items, length, [])

  // Each kind of loop is what it starts with, and the part of all loops that it makes up.
  notice_cues = with_notices(stage, List.filled_by(notices.size, at => campaigns.size + at))
  turns = F64(notice_percent) / 100.0
  kinds: List<(List<Cue>, F64)> = if notices.size > 0 and is_lightly_booked(candidates, length) {
    [(notice_cues, turns), ([], 1.0 - turns)]
  } else {
    [(notice_cues, 1.0)]
  }

  // Rivals need some time to spare, for the break when one's loop gives way to another's.
  limit = if stage.has_rivals() { 1.0 - capacity.tolerance } else { 1.0 + capacity.tolerance }
  wanted = campaigns.map(each => F64(booked([each])) / F64(whole_share * each.item.seconds))
  capacity.has_room(wanted, limit, prices => {
    var offers = List<Offer>(), plays = List.filled(campaigns.size, 0.0)
    for at, each in campaigns {
      offer = Offer { item: at, worth_per_second: prices[at] / F64(each.item.seconds) }
      offers.grow_by(each.most_plays(length), offer)
    }

    for (start, part) in kinds {
      for cue in knapsack.best_loop(stage, start, offers) {
        if cue.item < campaigns.size { plays[cue.item] += part }
      }
    }

    plays
  })
}
