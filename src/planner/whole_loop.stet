// Chooses a loop as a whole, and not by turns: the fullest that can be found, where a second counts
// for more the further its campaign lags. Catching up and looking ahead both use it.
part of planner

// The seconds of its shortfall that a campaign presses for, which may be negative. An outage
// mustn't outweigh the others' shares. So after one, it lags by what it has lost this hour and one
// clip more, or by half a clip if the outage was in this hour.
fn Scale.lag(self, demand: Demand) -> Int {
  if not @is_outage(demand.shortfall()) { return demand.shortfall() }
  recent =
    demand.this_hour.promised - demand.this_hour.delivered - demand.new_seconds() + @longest_clip
  if @is_outage(recent) { @longest_clip / 2 } else { recent }
}

// How much a play matters to keeping its campaign at most a little behind. The search can only add
// up worths, so the bonuses are spaced far enough apart to act as ranks. Without one, a second is
// worth no more than five times the loop's length. So a second that brings a campaign back beats
// any ordinary one, and a second that keeps one within the limit beats a whole loop of the other
// kinds.
table Urgency        | bonus: F64 {
  keeps_within_limit | 1e9
  brings_back        | 1e5
  ordinary           | 0.0
}

// `still_new` is what the campaign's shortfall would grow by in this loop, if it missed the play.
fn Scale.urgency(self, shortfall: Int, still_new: Int) -> Urgency {
  if not @is_past_limit(shortfall + still_new) or @is_outage(shortfall) { return :ordinary }
  if @is_past_limit(shortfall) { :brings_back } else { :keeps_within_limit }
}

// What each second of a campaign's next play is worth, if it has this many in the loop already.
fn Scale.worth(self, demand: Demand, seconds: Seconds, plays: Size) -> F64 {
  // This is its lag halfway through the loop, if it misses the play.
  still_new = demand.new_seconds() - plays * seconds
  lag = @lag(demand) + still_new / 2

  // Without the two clips, lags would count for more than wasted time, and the loss would grow.
  F64(max(2 * @longest_clip + lag, 1)) + @urgency(demand.shortfall(), still_new).bonus
}

// An offer for each play that a campaign is owed any part of.
fn Scale.offers(self, candidates: [Candidate], length: Seconds) -> List<Offer> {
  var offers = List<Offer>()
  for at, each in candidates {
    demand = each.demand else continue
    for plays in 0..each.most_plays(length) {
      if each.shortfall_after(plays) <= 0 { break }
      offers.push(Offer { item: at, worth_per_second: @worth(demand, each.item.seconds, plays) })
    }
  }

  offers
}

// Whether the next loop would have to open with a break, to play a rival of this one's last clip.
fn needs_break_after(stage: Stage, cues: [Cue]) -> Bool {
  last = cues.last() else return false
  last.end == stage.length
    and stage.items.any(item => timeline.clash(item.brand, stage.items[last.item].brand))
}

// The other notices have what's left, unless that could cost a rival a play in the next loop.
fn Contest.with_other_notices(self, take cues: List<Cue>) -> List<Cue> {
  proved require is_sound(@stage, cues)
  claim is_sound(@stage, result)

  for at, each in @candidates {
    if each.demand is not none or count_plays(cues, at) > 0 { continue }
    more = arrangement.with_play(@stage, cues, at, :tight) else continue
    if needs_break_after(@stage, cues) or not needs_break_after(@stage, more) { cues = more }
  }

  cues
}
