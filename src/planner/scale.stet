// How the rules measure the shortfalls on one screen.
part of planner

fn longest_clip(candidates: [Candidate]) -> Int {
  candidates.map(each => if each.demand is none { 0 } else { Int(each.item.seconds) }).max() else 0
}

// "A little behind" is twice this many seconds. A notice that gets no turns doesn't count.
fn longest_play(candidates: [Candidate], length: Seconds) -> Int {
  is_full = is_fully_booked(candidates, length)
  counted = candidates.filter(each => not (is_full and each.is_long_notice(length)))
  counted.map(each => Int(each.item.seconds)).max() else 0
}

// What shortfalls are measured against: the longest clip, and "a little behind".
data Scale { clip: Int, a_little: Int }

fn Scale.new(candidates: [Candidate], length: Seconds) -> Scale {
  Scale { clip: longest_clip(candidates), a_little: 2 * longest_play(candidates, length) }
}

// One that has only just passed "a little behind" has probably been waiting its turn.
fn Scale.is_outage(self, shortfall: Int) -> Bool { shortfall > @a_little + @clip / 2 }

// Whether it's a campaign that may be at most a little behind. `shortfall` can be a second too
// high, as promises are rounded down, and that mustn't make one at the limit pass for an outage.
fn Scale.is_near(self, candidate: Candidate) -> Bool {
  candidate.demand is some(demand) and demand.shortfall() <= @a_little + 1
}
