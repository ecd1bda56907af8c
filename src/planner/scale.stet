// How the rules measure the shortfalls on one screen.
part of planner

// The longest of the campaigns' clips.
fn longest_clip(candidates: [Candidate]) -> Int {
  candidates.map(each => if each.demand is none { 0 } else { Int(each.item.seconds) }).max() else 0
}

// The longest clip or notice. A long notice gets no turns on a full screen, so there it's left out.
fn longest_play(candidates: [Candidate], length: Seconds) -> Int {
  is_full = is_fully_booked(candidates, length)
  counted = candidates.filter(each => not (is_full and each.is_long_notice(length)))
  counted.map(each => Int(each.item.seconds)).max() else 0
}

// `a_little` is the most that a campaign can be short by and still be only "a little behind".
data Scale { longest_clip: Size, a_little: Int }

fn Scale.new(candidates: [Candidate], length: Seconds) -> Scale {
  claim result.a_little == 2 * longest_play(candidates, length)

  Scale { longest_clip: longest_clip(candidates), a_little: 2 * longest_play(candidates, length) }
}

// This is the longest play. A campaign that's short by no more can wait its turn safely.
fn Scale.half_a_little(self) -> Int { @a_little / 2 }

// The rules have three thresholds for "far behind", which are the next three functions. Using
// one in place of another changes who goes without.

// The limit itself, which each rule checks its own choice against. `with_shares_kept` and
// `catch_up` also judge by it who is far behind already, so they allow nothing for rounding.
fn Scale.is_past_limit(self, shortfall: Int) -> Bool { shortfall > @a_little }

// A shortfall can be a second too high, as promises are rounded down. Looking ahead allows for
// that, so that a campaign that's held right at the limit doesn't lose its protection.
fn Scale.is_surely_past_limit(self, shortfall: Int) -> Bool { shortfall > @a_little + 1 }

// A loop that's chosen as a whole allows half a clip, since a campaign that has only just passed
// the limit has probably been waiting its turn.
fn Scale.is_outage(self, shortfall: Int) -> Bool { shortfall > @a_little + @longest_clip / 2 }
