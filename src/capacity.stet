// Works out whether some mix of different loops has room for all of the shares. This is the
// cutting-stock problem, solved in the usual way, by the simplex method with column generation.

// Smaller differences than this are put down to rounding.
pub const tolerance = 1e-6

// A mix has as many kinds of loop as there are campaigns. `counts` is how many it takes of each
// kind, and `inverse` is the inverse of the matrix of their plays.
data Mix { counts: List<F64>, inverse: List<List<F64>> }

// Starts with kinds that each hold a thousandth of a play, which real loops soon replace.
fn Mix.new(wanted: [F64]) -> Mix {
  Mix {
    counts: wanted.map(plays => 1_000.0 * plays),
    inverse: List.filled_by(wanted.size, row => {
      List.filled_by(wanted.size, column => if row == column { 1_000.0 } else { 0.0 })
    }),
  }
}

// The loops that one more play of each campaign would take.
fn Mix.prices(self) -> List<F64> {
  List.filled_by(@counts.size, campaign => @inverse.sum(row => row[campaign]))
}

// How many of each kind a loop with these plays would replace.
fn Mix.replaced_by(self, plays: [F64]) -> List<F64> {
  @inverse.map(row => List.filled_by(plays.size, at => row[at] * plays[at]).sum())
}

// Uses as many of the new loop as it can, in place of the first kind to run out.
fn Mix.swap_in(edit self, replaced: [F64]) {
  used = List.filled_by(replaced.size, kind => kind).filter(kind => replaced[kind] > tolerance)
  gone = used.min_by(kind => @counts[kind] / replaced[kind]) else panic("it replaces something")
  count = @counts[gone] / replaced[gone]
  new_row = @inverse[gone].map(entry => entry / replaced[gone])
  for kind, amount in replaced {
    @counts[kind] -= amount * count
    for at, entry in new_row { @inverse[kind][at] -= amount * entry }
  }

  @counts[gone] = count
  @inverse[gone] = new_row
}

// Whether a mix was found that gives each campaign its `wanted` plays in at most `limit` loops,
// counting parts of a loop. `best_loop` is given a price for each campaign's play, and returns how
// many plays each has in the loop that's worth most.
pub fn has_room(wanted: [F64], limit: F64, best_loop: fn([F64]) -> List<F64>) -> Bool {
  var mix = Mix(wanted)

  // One or two steps for each campaign are usual, but the method can go round in circles.
  for _ in 0..8 * wanted.size {
    needed = mix.counts.sum()
    if needed <= limit { break }

    // No loop does the work of more of this mix's loops, so no mix is shorter by more than that.
    replaced = mix.replaced_by(best_loop(mix.prices()))
    if needed > limit * replaced.sum() { return false }
    mix.swap_in(replaced)
  }

  mix.counts.sum() <= limit
}
