// Whether a mix of these loops, which are given as plays for each campaign, has room.
fn has_room_in(loops: [List<F64>], wanted: [F64], limit: F64) -> Bool {
  has_room(wanted, limit, prices => {
    // A play can always be left out, and is if its price is negative.
    useful = loops.map(plays => {
      List.filled_by(plays.size, at => if prices[at] > 0.0 { plays[at] } else { 0.0 })
    })

    useful.max_by(plays => List.filled_by(plays.size, at => plays[at] * prices[at]).sum())
      else panic("there's a loop")
  })
}

// In a loop of 60 seconds, with clips of 15 and 20.
test "shares fit in separate loops, up to exactly the whole time" {
  loops: List<List<F64>> = [[4.0, 0.0], [2.0, 1.0], [1.0, 2.0], [0.0, 3.0]]
  expect has_room_in(loops, [2.0, 1.5], 1.0 + tolerance)
  expect not has_room_in(loops, [2.0, 1.5], 1.0 - tolerance)
  expect not has_room_in(loops[1..], [2.0, 1.2], 1.0)
}

test "a campaign that no loop can hold has no room, unless it wants none" {
  loops: List<List<F64>> = [[2.0, 0.0]]
  expect not has_room_in(loops, [1.0, 0.01], 1.0)
  expect has_room_in(loops, [1.0, 0.0], 1.0)
}

type Plays = Int where 0 <= it <= 4
type Count = Int where 1 <= it <= 20

test "it finds room for what a drawn mix plays, and none for more than the fullest loop" (
  mix: [([Plays; 4], Count); 5],
) {
  loops = mix.map(((plays, _)) => plays.map(count => F64(count)))
  total = F64(mix.sum(((_, count)) => count))
  wanted = List.filled_by(4, at => F64(mix.sum(((plays, count)) => plays[at] * count)) / total)
  expect has_room_in(loops, wanted, 1.001)

  fullest = mix.map(((plays, _)) => plays.sum()).max() else 0
  if fullest > 0 {
    expect not has_room_in(loops, wanted, 0.999 * wanted.sum() / F64(fullest))
  }
}
