// The part of a loop that's kept for notices. A notice that fits in it is short, and any other is
// long.
part of planner

// Notices come before campaigns for this part of a loop, and after them for the rest.
pub const notice_percent = 25

fn Candidate.is_long_notice(self, length: Seconds) -> Bool {
  @demand is none and 100 * @item.seconds > notice_percent * length
}

// Returns the length of the clip that's first in turn, of those that could play in this loop.
fn first_clip_seconds(stage: Stage, candidates: [Candidate]) -> Int {
  turns = List.filled_by(candidates.size, at => {
    demand = try candidates[at].demand
    _ = try stage.fit([at])
    demand.turn(candidates[at].item.seconds, stage.length, 0)
  })

  (first, _) = next_turn(turns, List.filled(turns.size, 0)) else return 0
  candidates[first].item.seconds
}

// Notices are taken in the order that they're given, and leave at least `kept` seconds free.
fn reserve_notices(candidates: [Candidate], length: Seconds, kept: Int) -> Set<Int> {
  var reserved = Set<Int>(), room = min(length * notice_percent / 100, length - kept)
  for index, candidate in candidates {
    if candidate.demand is none and candidate.item.seconds <= room {
      reserved.add(index)
      room -= candidate.item.seconds
    }
  }

  reserved
}

// Adds each of these notices that fits.
fn with_notices(stage: Stage, notices: [Int]) -> List<Cue> {
  claim is_sound(stage, result)

  var cues = List<Cue>()
  for at in notices {
    if arrangement.with_play(stage, cues, Size(at), :tight) is some(more) { cues = more }
  }

  cues
}

// What a loop that's chosen as a whole starts with: the short notices, unless they may sit it out.
fn opening_notices(
  stage: Stage,
  candidates: [Candidate],
  reserved: Set<Int>,
  notices_give_way: Bool,
) -> List<Cue> {
  claim is_sound(stage, result)

  sit_out = notices_give_way and is_lightly_booked(candidates, stage.length)
  with_notices(stage, if sit_out { [] } else { reserved.keys() })
}
