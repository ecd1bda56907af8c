// The part of a loop that's kept for notices. A notice that fits in it is short, and any other is
// long.
part of planner

// Notices come before campaigns for this part of a loop, and after them for the rest.
const notice_percent = 25

// It's their turn in one loop of every so many.
pub const notice_cycle = 100 / notice_percent

fn Candidate.is_long_notice(self, length: Seconds) -> Bool {
  @demand is none and 100 * @item.seconds > notice_percent * length
}

// How firmly the short notices hold their part of one loop.
type Hold =
  | their_turn  // They have it whatever that costs.
  | give_way  // They leave room for the clip that's first in turn, and may lend to a long notice.
  | may_sit_out  // As well as that, they leave the loop to campaigns that need the time.

fn Hold.new(candidates: [Candidate], length: Seconds, notices_give_way: Bool) -> Hold {
  if not notices_give_way { return :their_turn }
  if is_lightly_booked(candidates, length) { :may_sit_out } else { :give_way }
}

// The `reserved` candidates are in the notices' part of this loop.
data ShortNotices { reserved: Set<Int>, hold: Hold }

fn ShortNotices.new(stage: Stage, candidates: [Candidate], notices_give_way: Bool) -> ShortNotices {
  kept = if notices_give_way { first_clip_seconds(stage, candidates) } else { 0 }
  ShortNotices {
    reserved: reserve_notices(candidates, stage.length, kept),
    hold: Hold(candidates, stage.length, notices_give_way),
  }
}

// Whether they should leave a loop that's filled by turns. A campaign that's short by less than the
// longest clip may just be waiting its turn, so they can stay for that.
fn ShortNotices.should_sit_out(
  self,
  candidates: [Candidate],
  length: Seconds,
  scale: Scale,
  usual: Filled,
) -> Bool {
  if @hold is not :may_sit_out or @reserved.is_empty() { return false }
  owed = candidates.map(each => each.whole_plays(length))
  usual.leaves_short(candidates, owed, short => short >= scale.longest_clip)
}

// What a loop that's chosen as a whole starts with. They sit it out whenever they may.
fn ShortNotices.opening_cues(self, stage: Stage) -> List<Cue> {
  claim is_sound(stage, result)

  with_notices(stage, if @hold is :may_sit_out { [] } else { @reserved.keys() })
}

// Returns the length of the clip that's first in turn, of those that could play in this loop.
fn first_clip_seconds(stage: Stage, candidates: [Candidate]) -> Int {
  turns = List.filled_by(candidates.size, at => {
    demand = try candidates[at].demand
    _ = try stage.fit([at])
    demand.turn(candidates[at].item.seconds, stage.length, 0)
  })

  (first, _) = next_turn(turns, List.filled(turns.size, 0)) else return 0
  candidates[first].item.seconds
}

// Notices are taken in the order that they're given, and leave at least `kept` seconds free.
fn reserve_notices(candidates: [Candidate], length: Seconds, kept: Int) -> Set<Int> {
  var reserved = Set<Int>(), room = min(length * notice_percent / 100, length - kept)
  for index, candidate in candidates {
    if candidate.demand is none and candidate.item.seconds <= room {
      reserved.add(index)
      room -= candidate.item.seconds
    }
  }

  reserved
}

// Adds each of these notices that fits.
fn with_notices(stage: Stage, notices: [Int]) -> List<Cue> {
  claim is_sound(stage, result)

  var cues = List<Cue>()
  for at in notices {
    if arrangement.with_play(stage, cues, Size(at), :tight) is some(more) { cues = more }
  }

  cues
}
