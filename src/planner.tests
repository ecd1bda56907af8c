// A campaign that has had all that it was promised, until this loop of `length` seconds. Its file
// has its name.
fn ad(
  name: Str,
  category: Str,
  seconds: Seconds,
  percent: Int,
  length: Int,
  behind: Int = 0,
) -> Candidate {
  brand = Brand { id: name, categories: [category] }
  due = length * percent / 100
  Candidate {
    item: Item { source: :campaign(name), seconds, file: name, brand },
    demand: Demand {
      share: percent * 100,
      airtime: length,
      total: Progress { promised: 10_000 + behind + due, delivered: 10_000 },
      this_hour: Progress { promised: due, delivered: 0 },
    },
  }
}

fn notice(name: Str, seconds: Seconds) -> Candidate {
  Candidate { item: Item { source: :notice(name, "Hello"), seconds } }
}

fn name_of(slot: Slot) -> Text {
  match slot.item?.source {
    some(:campaign(id)) | some(:notice(id, _)) => id
    none => "filler"
  }
}

fn with_all_files(length: Seconds, candidates: [Candidate]) -> List<Slot> {
  compose(length, candidates, Set.of(candidates.filter_map(each => each.item.file)), [])
}

fn seconds_of(slots: [Slot], name: Str) -> Int {
  slots.filter(slot => name_of(slot) == name).sum(slot => slot.seconds)
}

test "each campaign gets its share, and filler gets the rest" {
  slots = with_all_files(120, [ad("a", "cola", 15, 25, 120), ad("b", "shoes", 20, 50, 120)])
  expect ["a", "b", "filler"].map(name => seconds_of(slots, name)) == [30, 60, 30]
}

test "a clip that isn't downloaded is left out" {
  slots =
    compose(60, [ad("a", "cola", 15, 25, 60), ad("b", "shoes", 15, 25, 60)], Set.of(["b"]), [])
  expect slots.map(name_of) == ["b", "filler"]
}

test "an overbooked loop is split in proportion to the shares" {
  slots = with_all_files(120, [ad("a", "cola", 10, 100, 120), ad("b", "shoes", 10, 50, 120)])
  expect ["a", "b"].map(name => seconds_of(slots, name)) == [80, 40]
}

test "a shortfall is made up from spare time, at up to twice the usual plays" {
  other = ad("b", "shoes", 10, 50, 100)
  for (behind, seconds) in [(-20, 0), (0, 20), (9, 20), (10, 30), (5_000, 40)] {
    slots = with_all_files(100, [ad("a", "cola", 10, 20, 100, behind), other])
    expect seconds_of(slots, "a") == seconds and seconds_of(slots, "b") == 50
  }

  full = with_all_files(100, [ad("a", "cola", 10, 20, 100, 5_000), ad("b", "shoes", 10, 80, 100)])
  expect seconds_of(full, "a") == 20 and seconds_of(full, "b") == 80
}

test "notices have first call on a quarter of the loop, and then get what's spare" {
  notices = [notice("n1", 10), notice("n2", 10), notice("n3", 10)]
  for (percent, expected) in [(100, [10, 10, 0, 60]), (50, [10, 10, 10, 40])] {
    slots = with_all_files(80, [ad("a", "cola", 10, percent, 80)] + notices)
    expect ["n1", "n2", "n3", "a"].map(name => seconds_of(slots, name)) == expected
  }
}

test "notices give way only to a clip that's owed a play and could have it" {
  long = ad("a", "cola", 55, 50, 60)
  for (clip, expected) in [
    (long, [55, 0]),
    (ad("a", "cola", 55, 50, 60, behind: -30), [0, 10]),
    (Candidate { ..long, item: Item { ..long.item, min_gap: 6 } }, [0, 10]),
  ] {
    slots = with_all_files(60, [clip, ad("b", "tea", 10, 100, 60, behind: -30), notice("n", 10)])
    expect ["a", "n"].map(name => seconds_of(slots, name)) == expected
  }
}

test "two rivals who book most of a loop both get their shares" {
  slots = with_all_files(200, [ad("a", "cola", 10, 45, 200), ad("b", "cola", 10, 45, 200)])
  expect ["a", "b"].map(name => seconds_of(slots, name)) == [90, 90]
}

type Small = Int where 0 <= it <= 3
type Short = Int where 1 <= it <= 40
type Length = Int where 1 <= it <= 150
type Percent = Int where 1 <= it <= 100

data Drawn {
  advertiser: Small,
  seconds: Short,
  percent: Percent,
  min_gap: Short?,
  is_downloaded: Bool,
}

// Each advertiser is a rival of the next: 0 and 1 have category 1 in common, and so on.
fn brand(number: Small) -> Brand {
  Brand { id: "{number}", categories: ["{number}", "{number + 1}"] }
}

// This looks at what a shopper would see, second by second, and calls none of the rules' own code.
test "a loop that's played twice breaks no rule" (
  length: Length,
  drawn: List<Drawn>,
  before: Small,
) {
  var candidates = List<Candidate>(), downloaded = Set<Text>()
  for at, each in drawn {
    var candidate = ad("{at}", "", each.seconds, each.percent, length)
    candidate.item.brand = brand(each.advertiser)
    candidate.item.min_gap = each.min_gap else 0
    candidates.push(candidate)
    if each.is_downloaded { downloaded.add("{at}") }
  }

  slots = compose(length, candidates, downloaded, [brand(before)])
  var now = 0, on_screen: Small? = before, ended = Map<Int, Int>()
  for slot in slots + slots {
    if name_of(slot).to_int() is some(at) {
      clip = drawn[at]
      expect clip.is_downloaded and slot.seconds == clip.seconds
      if on_screen is some(previous) { expect (previous - clip.advertiser).abs() != 1 }
      if ended.get(at) is some(end) { expect now - end >= (clip.min_gap else 0) }
      ended[at] = now + slot.seconds
      on_screen = clip.advertiser
    } else {
      on_screen = none
    }

    now += slot.seconds
  }

  expect now == 2 * length

  // A loop of nothing but filler would pass all of that.
  if drawn.any(
    clip => clip.is_downloaded
      and length * clip.percent >= 100
      and clip.seconds + max(clip.min_gap else 0, 2) <= length
  ) {
    expect not ended.is_empty()
  }
}

// Plays one loop after another for ten hours, and returns each campaign's percentage of the time.
// The screen reports and polls after each `passes` of a loop.
fn long_run(length: Seconds, start: [Candidate], passes: Int = 1) -> List<Int> {
  var totals = List.filled(start.size, 0), hourly = List.filled(start.size, 0)
  for now in 0..36_000 by passes * length {
    if now % 3_600 == 0 { hourly = List.filled(start.size, 0) }
    candidates = List.filled_by(start.size, at => {
      share = start[at].demand?.share else panic("it's a campaign")
      Candidate {
        ..start[at],
        demand: Demand {
          share,
          airtime: length,
          total: Progress { promised: (now + length) * share / whole_share, delivered: totals[at] },
          this_hour: Progress {
            promised: (now % 3_600 + length) * share / whole_share,
            delivered: hourly[at],
          },
        },
      }
    })

    slots = with_all_files(length, candidates)
    for at, each in start {
      played = passes * seconds_of(slots, each.item.file else "")
      totals[at] += played
      hourly[at] += played
    }
  }

  totals.map(seconds => (seconds + 180) / 360)
}

test "shares that aren't whole plays of a loop are met over many loops" {
  campaigns = [ad("a", "cola", 30, 1, 0), ad("b", "cola", 20, 17, 0), ad("c", "shoes", 7, 40, 0)]
  expect long_run(60, campaigns) == [1, 17, 40]
  expect long_run(60, campaigns, passes: 5) == [1, 17, 40]
}

test "a long clip isn't starved by short ones on an overbooked screen" {
  campaigns = [ad("a", "cola", 50, 50, 0), ad("b", "tea", 5, 100, 0), ad("c", "shoes", 5, 50, 0)]
  expect long_run(60, campaigns) == [25, 50, 25]
}

test "when there are more campaigns than plays in an hour, they all get their turns" {
  campaigns = List.filled_by(20, at => ad("{at}", "{at}", 600, 100, 0))
  expect long_run(600, campaigns) == List.filled(20, 5)
}

type Behind = Int where -50 <= it <= 400
type Part = Int where 1 <= it <= 40
type LongLoop = Int where 30 <= it <= 400

data Owed { advertiser: Small, seconds: Short, percent: Part, min_gap: Short?, behind: Behind }

// Adds whole plays until they cover the share.
fn Owed.usual_plays(self, length: Int) -> Int {
  var plays = 0
  while 100 * plays * @seconds < length * @percent { plays += 1 }
  plays
}

fn Owed.seconds_owed(self, length: Int) -> Int { length * @percent / 100 + @behind }

// It stops early once it has had all that it's owed.
fn Owed.share_plays(self, length: Int) -> Int {
  var plays = 0
  while plays < @usual_plays(length) and plays * @seconds < @seconds_owed(length) { plays += 1 }
  plays
}

// Then it gets the plays that its shortfall pays for in full, up to twice the usual number.
fn Owed.all_plays(self, length: Int) -> Int {
  var plays = @share_plays(length)
  while plays < 2 * @usual_plays(length) and (plays + 1) * @seconds <= @seconds_owed(length) {
    plays += 1
  }

  plays
}

fn Owed.candidate(self, number: Int, length: Int) -> Candidate {
  var candidate = ad("{number}", "", @seconds, @percent, length, @behind)
  candidate.item.brand = brand(@advertiser)
  candidate.item.min_gap = @min_gap else 0
  candidate
}

fn plays_of(owed: [Owed], length: Seconds) -> List<Int> {
  slots = with_all_files(length, List.filled_by(owed.size, at => owed[at].candidate(at, length)))
  List.filled_by(owed.size, at => slots.count(slot => name_of(slot) == "{at}"))
}

type Few = List<Owed> where 1 <= it.size <= 5

test "with room to spare, each campaign gets its share and its make-up, and no more" (
  length: LongLoop,
  owed: Few,
) {
  (plays, wanted) = (plays_of(owed, length), owed.map(each => each.all_plays(length)))
  in_turn = plays_in_turn(length, List.filled_by(owed.size, at => owed[at].candidate(at, length)))
  for at, each in owed {
    // If taking turns would leave a play out, one that's short by part of a clip may have it early.
    may_be_early = plays[at] == wanted[at] + 1
      and wanted[at] * each.seconds < each.seconds_owed(length)
      and plays[at] <= 2 * each.usual_plays(length)
      and List
        .filled_by(owed.size, other => min(plays[other], in_turn[other]) < wanted[other])
        .has(true)
    expect plays[at] <= wanted[at] or may_be_early
  }

  needed = owed.sum(each => each.all_plays(length) * (each.seconds + max(each.min_gap else 0, 2)))
  if needed <= length { expect plays == wanted }
}

test "a loop that's chosen as a whole fits make-up that taking turns leaves out" {
  owed = [
    Owed { advertiser: 0, seconds: 4, percent: 37, min_gap: 4, behind: 2 },
    Owed { advertiser: 0, seconds: 4, percent: 12, min_gap: 11, behind: 89 },
    Owed { advertiser: 0, seconds: 10, percent: 1, min_gap: none, behind: 17 },
  ]

  // The first has a play early, for the last second that it's owed.
  expect owed.map(each => each.all_plays(344)) == [32, 22, 2]
  expect plays_of(owed, 344) == [33, 22, 2]
}

test "alone, a campaign gets all that it's owed and that its gap has room for" (
  length: LongLoop,
  owed: Owed,
) {
  room = length / (owed.seconds + (owed.min_gap else 0))
  expect plays_of([owed], length) == [min(owed.all_plays(length), room)]
}

test "without rivals or gaps, a play is left out only if it doesn't fit, and make-up costs little" (
  length: LongLoop,
  drawn: Few,
) {
  owed = drawn.map(each => Owed { ..each, advertiser: 0, min_gap: none })
  plays = plays_of(owed, length)
  var busy = 0, busy_with_shares = 0
  for at, each in owed {
    busy += plays[at] * each.seconds
    busy_with_shares += min(plays[at], each.share_plays(length)) * each.seconds
  }

  longest = owed.map(each => each.seconds).max() else 0
  is_overbooked = owed.filter(each => each.seconds <= length).sum(each => each.percent) > 100
  for at, each in owed {
    if plays[at] < each.all_plays(length) { expect busy + each.seconds > length }
    if plays[at] < each.share_plays(length) {
      short = each.seconds_owed(length) - plays[at] * each.seconds
      may_give_way = not is_overbooked and (each.behind > 0 or short <= 2 * longest)
      expect busy_with_shares + each.seconds > length or may_give_way
    }
  }
}

// Returns the seconds that count toward shares, when each campaign is this far behind. A
// shortfall also breaks ties for who goes first, which can change what a greedy search fits. So
// each is given a different prime as this hour's promise, and there are no ties.
fn share_seconds(owed: [Owed], length: Seconds, behind: fn(Owed) -> Int) -> Int {
  candidates = List.filled_by(owed.size, at => {
    candidate = owed[at].candidate(at, length)
    demand = Demand {
      share: owed[at].percent * 100,
      airtime: length,
      total: Progress {
        promised: owed[at].usual_plays(length) * owed[at].seconds + behind(owed[at]),
        delivered: 0,
      },
      this_hour: Progress { promised: [1_009, 1_013, 1_019, 1_021, 1_031][at], delivered: 1 },
    }

    Candidate { ..candidate, demand }
  })

  plays = plays_in_turn(length, candidates)
  List
    .filled_by(owed.size, at => min(plays[at], owed[at].usual_plays(length)) * owed[at].seconds)
    .sum()
}

// The plays that each candidate gets if none goes ahead of its turn.
fn plays_in_turn(length: Seconds, candidates: [Candidate]) -> List<Size> {
  stage = Stage(candidates.map(each => each.item), length, [])
  best_fill(stage, candidates, Precedence { first: candidates.map(_ => 0), reserved: Set() }).plays
}

test "in its turn, make-up takes no seconds from shares" (length: LongLoop, owed: Few) {
  expect share_seconds(owed, length, each => each.behind.abs())
    == share_seconds(owed, length, _ => 0)
}

test "whoever goes out of turn, a campaign that was up to date is left at most a little behind" (
  length: LongLoop,
  owed: Few,
) {
  longest = owed.map(each => each.seconds).max() else 0
  plays = plays_of(owed, length)
  in_turn = plays_in_turn(length, List.filled_by(owed.size, at => owed[at].candidate(at, length)))
  for at, each in owed {
    if each.behind <= 0 and plays[at] < in_turn[at] {
      expect each.seconds_owed(length) - plays[at] * each.seconds <= 2 * longest
    }
  }
}

test "a new order isn't chosen if it fits much less of a campaign that's up to date" {
  owed = [
    Owed { advertiser: 1, seconds: 5, percent: 11, min_gap: none, behind: 0 },
    Owed { advertiser: 1, seconds: 1, percent: 1, min_gap: none, behind: 3 },
    Owed { advertiser: 0, seconds: 9, percent: 36, min_gap: none, behind: 5 },
    Owed { advertiser: 1, seconds: 5, percent: 38, min_gap: 4, behind: 6 },
  ]

  expect 5 * plays_of(owed, 282)[0] >= owed[0].seconds_owed(282) - 2 * 9
}

test "a tighter order isn't chosen if it trades a share for make-up" {
  owed = [
    Owed { advertiser: 0, seconds: 1, percent: 31, min_gap: none, behind: 8 },
    Owed { advertiser: 3, seconds: 1, percent: 30, min_gap: none, behind: 13 },
    Owed { advertiser: 1, seconds: 2, percent: 19, min_gap: none, behind: 0 },
  ]

  expect plays_of(owed, 100)[2] == 10
}

test "a campaign whose hours end early in a half-empty loop gets its share" {
  var closing = ad("a", "cola", 15, 25, 600)
  closing.item.lasts = 600
  others = [ad("b", "tea", 15, 25, 3_600), ad("c", "shoes", 15, 25, 3_600)]
  slots = with_all_files(3_600, [closing] + others)
  expect ["a", "b", "c"].map(name => seconds_of(slots, name)) == [150, 900, 900]
}

type Minute = Int where 1 <= it <= 20
type Tenth = Int where 1 <= it <= 10
type Clip = Int where 5 <= it <= 20

// A campaign that's on air until some minute of a loop of twenty, and may start late in it.
data Timed {
  advertiser: Small,
  seconds: Clip,
  percent: Tenth,
  min_gap: Clip?,
  closes: Minute,
  minutes: Minute?,
}

fn Timed.span(self) -> (Gap, Gap) {
  (60 * max(@closes - (@minutes else @closes), 0), 60 * @closes)
}

// The whole plays that cover its share of that time.
fn Timed.plays(self) -> Int {
  ((@span().1 - @span().0) * @percent / 100).ceil_div(@seconds)
}

fn Timed.candidate(self, number: Int) -> Candidate {
  (opens, closes) = @span()
  var candidate = ad("{number}", "", @seconds, @percent, closes - opens)
  candidate.item = Item {
    ..candidate.item,
    brand: brand(@advertiser),
    min_gap: @min_gap else 0,
    wait: opens,
    lasts: closes,
  }

  candidate
}

// Whether its time has room for its own plays, and for those of all whose time is no longer.
fn Timed.has_room(self, all: [Timed]) -> Bool {
  seconds = @span().1 - @span().0
  no_longer = all.filter(each => each.span().1 - each.span().0 <= seconds)
  no_longer.sum(each => each.plays() * (each.seconds + (each.min_gap else 2))) <= seconds
}

test "with room in its hours, each campaign gets its share of them" (timed: [Timed; 6]) {
  slots = with_all_files(1_200, List.filled_by(timed.size, at => timed[at].candidate(at)))
  has_room = timed.all(each => each.has_room(timed))
  for at, each in timed {
    plays = slots.count(slot => name_of(slot) == "{at}")
    expect if has_room { plays == each.plays() } else { plays <= each.plays() }
  }
}
