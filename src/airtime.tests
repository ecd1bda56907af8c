// Follows a screen with a loop of 60 seconds for hours, as it polls with `after` and reports every
// pass. It's given a State and not a server, so that a test can afford hundreds of passes.
// The helpers come first, and then the tests, in groups by the rule that they check.
import time { Date }
import ./lineup { Preceding }
import ./media { File }
import ./schedule { Schedule }
import ./state { Advertiser, Campaign, Notice, Screen, Share, State, Store, Terms }
import ./timeline { Gap, Seconds }

// The screen confirms its file `late` minutes after the start.
data Ad { seconds: Seconds, percent: Int, late: Int = 0, is_rival: Bool = false, gap: Gap = 0 }

// Each campaign's worst and last shortfall at the end of a pass, and the passes in which each
// notice played.
data Run { worst: List<Int>, short: List<Int>, shown: List<List<Int>> }

fn hash(number: Int) -> Text { number.zero_pad(64) }

fn booked_state(ads: [Ad], notices: [Seconds], screen: Screen) -> State {
  schedule = Schedule { first_day: Date.from_day_number(0), last_day: Date.from_day_number(9) }
  var state = State {}
  state.stores.put("soho", Store { name: "Soho", time_zone: "UTC" })
  state.screens.put("window", screen)
  for at, ad in ads {
    category: Text = if ad.is_rival { "cola" } else { "other-{at}" }
    state.advertisers.put("{at}", Advertiser { name: "A brand", categories: [category] })
    terms = Terms {
      name: "Spring",
      advertiser: "{at}",
      file: File { url: "https://media.example/{at}.mp4", sha256: hash(at) },
      seconds: ad.seconds,
      share_percent: Share(ad.percent),
      min_gap_seconds: ad.gap,
      schedule,
    }

    state.campaigns.put("{at}", Campaign { terms, booked_at: screen.added_at })
  }

  for at, seconds in notices {
    state.notices.put(("soho", "{at}"), Notice { text: "Hello", seconds, schedule })
  }

  state
}

fn number_of(id: Str) -> Int { id.to_int() else panic("each id is a number") }

// It all begins `start` minutes after midnight.
fn run(ads: [Ad], notices: [Seconds], passes: Int, start: Int = 0) -> Run {
  var now = 86_400 + 60 * start, after = Preceding.no_campaign
  screen = Screen {
    store: "soho",
    name: "Window",
    loop_seconds: 60,
    caller_id: "key:window",
    added_at: Moment.from_seconds(now),
  }

  var state = booked_state(ads, notices, screen)
  var seen = Run { worst: ads.map(_ => 0), short: ads.map(_ => 0), shown: notices.map(_ => List()) }
  for pass in 0..passes {
    confirmed = List.filled_by(ads.size, at => at).filter(at => pass >= ads[at].late)
    state.downloads.put("window", Set.of(confirmed.map(hash)))
    for slot in lineup.next_loop(state, "window", screen, Moment.from_seconds(now), after) {
      now += slot.seconds
      after = :no_campaign
      match slot.item?.source {
        some(:campaign(id)) => {
          var tally = state.tally(id, "window")
          tally.add(slot.seconds, now)
          state.tallies.put((id, "window"), tally)
          after = :campaign(id)
        }
        some(:notice(id, _)) => seen.shown[number_of(id)].push(pass)
        none => {}
      }
    }

    for at, ad in ads {
      seen.short[at] = (pass + 1) * 60 * ad.percent / 100 - state.tally("{at}", "window").delivered
      seen.worst[at] = max(seen.worst[at], seen.short[at])
    }
  }

  seen
}

// From 09:00 to 17:00.
fn working_day(ads: [Ad], notices: [Seconds]) -> Run { run(ads, notices, 480, start: 9 * 60) }

// Follows a working day in which only the first campaign's file is late. Ties go by the order of
// the campaigns' ids, so they're also tried the other way round.
fn day_with_late_file(ads: [Ad]) -> Run {
  if each(true, false) { return working_day(ads, []) }
  seen = working_day(ads.reversed(), [])
  Run { ..seen, worst: seen.worst.reversed(), short: seen.short.reversed() }
}

// Rule 8's limit. It's worked out apart from the planner's own, so that one slip can't change both.
fn a_little(ads: [Ad], notices: [Seconds]) -> Int {
  2 * ((ads.map(ad => ad.seconds) + notices).max() else 0)
}

// A campaign whose share would be met if it had this part of the loops to itself, and filled them.
fn needing(percent_of_loops: Int, seconds: Seconds) -> Ad {
  Ad { seconds, percent: max(percent_of_loops * (60 / seconds * seconds) / 60, 1) }
}

// What the tests draw. Each range is one in which its tests' expectations should hold.
type Minutes0To59 = Int where 0 <= it <= 59
type Minutes1To20 = Int where 1 <= it <= 20
type Minutes1To35 = Int where 1 <= it <= 35
type Percent1To20 = Int where 1 <= it <= 20
type Percent1To30 = Int where 1 <= it <= 30
type Percent1To35 = Int where 1 <= it <= 35
type Percent1To49 = Int where 1 <= it <= 49
type Percent5To25 = Int where 5 <= it <= 25
type Percent15To30 = Int where 15 <= it <= 30
type Seconds5To60 = Int where 5 <= it <= 60
type ShortNotice = Int where 1 <= it <= 15
type LongNotice = Int where 16 <= it <= 60
type OneOfThree = Int where 0 <= it <= 2
type Plays = Int where 0 <= it <= 5

table CommonClip | seconds: Seconds {
  ten            | 10
  fifteen        | 15
  twenty         | 20
  thirty         | 30
}

// A loop for two campaigns. The first has up to `plays`, and the second has the room that's left.
data Pair { lengths: [CommonClip; 2], plays: Plays }

// Books 90% of what the two would play in `room` seconds of every other loop.
fn Pair.ads(self, room: Int, is_rival: Bool) -> List<Ad> {
  var ads = List<Ad>(), left = room
  for at, length in @lengths {
    (seconds, rival_break) = (length.seconds, if is_rival { 2 } else { 0 })
    plays = min(max(left - rival_break, 0) / seconds, if at == 0 { @plays } else { 6 })
    if plays == 0 { continue }
    left -= rival_break + plays * seconds
    ads.push(Ad { seconds, percent: 90 * plays * seconds / 120, is_rival })
  }

  ads
}

// Shares that fit are met, although taking turns would waste time (rule 9).

test "clips of 15 and 20 seconds share a full screen, in a loop each" {
  ads = [Ad { seconds: 15, percent: 50 }, Ad { seconds: 20, percent: 50 }]
  expect run(ads, [], 240).worst.all(seconds => seconds <= 40)
}

test "clips of 15 and 20 seconds get shares that only fit in separate loops" {
  ads = [Ad { seconds: 15, percent: 50 }, Ad { seconds: 20, percent: 40 }]
  expect working_day(ads, []).worst.all(seconds => seconds <= 80)
}

test "a small share stays on the air among clips of 15 and 20 seconds" {
  ads = [
    Ad { seconds: 15, percent: 30 },
    Ad { seconds: 15, percent: 15 },
    Ad { seconds: 20, percent: 40 },
    Ad { seconds: 20, percent: 5 },
  ]

  expect working_day(ads, []).worst.all(seconds => seconds <= 80)
}

test "if two loops in turn would meet the shares, no shortfall grows, whatever else there is" (
  pairs: [Pair; 2],
  notice: Seconds5To60?,
  late: Minutes0To59,
  start: Minutes0To59,
) {
  notices: List<Seconds> = if notice is some(seconds) { [seconds] } else { [] }
  room = 60 - notices.filter(seconds => seconds <= 15).sum(seconds => seconds)
  is_rival = each(false, true)
  var ads = pairs.flat_map(pair => pair.ads(room, is_rival))
  ads[0].late = late
  for at, worst in run(ads, notices, 240, start).worst {
    outage = 60 * ads[at].late * ads[at].percent / 100
    expect worst <= outage + 2 * a_little(ads, notices)
  }
}

// Where the shares can't fit, somebody bears the loss.

test "campaigns fall behind alike where a notice or rivals' breaks leave too little for them" {
  rival = Ad { seconds: 15, percent: 50, is_rival: true }
  expect run([rival, rival], [], 120).short == [900, 900]

  ads = [Ad { seconds: 15, percent: 50 }, Ad { seconds: 15, percent: 35 }]
  expect run(ads, [10], 180).short == [630, 450]
}

test "where the shares can't fit, one campaign may bear the whole loss" {
  rival = Ad { seconds: 30, percent: 50, is_rival: true }
  expect run([rival, rival], [], 240).short == [30, 3_570]
}

// An outage is made up from spare time (rule 6).

test "a shortfall is made up although its clip doesn't fit beside another's share" {
  is_rival = each(false, true)
  ads = [
    Ad { seconds: 30, percent: 10, late: 60, is_rival },
    Ad { seconds: 20, percent: 60, is_rival },
  ]
  seen = run(ads, [], 240, start: each(0, 30))
  expect seen.short[0] <= 60 and seen.worst[1] <= 60
}

test "a campaign that's always part of a clip behind gets ahead, so that it can lend" {
  seen = run([Ad { seconds: 20, percent: 15, late: 30 }, Ad { seconds: 15, percent: 65 }], [], 240)
  expect seen.short[0] <= 40 and seen.worst[1] <= 40
}

// The loops that the other doesn't need are enough for the late one, even at twice its usual plays.
test "whatever the clips' lengths, spare loops make up an outage at little cost to another" (
  late_one: (Percent1To20, Seconds5To60),
  other: (Percent1To35, Seconds5To60),
  late: Minutes1To35,
  start: Minutes0To59,
) {
  ads = [Ad { ..needing(late_one.0, late_one.1), late }, needing(other.0, other.1)]
  seen = run(ads, [], 210, start)
  expect seen.short[0] <= a_little(ads, []) and seen.worst[1] <= a_little(ads, [])
}

test "a large share is made up in full, and leaves the other at most a little behind" {
  cases: List<List<Ad>> = [
    [Ad { seconds: 30, percent: 57, late: 20 }, Ad { seconds: 20, percent: 23 }],
    [Ad { seconds: 30, percent: 62, late: 20 }, Ad { seconds: 10, percent: 13 }],
    [Ad { seconds: 30, percent: 45, late: 10 }, Ad { seconds: 20, percent: 42 }],
    [
      Ad { seconds: 30, percent: 61, late: 10, is_rival: true },
      Ad { seconds: 15, percent: 13, is_rival: true },
    ],
  ]

  seen = day_with_late_file(cases[each(0..4)])
  expect seen.worst[1] <= 60 and seen.short[0] <= 60
}

// A late campaign has its share from when its file comes (rule 9).

test "on a full screen, a campaign that's far behind still has its own share" {
  ads = [
    Ad { seconds: 30, percent: 10, late: 60 },
    Ad { seconds: 15, percent: 75 },
    Ad { seconds: 15, percent: 15 },
  ]

  expect run(ads, [], 240, start: each(0, 30)).short[0] <= 360
}

// Ties go by the order of the campaigns' ids, so each order is tried.
test "from when its file comes, one of three rivals has its share, and so do the others" {
  late = Ad { seconds: 20, percent: 20, is_rival: true, late: each(60, 90) }
  var ads: List<Ad> = [
    Ad { seconds: 15, percent: 25, is_rival: true },
    Ad { seconds: 30, percent: 40, is_rival: true },
  ]

  if each(false, true) { ads.reverse() }
  ads.insert(each(0..3), late)
  for at, worst in working_day(ads, []).worst { expect worst <= 12 * ads[at].late + 60 }
}

test "beside a rival that has to fill whole loops too, a late campaign doesn't go on losing" {
  (late_one, other) = each((45, 33), (40, 40))
  seen = day_with_late_file([
    Ad { seconds: 30, percent: late_one, late: 20, is_rival: true },
    Ad { seconds: 30, percent: other, is_rival: true },
  ])

  expect seen.worst[1] <= 60 and seen.worst[0] <= 12 * late_one + 60
}

// Make-up leaves the others at most a little behind (rule 8).

// The order of turns starts afresh each hour, so it matters when in the hour the file comes.
test "on a full screen, a file that's an hour late puts the others at most a little behind" {
  ads = [
    Ad { seconds: 30, percent: 10, late: 60 },
    Ad { seconds: 15, percent: 75 },
    Ad { seconds: 15, percent: 15 },
  ]

  seen = run(ads, [], 240, start: each(0, 30))
  expect seen.worst[1] <= 60 and seen.worst[2] <= 60
}

test "on a full screen, an outage isn't passed on to another a play at a time" {
  ads = [
    Ad { seconds: 30, percent: 15, late: 14 },
    Ad { seconds: 15, percent: 19 },
    Ad { seconds: 30, percent: 66 },
  ]

  expect run(ads, [], 120, start: 9).worst[1..].all(seconds => seconds <= 60)
}

// Any mix of these clips can fill a loop, so the screen has time for all of the shares.
test "on any full screen, one's outage leaves the others at most a little behind" (
  percents: [Percent1To49; 2],
  is_long: [Bool; 3],
  late: Minutes0To59,
  start: Minutes0To59,
  late_one: OneOfThree,
) {
  shares = [percents[0], percents[1], 100 - percents[0] - percents[1]]
  ads = List.filled_by(3, at => Ad {
    seconds: if is_long[at] { 30 } else { 15 },
    percent: shares[at],
    late: if at == late_one { late } else { 0 },
  })

  seen = run(ads, [], 120, start)
  for at, ad in ads {
    if ad.late == 0 { expect seen.worst[at] <= a_little(ads, []) }
  }
}

test "on a screen that's 97% booked, make-up leaves the others at most a little behind" {
  seen = day_with_late_file([
    Ad { seconds: 30, percent: 45, late: 10 },
    Ad { seconds: 30, percent: 18 },
    Ad { seconds: 20, percent: 34 },
  ])

  expect seen.worst[1] <= 60 and seen.worst[2] <= 60 and seen.worst[0] <= 390
}

test "a rival that's pushed just past a little behind isn't taken for one that had an outage" {
  rival = Ad { seconds: 15, percent: 33, is_rival: true }
  seen = run([Ad { ..rival, late: 40 }, rival], [], 180, start: 46)
  expect seen.worst[1] <= a_little([rival], []) + 7 and seen.short.all(seconds => seconds <= 30)
}

test "the last of a make-up waits until a rival can afford it" {
  seen = day_with_late_file([
    Ad { seconds: 15, percent: 33, late: 20, is_rival: true },
    Ad { seconds: 30, percent: 53, is_rival: true },
  ])

  expect seen.worst[1] <= 60 and seen.worst[0] <= 456
}

// The late one has all that's booked and isn't the others'. Rivals have 15% more for their breaks.
test "however large the late one's share, its make-up leaves the others at most a little behind" (
  first: (CommonClip, Percent5To25),
  second: (CommonClip, Percent5To25)?,
  spare: Percent15To30,
  late: Minutes1To20,
  start: Minutes0To59,
) {
  is_rival = each(false, true)
  var others: List<Ad> = [Ad { seconds: first.0.seconds, percent: first.1, is_rival }]
  if not is_rival and second is some((length, percent)) {
    others.push(Ad { seconds: length.seconds, percent })
  }

  percent = (if is_rival { 85 } else { 100 }) - spare - others.sum(ad => ad.percent)
  ads = [Ad { seconds: each(CommonClip.all).seconds, percent, late, is_rival }] + others
  seen = run(ads, [], 150, start)
  expect seen.worst[1..].all(seconds => seconds <= a_little(ads, []))
  expect seen.worst[0] <= 60 * late * percent / 100 + a_little(ads, [])
}

// A short notice takes up to a quarter of the loop, and has at least one loop in four.

test "a short notice is in every loop if the campaigns don't need its time, or book over 75%" {
  quarter = Ad { seconds: 15, percent: 25 }
  seen = run([quarter, quarter], [10], 60)
  expect seen.worst == [0, 0] and seen.short == [0, 0] and seen.shown[0].size == 60

  for percents in [[50, 50], [38, 38], [10, 10]] {
    expect run(percents.map(percent => Ad { seconds: 30, percent }), [10], 60).shown[0].size == 60
  }
}

test "a short notice sits out loops so that two long clips get their shares" {
  ad = Ad { seconds: 30, percent: 35 }
  seen = run([ad, ad], [10], 240)
  expect seen.short.all(seconds => seconds <= 120) and seen.shown[0].size >= 60
}

test "a short notice sits out loops so that two rivals get their shares" {
  rival = Ad { seconds: 30, percent: 35, is_rival: true }
  seen = working_day([rival, rival], [10])
  expect seen.worst.all(seconds => seconds <= 120) and seen.shown[0].size >= 120
}

test "at exactly 75%, a clip that fills the loop has its share and a notice has the rest" {
  seen = run([Ad { seconds: 60, percent: 75 }], [10], 120)
  expect seen.short == [0] and seen.shown[0].size == 30
}

test "if three loops in four can meet the shares, they do, and a short notice has the fourth" (
  clips: [(Percent1To35, Seconds5To60); 2],
  notice: ShortNotice,
  start: Minutes0To59,
) {
  ads = clips.map(((loops, seconds)) => needing(loops, seconds))
  seen = run(ads, [notice], 120, start: 4 * start)
  longest = a_little(ads, [notice]) / 2
  expect seen.worst.all(seconds => seconds <= 3 * longest) and seen.shown[0].size >= 30
}

test "a short notice goes on appearing while a shortfall is made up" {
  quarter = Ad { seconds: 15, percent: 25 }
  seen = run([Ad { seconds: 30, percent: 10, late: 60 }, quarter, quarter], [10], 240)
  expect seen.short[0] <= 60 and seen.worst[1] <= 60 and seen.worst[2] <= 60
  expect seen.shown[0].count(pass => pass >= 60) >= 45
}

// A long notice borrows its time (rules 6 and 8).

test "a long notice gets turns, although the shares never leave room for it in one loop" {
  seen = run([Ad { seconds: 15, percent: 25 }, Ad { seconds: 15, percent: 50 }], [20], 180)
  expect seen.shown[0].size >= 30 and seen.worst.all(seconds => seconds <= 40)
}

test "a short notice takes turns with a long one" {
  seen = run([Ad { seconds: 30, percent: 50 }], [15, 20], 180)
  expect seen.shown.all(passes => passes.size >= 30) and seen.worst[0] <= 60
}

test "a long notice waits until a shortfall has been made up" {
  ads = [Ad { seconds: 30, percent: 25, late: 20 }, Ad { seconds: 15, percent: 50 }]
  seen = run(ads, [40], 120)
  expect not seen.shown[0].any(pass => 20 <= pass < 38) and seen.shown[0].any(pass => pass > 60)
}

test "on a full screen, a long notice puts nobody more than a little behind" {
  half = Ad { seconds: 15, percent: 50 }
  expect run([half, half], [20], 180).worst.all(seconds => seconds <= 40)
  expect run([half, half], [10], 180).shown[0].size == 180
}

test "a long notice leaves a rival with a gap at most a little behind, and still has turns" {
  ads = [
    Ad { seconds: 30, percent: 40, is_rival: true },
    Ad { seconds: 30, percent: 25, is_rival: true, gap: 30 },
  ]

  seen = working_day(ads, [30])
  expect seen.worst.all(seconds => seconds <= 60) and seen.shown[0].size >= 120
}

test "a notice that's longer than the loop never plays, and costs nobody anything" {
  seen = run([Ad { seconds: 15, percent: 50 }], [61, 40], 60)
  expect seen.shown[0].is_empty() and seen.shown[1].size >= 10 and seen.worst[0] <= 40
}

test "whatever its length, a long notice has some of the spare loops, at little cost to anyone" (
  clips: [(Percent1To30, Seconds5To60); 2],
  notice: LongNotice,
  start: Minutes0To59,
) {
  ads = clips.map(((loops, seconds)) => needing(loops, seconds))
  seen = run(ads, [notice], 120, start)
  expect seen.shown[0].size >= 12 and seen.worst.all(seconds => seconds <= a_little(ads, [notice]))
}
