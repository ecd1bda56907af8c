// A screen reports what it has played. Only totals are kept, and how far the screen's reports have
// reached. Time before that point is never counted again, so a report is safe to send twice.
import json { Json }
import server/http { Request, Response, SignedIn }
import server/verbs { Verbs }
import ./access
import ./ledger { Venue }
import ./state { clock_slack, database, Screen, State }
import ./timeline { Seconds }

pub fn add_routes(edit router: http.Router<Text>) {
  router.with(http.Options { ..access.screens_only, max_body: 1 << 20 }, group => {
    group.write("POST /screen/plays", report)
  })
}

// `seconds` is how long it really played, which is less than the clip if it was cut off.
data Play { campaign: Text, started_at: Moment, seconds: Seconds }
type Plays = List<Play> where it.size <= 1_000, "can have at most 1,000 plays"
data Report is Json { plays: Plays }

// Each play has its own outcome, so that a bad one doesn't hold up a screen's queue of reports.
type Outcome =
  | counted
  | already_reported
  | unknown_campaign
  | longer_than_clip
  | in_future
  | off_schedule

data Receipt { outcome: Outcome, counted_seconds: Int = 0 }
data Receipts is Json { plays: List<Receipt> }

fn count_play(edit state: State, screen_id: Str, venue: Venue, play: Play, now: Moment) -> Receipt {
  spec key = (play.campaign, screen_id)
  spec ended = play.started_at.seconds() + play.seconds
  spec unreported = max(play.started_at.seconds(), (old state).reports_reach(screen_id))

  // A play that could have happened gets each of its seconds that was due and not yet reported.
  claim result.counted_seconds
    == if (old state).campaigns.row(play.campaign) is some(booked)
        and play.seconds <= booked.terms.seconds
        and ended <= now.seconds() + 60 {
          ledger.seconds_due(booked, venue, unreported, ended)
        } else {
          0
        }

  claim (result.outcome is :counted) == (result.counted_seconds > 0)
  claim if result.outcome is :counted {
    state.tallies.row(key) is some(saved)
      and saved.delivered
        == (old state).tally(play.campaign, screen_id).delivered + result.counted_seconds
      and saved.last_ended == ended
      and state.reported_until.row(screen_id) == some(ended)
      and state.tallies.differs_only_at(old state.tallies, key)
      and state.reported_until.differs_only_at(old state.reported_until, screen_id)
      and identical(state, State {
        ..old state,
        tallies: state.tallies,
        reported_until: state.reported_until,
      })
  } else {
    identical(state, old state)
  }

  campaign = state.campaigns.get(play.campaign) else return Receipt { outcome: :unknown_campaign }
  if play.seconds > campaign.terms.seconds { return Receipt { outcome: :longer_than_clip } }

  start = play.started_at.seconds()
  end = start + play.seconds
  reached = state.reports_reach(screen_id)
  if end > now.seconds() + clock_slack { return Receipt { outcome: :in_future } }
  if end <= reached { return Receipt { outcome: :already_reported } }

  seconds = ledger.airtime(campaign, venue, max(start, reached), end)
  if seconds == 0 { return Receipt { outcome: :off_schedule } }

  var tally = state.tally(play.campaign, screen_id)
  tally.add(seconds, end)
  state.tallies.put((play.campaign, screen_id), tally)
  state.reported_until.put(screen_id, end)
  Receipt { outcome: :counted, counted_seconds: seconds }
}

// What counting some of a screen's plays may change: its own tallies grow, by no more in all than
// the time that it has newly reported.
spec fn counts_only_new_time(
  before: State,
  after: State,
  screen_id: Str,
  screen: Screen,
  now: Moment,
) -> Bool {
  (reached, reach) = (before.reports_reach(screen_id), after.reports_reach(screen_id))
  identical(after, State { ..before, tallies: after.tallies, reported_until: after.reported_until })
    and after.reported_until.differs_only_at(before.reported_until, screen_id)
    and (after.reported_until.row(screen_id) == before.reported_until.row(screen_id)
      or (after.reported_until.row(screen_id) is not none
        and reached <= reach <= now.seconds() + 60))
    and after.tallies.sum_change(before.tallies, ledger.delivered) is some(growth)
    and growth <= max(reach - max(reached, screen.added_at.seconds()), 0)
    and every key: (Text, Text) {
      if key.1 == screen_id {
        (after.tallies.row(key)?.delivered else 0) >= (before.tallies.row(key)?.delivered else 0)
      } else {
        after.tallies.row(key) == before.tallies.row(key)
      }
    }
}

// Counts the plays in this order, and returns their receipts in the order of `plays`.
fn count_plays(
  edit state: State,
  screen_id: Str,
  screen: Screen,
  plays: [Play],
  order: [Int],
  now: Moment,
) -> List<Receipt> {
  claim counts_only_new_time(old state, state, screen_id, screen, now)

  venue = Venue(state, screen)
  var receipts = List<(Int, Receipt)>()
  for at in order {
    // Each play is counted only after the one before, so their seconds don't overlap.
    invariant counts_only_new_time(old state, state, screen_id, screen, now)

    receipt = count_play(edit state, screen_id, venue, plays[at], now)
    receipts.push((at, receipt))
  }

  receipts.sort_by(((at, _)) => at)
  receipts.map(((_, receipt)) => receipt)
}

fn report(caller: SignedIn<Text>, request: Request, sent: Report) -> Response {
  oldest_first =
    List.filled_by(sent.plays.size, at => at).sorted_by(at => sent.plays[at].started_at)
  database.write(request, caller, (state, tx) => {
    (id, screen) = access.own_screen(state, tx.user_id)
    http.json_of(200, Receipts {
      plays: count_plays(edit state, id, screen, sent.plays, oldest_first, tx.now),
    })
  })
}
