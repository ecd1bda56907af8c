// A screen reports what it has played. Only totals are kept, and how far the screen's reports have
// reached. Time before that point is never counted again, so a report is safe to send twice.
import json { Json }
import zone { Zone }
import server/http { Request, Response, SignedIn }
import server/verbs { Verbs }
import ./access
import ./ledger
import ./state { database, Screen, State }
import ./timeline { Seconds }

// A screen's clock may be this far ahead. Without a limit, one wrong date would move its reports
// past every real play.
const clock_slack = 60

pub fn add_routes(edit router: http.Router<Text>) {
  router.with(http.Options { ..access.screens_only, max_body: 1 << 20 }, group => {
    group.write("POST /screen/plays", report)
  })
}

// `seconds` is how long it really played, which is less than the clip if it was cut off.
data Play { campaign: Text, started_at: Moment, seconds: Seconds }
type Plays = List<Play> where it.size <= 1_000, "can have at most 1,000 plays"
data Report is Json { plays: Plays }

// Each play has its own outcome, so that a bad one doesn't hold up a screen's queue of reports.
type Outcome =
  | counted
  | already_reported
  | unknown_campaign
  | longer_than_clip
  | in_future
  | off_schedule

data Receipt { outcome: Outcome, counted_seconds: Int = 0 }
data Receipts is Json { plays: List<Receipt> }

fn count_play(
  edit state: State,
  screen_id: Str,
  screen: Screen,
  local_zone: Zone,
  play: Play,
  now: Moment,
) -> Receipt {
  campaign = state.campaigns.get(play.campaign) else return Receipt { outcome: :unknown_campaign }
  if play.seconds > campaign.terms.seconds { return Receipt { outcome: :longer_than_clip } }

  start = play.started_at.seconds()
  end = start + play.seconds
  reached = state.reports_reach(screen_id)
  if end > now.seconds() + clock_slack { return Receipt { outcome: :in_future } }
  if end <= reached { return Receipt { outcome: :already_reported } }

  seconds = ledger.airtime(campaign, screen, local_zone, max(start, reached), end)
  if seconds == 0 { return Receipt { outcome: :off_schedule } }

  var tally = state.tally(play.campaign, screen_id)
  tally.add(seconds, end)
  state.tallies.put((play.campaign, screen_id), tally)
  state.reported_until.put(screen_id, end)
  Receipt { outcome: :counted, counted_seconds: seconds }
}

fn report(caller: SignedIn<Text>, request: Request, sent: Report) -> Response {
  oldest_first =
    List.filled_by(sent.plays.size, at => at).sorted_by(at => sent.plays[at].started_at)
  database.write(request, caller, (state, tx) => {
    (id, screen) = access.own_screen(state, caller)
    local_zone = state.zone_of(screen.store)
    var receipts = oldest_first.map(
      at => (at, count_play(edit state, id, screen, local_zone, sent.plays[at], tx.now))
    )
    receipts.sort_by(((at, _)) => at)
    http.json_of(200, Receipts { plays: receipts.map(((_, receipt)) => receipt) })
  })
}
