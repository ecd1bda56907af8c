// The seconds that a campaign has been promised and delivered so far, in all and on each screen.
import error
import json { Json }
import server/http { Request, SignedIn }
import server/verbs { Verbs }
import ./access
import ./ledger { Venue }
import ./planner
import ./state { Campaign, database, State }

pub fn add_routes(edit router: http.Router<Text>) { router.read("GET /campaigns/:id/report", show) }

// Why a screen can't play the clip.
type Obstacle = not_downloaded | loop_too_short | store_closed

data ScreenLine {
  screen: Text,
  store: Text,
  promised_seconds: Int,
  delivered_seconds: Int,
  shortfall_seconds: Int,
  obstacle: Obstacle?,
}

// The shortfall is the sum of the screens' own, so extra plays in one shop don't hide it in
// another.
data Report is Json {
  campaign: Text,
  as_of: Moment,
  promised_seconds: Int,
  delivered_seconds: Int,
  shortfall_seconds: Int,
  screens: List<ScreenLine>,
}

fn obstacle(
  state: State,
  campaign: Campaign,
  screen_id: Str,
  venue: Venue,
  now: Moment,
) -> Obstacle? {
  terms = campaign.terms
  if not planner.fits_loop(terms.seconds, terms.min_gap_seconds, venue.screen.loop_seconds) {
    return :loop_too_short
  }

  if venue.opening.shuts_out(terms.schedule, venue.local_zone, now.seconds()) {
    return :store_closed
  }

  if state.downloads.read(screen_id, files => files.has(terms.file.sha256)) == true {
    none
  } else {
    :not_downloaded
  }
}

fn screen_lines(state: State, id: Str, campaign: Campaign, now: Moment) -> List<ScreenLine> {
  is_unfinished = state.unfinished_campaigns(now).has(id)
  var lines = List<ScreenLine>()
  for store in state.stores.all().keys() {
    if not campaign.terms.covers(store) { continue }
    ledger.each_venue(state, store, (screen_id, venue) => {
      promised = ledger.promised(campaign, venue, 0, now.seconds())
      delivered = state.tally(id, screen_id).delivered
      may_play = is_unfinished and venue.screen.retired_at is none
      if promised == 0 and delivered == 0 and not may_play { return }
      lines.push(ScreenLine {
        screen: screen_id,
        store,
        promised_seconds: promised,
        delivered_seconds: delivered,
        shortfall_seconds: max(promised - delivered, 0),
        obstacle: if may_play { obstacle(state, campaign, screen_id, venue, now) } else { none },
      })
    })
  }

  lines
}

fn show(caller: SignedIn<Text>, request: Request, id: Str) -> Report {
  now = Clock.now().round_down(1s)
  database.read(request, state => {
    access.require_marketer(state, caller)
    screens = screen_lines(state, id, error.found(state.campaigns.get(id)), now)
    Report {
      campaign: id,
      as_of: now,
      promised_seconds: screens.sum(line => line.promised_seconds),
      delivered_seconds: screens.sum(line => line.delivered_seconds),
      shortfall_seconds: screens.sum(line => line.shortfall_seconds),
      screens,
    }
  })
}
