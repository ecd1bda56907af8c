// The seconds that a campaign has been promised and delivered so far, in all and on each screen.
import error
import json { Json }
import zone { Zone }
import server/http { Request, SignedIn }
import server/verbs { Verbs }
import ./access
import ./ledger
import ./opening { Opening }
import ./state { Campaign, database, Screen, State }

pub fn add_routes(edit router: http.Router<Text>) { router.read("GET /campaigns/:id/report", show) }

// Why a screen can't play the clip. A loop is too short if it can't hold the clip and its gap.
type Obstacle = not_downloaded | loop_too_short | store_closed

data ScreenLine {
  screen: Text,
  store: Text,
  promised_seconds: Int,
  delivered_seconds: Int,
  shortfall_seconds: Int,
  obstacle: Obstacle?,
}

// The shortfall is the sum of the screens' own, so extra plays in one shop don't hide it in
// another.
data Report is Json {
  campaign: Text,
  as_of: Moment,
  promised_seconds: Int,
  delivered_seconds: Int,
  shortfall_seconds: Int,
  screens: List<ScreenLine>,
}

fn obstacle(
  state: State,
  campaign: Campaign,
  screen_id: Str,
  screen: Screen,
  opening: Opening,
  local_zone: Zone,
  now: Moment,
) -> Obstacle? {
  terms = campaign.terms
  if terms.seconds + terms.min_gap_seconds > screen.loop_seconds { return :loop_too_short }
  if opening.shuts_out(terms.schedule, local_zone, now.seconds()) { return :store_closed }
  if state.downloads.read(screen_id, files => files.has(terms.file.sha256)) == true {
    none
  } else {
    :not_downloaded
  }
}

fn screen_lines(state: State, id: Str, campaign: Campaign, now: Moment) -> List<ScreenLine> {
  is_unfinished = state.unfinished_campaigns(now).has(id)
  var lines = List<ScreenLine>()
  for store in state.stores.all().keys() {
    if not campaign.terms.covers(store) { continue }
    local_zone = state.zone_of(store)
    for (screen_id, screen) in state.screens.all_with_key(it => it.store, store).to_list() {
      opening = state.opening_for(screen)
      promised = ledger.promised(campaign, screen, opening, local_zone, 0, now.seconds())
      delivered = state.tally(id, screen_id).delivered
      may_play = is_unfinished and screen.retired_at is none
      if promised == 0 and delivered == 0 and not may_play { continue }
      lines.push(ScreenLine {
        screen: screen_id,
        store,
        promised_seconds: promised,
        delivered_seconds: delivered,
        shortfall_seconds: max(promised - delivered, 0),
        obstacle: if may_play {
          obstacle(state, campaign, screen_id, screen, opening, local_zone, now)
        } else {
          none
        },
      })
    }
  }

  lines
}

fn show(caller: SignedIn<Text>, request: Request, id: Str) -> Report {
  now = Clock.now().round_down(1s)
  database.read(request, state => {
    access.require_marketer(state, caller)
    screens = screen_lines(state, id, error.found(state.campaigns.get(id)), now)
    Report {
      campaign: id,
      as_of: now,
      promised_seconds: screens.sum(line => line.promised_seconds),
      delivered_seconds: screens.sum(line => line.delivered_seconds),
      shortfall_seconds: screens.sum(line => line.shortfall_seconds),
      screens,
    }
  })
}
