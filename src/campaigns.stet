// Booking and stopping campaigns, and moving their last days. The other terms can't be edited,
// since a report is worked out from them. To change them, a marketer stops it and books another.
import error
import json { Json }
import time { Date }
import server/http { Created, Reply, Request, Response, SignedIn }
import server/verbs { Verbs }
import ./access
import ./paging { Listing, Wanted }
import ./planner { whole_share }
import ./schedule
import ./state { Campaign, database, Move, State, Terms }

// Each poll looks at every campaign that hasn't finished.
const max_unfinished = 1_000

pub fn add_routes(edit router: http.Router<Text>) {
  router.write("POST /campaigns", book)
  router.read("GET /campaigns", list)
  router.read("GET /campaigns/:id", show)
  router.write("PUT /campaigns/:id/last_day", move_last_day)
  router.write("POST /campaigns/:id/stop", stop)
}

data CampaignView is Json { id: Text, terms: Terms, booked_at: Moment, stopped_at: Moment? }

fn view(id: Str, campaign: Campaign) -> CampaignView {
  Campaign { terms, booked_at, stopped_at, moves: _ } = campaign
  CampaignView { id, terms, booked_at, stopped_at }
}

// A clip of 10 seconds with 30 between its plays can't have more than a quarter of any loop.
fn spacing_allows_share(terms: Terms) -> Bool {
  terms.share_percent.units * (terms.seconds + terms.min_gap_seconds) <= whole_share * terms.seconds
}

fn require_not_past(last_day: Date, now: Moment) {
  error.check(last_day >= schedule.earliest_date(now), "its last day has passed", "in_the_past")
}

fn require_room(state: State, now: Moment) {
  if state.unfinished_campaigns(now).size >= max_unfinished {
    fail error.conflict("too many campaigns are running or waiting", code: "too_many_campaigns")
  }
}

fn book(caller: SignedIn<Text>, request: Request, terms: Terms) -> Response {
  database.write(request, caller, (state, tx) => {
    access.require_change_by_marketer(state, tx)
    error.check(state.advertisers.has(terms.advertiser), "no such advertiser", "unknown_advertiser")
    if terms.stores is some(ids) {
      error.check(ids.all(id => state.stores.has(id)), "no such store", "unknown_store")
    }

    require_not_past(terms.schedule.last_day, tx.now)
    error.check(
      spacing_allows_share(terms),
      "its spacing leaves no room for its share",
      "share_too_large",
    )
    require_room(state, tx.now)

    (id, campaign) = (tx.new_id(), Campaign { terms, booked_at: tx.now })
    state.campaigns.insert(id, campaign)
    Created(view(id, campaign)).respond()
  })
}

fn list(caller: SignedIn<Text>, request: Request, wanted: Wanted) -> Listing<CampaignView> {
  database.read(request, state => {
    access.require_marketer(state, caller)
    paging.listing(
      state.campaigns.all().page(wanted.from, wanted.limit, (id, row) => view(id, row))
    )
  })
}

fn show(caller: SignedIn<Text>, request: Request, id: Str) -> CampaignView {
  database.read(request, state => {
    access.require_marketer(state, caller)
    view(id, error.found(state.campaigns.get(id)))
  })
}

data NewLastDay is Json { last_day: Date }

fn move_last_day(caller: SignedIn<Text>, request: Request, id: Str, new: NewLastDay) -> Response {
  database.write(request, caller, (state, tx) => {
    access.require_change_by_marketer(state, tx)
    var campaign = error.found(state.campaigns.get(id))
    if campaign.stopped_at is not none {
      fail error.conflict("the campaign was stopped", code: "campaign_stopped")
    }

    require_not_past(new.last_day, tx.now)
    moved = campaign.terms.schedule.ending_on(new.last_day)
      else fail error.bad_request("it can't end before it starts", code: "before_first_day")
    old_last_day = campaign.terms.schedule.last_day

    // A campaign that has finished gave up its place.
    if old_last_day < schedule.earliest_date(tx.now) { require_room(state, tx.now) }

    if new.last_day != old_last_day {
      campaign.terms.schedule = moved
      campaign.moves.push(Move { at: tx.now, old_last_day })
      state.campaigns.put(id, campaign)
    }

    http.json_of(200, view(id, campaign))
  })
}

// Stopping it again changes nothing.
fn stop(caller: SignedIn<Text>, request: Request, id: Str) -> Response {
  database.write(request, caller, (state, tx) => {
    access.require_change_by_marketer(state, tx)
    var campaign = error.found(state.campaigns.get(id))
    if campaign.stopped_at is none {
      campaign.stopped_at = tx.now
      state.campaigns.put(id, campaign)
    }

    http.json_of(200, view(id, campaign))
  })
}
