// The seconds that a campaign is promised on a screen, and those that it's been given. Instants are
// whole seconds since 1970.
part proofs/ledger

import zone { Zone }
import ./opening { HoursChange, Opening }
import ./planner { whole_share }
import ./schedule { Schedule }
import ./state { Campaign, Screen, State }

// A screen, with the opening hours and the time zone that it keeps to. Only this module can make
// one, so they're always that screen's own.
pub type Venue {
  pub readonly screen: read Screen,
  pub readonly opening: Opening,
  pub readonly local_zone: Zone,
}

pub fn Venue.new(state: State, screen: Screen) -> Venue {
  from screen
  claim result.screen == screen
  claim identical(result.opening, state.opening_for(screen))
  claim identical(result.local_zone, state.zone_of(screen.store))

  Venue { screen, opening: state.opening_for(screen), local_zone: state.zone_of(screen.store) }
}

// Visits each of a store's screens, with its id.
pub fn each_venue(state: State, store_id: Str, visit: fn(Str, Venue)) {
  // Loading a zone parses it, so one is handed on from screen to screen.
  var local_zone = state.zone_of(store_id)
  for (id, screen) in state.screens.all_with_key(it => it.store, store_id).to_list() {
    venue = Venue { screen, opening: state.opening_for(screen), local_zone }
    visit(id, venue)
    local_zone = take venue.local_zone
  }
}

// Whether a second is in a campaign's dates and hours, by the last day that it had in that second.
spec fn is_scheduled(campaign: Campaign, local_zone: Zone, instant: Int) -> Bool {
  current = campaign.terms.schedule
  next_move = campaign.moves.first_where(each => instant < each.at.seconds())
    else return current.is_on_air(local_zone, instant)
  current.ending_on(next_move.old_last_day) is some(earlier)
    and earlier.is_on_air(local_zone, instant)
}

// Whether a campaign is due on a screen in this second. Nothing is due before it was booked or the
// screen was added, or after either was ended, or while the store is closed.
pub spec fn is_due(campaign: Campaign, venue: Venue, instant: Int) -> Bool {
  campaign.terms.covers(venue.screen.store)
    and is_scheduled(campaign, venue.local_zone, instant)
    and venue.opening.is_open(venue.local_zone, instant)
    and campaign.booked_at.seconds() <= instant
    and venue.screen.added_at.seconds() <= instant
    and if campaign.stopped_at is some(stopped) { instant < stopped.seconds() }
    and if venue.screen.retired_at is some(retired) { instant < retired.seconds() }
}

pub spec fn seconds_due(campaign: Campaign, venue: Venue, from: Int, until: Int) -> Int {
  claim 0 <= result <= max(until - max(from, venue.screen.added_at.seconds()), 0)
  decreases until - from

  if until <= from { return 0 }
  seconds_due(campaign, venue, from, until - 1)
    + if is_due(campaign, venue, until - 1) { 1 } else { 0 }
}

// Counts the seconds between two instants in which the campaign was due on the screen.
pub fn airtime(campaign: Campaign, venue: Venue, from: Int, until: Int) -> Int {
  claim result == seconds_due(campaign, venue, from, until)

  if not campaign.terms.covers(venue.screen.store) { return 0 }

  start = max(from, max(campaign.booked_at, venue.screen.added_at).seconds())
  end = min(
    campaign.stopped_at?.seconds() else until,
    venue.screen.retired_at?.seconds() else until,
  )
  proof due_is_scheduled_between(campaign, venue, from, until, start, end)
  scheduled_airtime(campaign, venue, start, min(end, until))
}

// Counts the open seconds in a campaign's dates and hours. Each of its last days has the time
// until it was moved.
fn scheduled_airtime(campaign: Campaign, venue: Venue, from: Int, until: Int) -> Int {
  claim result == seconds_scheduled(campaign, venue, from, until)

  current = campaign.terms.schedule
  var total = 0, at = from
  for number, move in campaign.moves {
    invariant from <= at <= max(from, until)
      and total == seconds_scheduled(campaign, venue, from, at)
    invariant at >= until or every done in 0..number { campaign.moves[done].at.seconds() <= at }

    end = min(move.at.seconds(), until)
    if end <= at { continue }
    earlier = current.ending_on(move.old_last_day) else panic("a first day never changes")
    proof schedule_in_force_is_counted(campaign, venue, earlier, from, at, end)
    total += venue.opening.airtime(earlier, venue.local_zone, at, end)
    at = end
  }

  proof schedule_in_force_is_counted(campaign, venue, current, from, at, max(at, until))
  total + venue.opening.airtime(current, venue.local_zone, at, until)
}

// Stopping a campaign or retiring a screen doesn't change what was due before then.
pub proof fn ending_keeps_the_past(
  campaign: Campaign,
  venue: Venue,
  now: Moment,
  from: Int,
  until: Int,
) {
  require until <= now.seconds()
  claim if campaign.stopped_at is none {
    seconds_due(Campaign { ..campaign, stopped_at: now }, venue, from, until)
      == seconds_due(campaign, venue, from, until)
  }

  claim if venue.screen.retired_at is none {
    retired = Screen { ..venue.screen, retired_at: now }
    seconds_due(campaign, Venue { ..venue, screen: retired }, from, until)
      == seconds_due(campaign, venue, from, until)
  }

  decreases until - from

  if from < until { ending_keeps_the_past(campaign, venue, now, from, until - 1) }
}

// Nor does saving new hours. A play is given only seconds that were due, so that covers it too.
pub proof fn new_hours_keep_the_past(
  campaign: Campaign,
  venue: Venue,
  after: Opening,
  new: HoursChange,
  from: Int,
  until: Int,
) {
  require identical(after.changes, venue.opening.changes + [new]), until <= new.since.seconds()
  claim seconds_due(campaign, Venue { ..venue, opening: after }, from, until)
    == seconds_due(campaign, venue, from, until)
  decreases until - from

  if from < until {
    new_hours_keep_the_past(campaign, venue, after, new, from, until - 1)
  }
}

// Nor does moving its last day, even if the old day or the new one is already over.
pub proof fn moving_keeps_the_past(
  before: Campaign,
  after: Campaign,
  venue: Venue,
  now: Moment,
  from: Int,
  until: Int,
) {
  require after.is_moved_from(before, now), until <= now.seconds()
  claim seconds_due(after, venue, from, until) == seconds_due(before, venue, from, until)
  decreases until - from

  if from < until {
    moving_keeps_the_past(before, after, venue, now, from, until - 1)
  }
}

// From its latest move on, a campaign is due just as if it had been booked with its new last day.
pub proof fn new_day_applies_from_the_move(campaign: Campaign, venue: Venue, instant: Int) {
  require every move in campaign.moves { move.at.seconds() <= instant }
  claim is_due(campaign, venue, instant)
    == is_due(Campaign { ..campaign, moves: [] }, venue, instant)
}

// `from` is 0 for all that has been promised.
pub fn promised(campaign: Campaign, venue: Venue, from: Int, until: Int) -> Size {
  claim result
    == seconds_due(campaign, venue, from, until) * campaign.terms.share_percent.units / 10_000

  airtime(campaign, venue, from, until) * campaign.terms.share_percent.units / whole_share
}

pub fn hour_start(instant: Int) -> Int { instant - instant.floor_mod(3_600) }

// What a screen has delivered of one campaign. `in_last_hour` is the part from plays that ended in
// the same hour of the clock as the last one did.
pub data Tally { delivered: Size = 0, in_last_hour: Size = 0, last_ended: Int = 0 }

// A proof follows a table's total more easily by a function's name than by a closure.
pub fn delivered(tally: Tally) -> Int { tally.delivered }

pub fn Tally.in_hour_of(self, instant: Int) -> Size {
  if hour_start(@last_ended) == hour_start(instant) { @in_last_hour } else { 0 }
}

pub fn Tally.add(edit self, seconds: Size, ended: Int) {
  @in_last_hour = @in_hour_of(ended) + seconds
  @delivered += seconds
  @last_ended = ended
}
