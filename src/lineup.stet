// Gathers what the planner needs to know about one screen at one instant.
import random
import zone { Zone }
import ./ledger { Venue }
import ./opening { Opening }
import ./planner { Candidate, Demand, Progress }
import ./schedule { day_seconds, Schedule }
import ./state { Campaign, Notice, Screen, State }
import ./timeline {
  Brand, can_follow, clash, Gap, has_each_campaign_once, Item, keeps_rivals_apart, keeps_spacing,
  keeps_times, Seconds, Slot,
}

// What the screen shows just before the new loop.
pub type Preceding = unknown | no_campaign | campaign(Text)

// Whether the new loop may open with this advertiser. If the screen hasn't said what it's showing,
// that could be anyone.
pub spec fn Preceding.allows(self, state: State, advertiser_id: Str) -> Bool {
  match self {
    :unknown => every other: Text { not state.are_rivals(other, advertiser_id) }
    :no_campaign => true
    :campaign(id) => state.campaigns.row(id) is some(campaign)
      and not state.are_rivals(campaign.terms.advertiser, advertiser_id)
  }
}

// The instant that a campaign's gap runs from. A screen's clock may be ahead, but a play that it
// has reported is over.
pub spec fn Preceding.last_ended(
  self,
  state: State,
  campaign_id: Str,
  screen_id: Str,
  now: Int,
) -> Int {
  if self is :campaign(playing) and playing == campaign_id { return now }
  min(state.tallies.row((campaign_id, screen_id))?.last_ended else 0, now)
}

// A screen that can't reach the server goes on with its last loop, but for a day at most.
const longest_offline = day_seconds

data Poll { screen_id: Str, venue: Venue, now: Int, preceding: read Preceding }

// Notices keep to their own schedules, so that a closed shop can say when it opens.
const ignoring_hours = Opening {}

// Whether a clip of this length could be on air from start to end, anywhere in the new loop.
spec fn Poll.has_time_for(self, when: Schedule, opening: Opening, seconds: Int) -> Bool {
  any start in @now..=@now + @venue.screen.loop_seconds - seconds {
    opening.stays_on_air(when, @venue.local_zone, start, start + seconds)
  }
}

// Returns the seconds from now at which a clip goes on and off the air, or none if the loop has no
// time for it. If its hours or the store's have a break inside the loop, it gets the longest part.
fn Poll.time_for(self, when: Schedule, opening: Opening, seconds: Seconds) -> (Gap, Int)? {
  claim (result is not none) == @has_time_for(when, opening, seconds)
  claim if result is some((opens, lasts)) {
    0 <= lasts <= longest_offline
      and opening.stays_on_air(when, @venue.local_zone, @now + opens, @now + lasts)
      and (lasts == longest_offline
        or not when.is_on_air(@venue.local_zone, @now + lasts)
        or not opening.is_open(@venue.local_zone, @now + lasts))
      and opens + seconds <= min(lasts, @venue.screen.loop_seconds)
  }

  local_zone = @venue.local_zone
  (start, end) = opening.longest_run(when, local_zone, @now, @now + @venue.screen.loop_seconds)
  if end - start < seconds { return none }
  (Gap(start - @now), opening.on_air_until(when, local_zone, start, @now + longest_offline) - @now)
}

pub spec fn has_saved_categories(state: State, brand: Brand) -> Bool {
  state.advertisers.row(brand.id) is some(advertiser)
    and brand.categories == advertiser.categories.map(category => category)
}

fn brand_of(state: State, advertiser_id: Str) -> Brand {
  claim result.id == advertiser_id and has_saved_categories(state, result)

  advertiser = state.advertisers.get(advertiser_id) else panic("an advertiser is never removed")
  Brand { id: advertiser_id, categories: advertiser.categories.map(category => category) }
}

fn Poll.for_campaign(self, state: State, id: Str, campaign: Campaign) -> Candidate? {
  proved require state.campaigns.row(id) == some(campaign)
  proved require campaign.stopped_at is none and campaign.terms.covers(@venue.screen.store)
  claim if result is some(candidate) {
    candidate.item.source is :campaign(source)
      and source == id
      and @is_as_saved(state, candidate.item)
  }

  // If there's time for its clip, it asks for what it's promised by the end of the new loop.
  claim (result is not none)
    == @has_time_for(campaign.terms.schedule, @venue.opening, campaign.terms.seconds)
  claim if result is some(candidate) {
    due = ledger.seconds_due(campaign, @venue, 0, @now + @venue.screen.loop_seconds)
    candidate.demand is some(asked)
      and asked.share == campaign.terms.share_percent.units
      and asked.airtime
        == ledger.seconds_due(campaign, @venue, @now, @now + @venue.screen.loop_seconds)
      and asked.total.promised == due * asked.share / 10_000
      and asked.total.delivered == (state.tallies.row((id, @screen_id))?.delivered else 0)
  }

  terms = campaign.terms
  (opens, lasts) = try @time_for(terms.schedule, @venue.opening, terms.seconds)

  // The clip that's on the screen hasn't been reported yet, so its whole gap is still to come.
  tally = state.tally(id, @screen_id)
  is_on_screen = @preceding is :campaign(playing) and playing == id
  rested = if is_on_screen { 0 } else { max(@now - tally.last_ended, 0) }
  item = Item {
    source: :campaign(id),
    seconds: terms.seconds,
    file: terms.file.sha256,
    brand: brand_of(state, terms.advertiser),
    min_gap: terms.min_gap_seconds,
    wait: Gap(max(terms.min_gap_seconds - rested, opens)),
    lasts,
  }

  end = @now + @venue.screen.loop_seconds
  demand = Demand {
    share: terms.share_percent.units,
    airtime: ledger.airtime(campaign, @venue, @now, end),
    total: Progress {
      promised: ledger.promised(campaign, @venue, 0, end),
      delivered: tally.delivered,
    },
    this_hour: Progress {
      promised: ledger.promised(campaign, @venue, ledger.hour_start(@now), end),
      delivered: tally.in_hour_of(@now),
    },
  }

  Candidate { item, demand }
}

fn Poll.campaigns(self, state: State, now: Moment) -> List<Candidate> {
  claim every each in result { @is_as_saved(state, each.item) }
  claim has_each_campaign_once(result.map(each => each.item))

  booked = state.campaigns_in(@venue.screen.store, now)
  var candidates = List<Candidate>()
  for at, (id, campaign) in booked {
    invariant every each in candidates {
      every later in at..booked.size {
        each.item.source is :campaign(source) and source != booked[later].0
      }
    }

    if @for_campaign(state, id, campaign) is some(candidate) { candidates.push(candidate) }
  }

  candidates
}

fn Poll.for_notice(self, state: State, id: Str, notice: Notice) -> Candidate? {
  proved require state.notices.row((@venue.screen.store, id)) == some(notice)
  claim (result is not none) == @has_time_for(notice.schedule, ignoring_hours, notice.seconds)
  claim if result is some(candidate) {
    candidate.item.source is :notice(_, _) and @is_as_saved(state, candidate.item)
  }

  (opens, lasts) = try @time_for(notice.schedule, ignoring_hours, notice.seconds)
  Candidate {
    item: Item {
      source: :notice(id, notice.text),
      seconds: notice.seconds,
      file: notice.file?.sha256,
      wait: opens,
      lasts,
    },
  }
}

// The notices are shuffled, so that each gets its turns when they don't all fit.
fn Poll.notices(self, state: State) -> List<Candidate> {
  claim every each in result {
    each.item.source is :notice(_, _) and @is_as_saved(state, each.item)
  }

  var notices = List<Candidate>()
  for ((_, id), notice) in state.notices.all().under(@venue.screen.store).to_list() {
    if @for_notice(state, id, notice) is some(candidate) { notices.push(candidate) }
  }

  var rng = random.new(u64.wrap(@now))
  rng.shuffle(edit notices)
  notices
}

// Where notices and clips can't share a loop, the notices have one loop of every four instead.
// Which one is by chance, since a fixed cycle could fall into step with a screen's polls.
fn Poll.notices_give_way(self) -> Bool {
  (number, cycle) = (@now.floor_div(@venue.screen.loop_seconds), planner.notice_cycle)

  // The shuffle's seed would favor some notices.
  var rng = random.new(~u64.wrap(number.floor_div(cycle)))
  rng.below(cycle) != number.floor_mod(cycle)
}

// Returns the id of one of this advertiser's rivals, if it has any.
fn first_rival(state: State, brand: Brand) -> Text? {
  proved require has_saved_categories(state, brand)
  claim if result is some(id) {
    state.are_rivals(id, brand.id)
  } else {
    every id: Text { not state.are_rivals(id, brand.id) }
  }

  for at, category in brand.categories {
    invariant every id: Text {
      if id != brand.id and state.advertisers.row(id) is some(other) {
        every i in 0..at {
          every each in other.categories { each != brand.categories[i] }
        }
      }
    }

    for row in state.advertisers.all_with_key(it => it.category, category) {
      if row.key() != brand.id { return row.key() }
    }
  }

  none
}

// Returns the advertisers whose rivals mustn't open the loop. If the screen hasn't said, one rival
// of each candidate stands for everyone.
fn Poll.follows(self, state: State, candidates: [Candidate]) -> List<Brand> {
  proved require every each in candidates {
    if each.item.brand is some(brand) { has_saved_categories(state, brand) }
  }

  claim every each in candidates {
    if each.item.brand is some(brand) {
      can_follow(result, brand) == @preceding.allows(state, brand.id)
    }
  }

  match @preceding {
    :no_campaign => []
    :campaign(id) => {
      campaign = state.campaigns.get(id) else panic("the route has checked the id")
      [brand_of(state, campaign.terms.advertiser)]
    }
    :unknown => {
      var rivals = List<Brand>()
      for at, each in candidates {
        invariant every rival in rivals { has_saved_categories(state, rival) }
        invariant every i in 0..at {
          if candidates[i].item.brand is some(brand) and can_follow(rivals, brand) {
            @preceding.allows(state, brand.id)
          }
        }

        brand = each.item.brand else continue
        if first_rival(state, brand) is some(id) { rivals.push(brand_of(state, id)) }
      }

      rivals
    }
  }
}

pub proof fn saved_brands_clash_as_rivals(state: State, a: Brand, b: Brand) {
  about has_saved_categories(state, a), has_saved_categories(state, b)

  require has_saved_categories(state, a), has_saved_categories(state, b)

  claim clash(a, b) == state.are_rivals(a.id, b.id)
}

// An item says what's saved about its campaign or notice, and is on air after its `wait` for as
// long as it `lasts`.
pub spec fn is_as_saved(
  state: State,
  screen_id: Str,
  store_id: Str,
  opening: Opening,
  local_zone: Zone,
  now: Int,
  preceding: Preceding,
  item: Item,
) -> Bool {
  0 <= item.lasts <= longest_offline and match item.source {
    :campaign(id) => state.campaigns.row(id) is some(campaign)
      and campaign.stopped_at is none
      and campaign.terms.covers(store_id)
      and item.file is some(hash)
      and hash == campaign.terms.file.sha256
      and item.seconds == campaign.terms.seconds
      and item.brand is some(brand)
      and brand.id == campaign.terms.advertiser
      and has_saved_categories(state, brand)
      and opening.stays_on_air(
        campaign.terms.schedule,
        local_zone,
        now + item.wait,
        now + item.lasts,
      )
      and item.min_gap == campaign.terms.min_gap_seconds
      and now + item.wait >= preceding.last_ended(state, id, screen_id, now) + item.min_gap
    :notice(id, text) => state.notices.row((store_id, id)) is some(notice)
      and text == notice.text
      and item.file == notice.file?.sha256
      and item.seconds == notice.seconds
      and item.brand is none
      and notice.schedule.stays_on_air(local_zone, now + item.wait, now + item.lasts)
  }
}

spec fn Poll.is_as_saved(self, state: State, item: Item) -> Bool {
  Venue { screen, opening, local_zone } = @venue
  is_as_saved(state, @screen_id, screen.store, opening, local_zone, @now, @preceding, item)
}

pub fn next_loop(
  state: State,
  screen_id: Str,
  screen: Screen,
  now: Moment,
  preceding: Preceding,
) -> List<Slot> {
  claim result.sum(slot => slot.seconds) == screen.loop_seconds
  claim every slot in result {
    if slot.item is some(item) and item.file is some(hash) {
      state.downloads.row(screen_id) is some(confirmed) and confirmed.has(hash)
    }
  }

  claim every slot in result {
    if slot.item is some(item) {
      is_as_saved(
        state,
        screen_id,
        screen.store,
        state.opening_for(screen),
        state.zone_of(screen.store),
        now.seconds(),
        preceding,
        item,
      )
    }
  }

  claim keeps_times(result) and keeps_spacing(result, screen.loop_seconds)
  claim every slot in result {
    slot.seconds > 0 and if slot.item is some(item) { slot.seconds == item.seconds }
  }

  claim keeps_rivals_apart(result, [])
  claim if result.first()?.brand() is some(opener) { preceding.allows(state, opener.id) }

  poll = Poll { screen_id, venue: Venue(state, screen), now: now.seconds(), preceding }
  campaigns = poll.campaigns(state, now)
  follows = poll.follows(state, campaigns)
  candidates = campaigns + poll.notices(state)
  prove has_each_campaign_once(candidates.map(each => each.item))

  downloaded = state.files_on(screen_id)
  planner.compose(screen.loop_seconds, candidates, downloaded, follows, poll.notices_give_way())
}
