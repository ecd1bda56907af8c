// Gathers what the planner needs to know about one screen at one instant.
import random
import zone { Zone }
import ./ledger
import ./planner { Candidate, Demand, Progress }
import ./schedule { day_seconds, Schedule }
import ./state { Campaign, Screen, State }
import ./timeline { Brand, Gap, Item, keeps_rivals_apart, Slot }

// What the screen shows just before the new loop.
pub type Preceding = unknown | no_campaign | campaign(Text)

// A screen that can't reach the server goes on with its last loop, but for a day at most.
const longest_offline = day_seconds

data Poll {
  screen_id: Str,
  screen: read Screen,
  local_zone: Zone,
  now: Int,
  preceding: read Preceding,
}

// Returns how many more seconds the schedule allows without a break.
fn Poll.time_left(self, when: Schedule) -> Int {
  when.on_air_until(@local_zone, @now, @now + longest_offline) - @now
}

fn brand_of(state: State, advertiser_id: Str) -> Brand {
  advertiser = state.advertisers.get(advertiser_id) else panic("an advertiser is never removed")
  Brand { id: advertiser_id, categories: advertiser.categories.map(category => category) }
}

fn Poll.for_campaign(self, state: State, id: Str, campaign: Campaign) -> Candidate? {
  terms = campaign.terms
  lasts = @time_left(terms.schedule)
  if lasts < terms.seconds { return none }

  // The clip that's on the screen hasn't been reported yet, so its whole gap is still to come.
  tally = state.tally(id, @screen_id)
  is_on_screen = @preceding is :campaign(playing) and playing == id
  rested = if is_on_screen { 0 } else { max(@now - tally.last_ended, 0) }
  item = Item {
    source: :campaign(id),
    seconds: terms.seconds,
    file: terms.file.sha256,
    brand: brand_of(state, terms.advertiser),
    min_gap: terms.min_gap_seconds,
    wait: Gap(max(terms.min_gap_seconds - rested, 0)),
    lasts,
  }

  end = @now + @screen.loop_seconds
  demand = Demand {
    share: terms.share_percent.units,
    total: Progress {
      promised: ledger.promised(campaign, @screen, @local_zone, 0, end),
      delivered: tally.delivered,
    },
    this_hour: Progress {
      promised: ledger.promised(campaign, @screen, @local_zone, ledger.hour_start(@now), end),
      delivered: tally.in_hour_of(@now),
    },
  }

  Candidate { item, demand }
}

// The notices are shuffled, so that each gets its turns when they don't all fit.
fn Poll.notices(self, state: State) -> List<Candidate> {
  var notices = state.notices.all()
    .under(@screen.store)
    .to_list()
    .filter_map((((_, id), notice)) => {
      lasts = @time_left(notice.schedule)
      if lasts < notice.seconds { return none }
      Candidate {
        item: Item {
          source: :notice(id, notice.text),
          seconds: notice.seconds,
          file: notice.file?.sha256,
          lasts,
        },
      }
    })

  var rng = random.new(u64.wrap(@now))
  rng.shuffle(edit notices)
  notices
}

// Returns the advertisers whose rivals mustn't open the loop. If the screen hasn't said, it could
// be anyone. Two from each category then stand for them all, since a clip's advertiser is at most
// one.
fn Poll.follows(self, state: State, candidates: [Candidate]) -> List<Brand> {
  match @preceding {
    :no_campaign => []
    :campaign(id) => {
      campaign = state.campaigns.get(id) else panic("the route has checked the id")
      [brand_of(state, campaign.terms.advertiser)]
    }
    :unknown => {
      categories =
        Set.of(candidates.filter_map(each => each.item.brand).flat_map(brand => brand.categories))
      categories.keys().flat_map(category => {
        state.advertisers
          .all_with_key(it => it.category, category)
          .limit(2)
          .keys()
          .map(id => Brand { id, categories: [category] })
      })
    }
  }
}

// A campaign's item has its saved file and length, and its advertiser's saved categories.
spec fn is_as_booked(state: State, item: Item) -> Bool {
  if item.source is :campaign(id) {
    state.campaigns.row(id) is some(campaign)
      and item.file is some(hash)
      and hash == campaign.terms.file.sha256
      and item.seconds == campaign.terms.seconds
      and state.advertisers.row(campaign.terms.advertiser) is some(advertiser)
      and item.brand is some(brand)
      and brand.id == campaign.terms.advertiser
      and brand.categories == advertiser.categories.map(category => category)
  }
}

pub fn next_loop(
  state: State,
  screen_id: Str,
  screen: Screen,
  now: Moment,
  preceding: Preceding,
) -> List<Slot> {
  claim result.sum(slot => slot.seconds) == screen.loop_seconds
  claim every slot in result {
    if slot.item is some(item) and item.file is some(hash) {
      state.downloads.row(screen_id) is some(confirmed) and confirmed.has(hash)
    }
  }

  claim every slot in result {
    if slot.item is some(item) { is_as_booked(state, item) }
  }

  claim keeps_rivals_apart(result, [])

  poll = Poll {
    screen_id,
    screen,
    local_zone: state.zone_of(screen.store),
    now: now.seconds(),
    preceding,
  }

  campaigns = state.campaigns_in(screen.store, now)
    .filter_map(((id, campaign)) => poll.for_campaign(state, id, campaign))
  follows = poll.follows(state, campaigns)
  planner.compose(
    screen.loop_seconds,
    campaigns + poll.notices(state),
    state.files_on(screen_id),
    follows,
  )
}
