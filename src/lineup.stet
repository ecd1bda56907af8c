// Gathers what the planner needs to know about one screen at one instant.
import random
import zone { Zone }
import ./ledger
import ./planner { Candidate, Demand, Progress }
import ./schedule { day_seconds, Schedule }
import ./state { Campaign, Screen, State }
import ./timeline { Brand, can_follow, clash, Gap, Item, keeps_rivals_apart, Slot }

// What the screen shows just before the new loop.
pub type Preceding = unknown | no_campaign | campaign(Text)

// Whether the new loop may open with this advertiser. If the screen hasn't said what it's showing,
// that could be anyone.
pub spec fn Preceding.allows(self, state: State, advertiser_id: Str) -> Bool {
  match self {
    :unknown => every other: Text { not state.are_rivals(other, advertiser_id) }
    :no_campaign => true
    :campaign(id) => state.campaigns.row(id) is some(campaign)
      and not state.are_rivals(campaign.terms.advertiser, advertiser_id)
  }
}

// A screen that can't reach the server goes on with its last loop, but for a day at most.
const longest_offline = day_seconds

data Poll {
  screen_id: Str,
  screen: read Screen,
  local_zone: Zone,
  now: Int,
  preceding: read Preceding,
}

// Returns how many more seconds the schedule allows without a break.
fn Poll.time_left(self, when: Schedule) -> Int {
  when.on_air_until(@local_zone, @now, @now + longest_offline) - @now
}

pub spec fn has_saved_categories(state: State, brand: Brand) -> Bool {
  state.advertisers.row(brand.id) is some(advertiser)
    and brand.categories == advertiser.categories.map(category => category)
}

fn brand_of(state: State, advertiser_id: Str) -> Brand {
  claim result.id == advertiser_id and has_saved_categories(state, result)

  advertiser = state.advertisers.get(advertiser_id) else panic("an advertiser is never removed")
  Brand { id: advertiser_id, categories: advertiser.categories.map(category => category) }
}

fn Poll.for_campaign(self, state: State, id: Str, campaign: Campaign) -> Candidate? {
  proved require state.campaigns.row(id) == some(campaign)
  claim if result is some(candidate) {
    candidate.item.source is :campaign(_) and is_as_booked(state, candidate.item)
  }

  terms = campaign.terms
  lasts = @time_left(terms.schedule)
  if lasts < terms.seconds { return none }

  // The clip that's on the screen hasn't been reported yet, so its whole gap is still to come.
  tally = state.tally(id, @screen_id)
  is_on_screen = @preceding is :campaign(playing) and playing == id
  rested = if is_on_screen { 0 } else { max(@now - tally.last_ended, 0) }
  item = Item {
    source: :campaign(id),
    seconds: terms.seconds,
    file: terms.file.sha256,
    brand: brand_of(state, terms.advertiser),
    min_gap: terms.min_gap_seconds,
    wait: Gap(max(terms.min_gap_seconds - rested, 0)),
    lasts,
  }

  end = @now + @screen.loop_seconds
  demand = Demand {
    share: terms.share_percent.units,
    total: Progress {
      promised: ledger.promised(campaign, @screen, @local_zone, 0, end),
      delivered: tally.delivered,
    },
    this_hour: Progress {
      promised: ledger.promised(campaign, @screen, @local_zone, ledger.hour_start(@now), end),
      delivered: tally.in_hour_of(@now),
    },
  }

  Candidate { item, demand }
}

// The notices are shuffled, so that each gets its turns when they don't all fit.
fn Poll.notices(self, state: State) -> List<Candidate> {
  claim every each in result {
    each.item.source is :notice(_, _) and each.item.brand is none
  }

  var notices = state.notices.all()
    .under(@screen.store)
    .to_list()
    .filter_map((((_, id), notice)) => {
      lasts = @time_left(notice.schedule)
      if lasts < notice.seconds { return none }
      Candidate {
        item: Item {
          source: :notice(id, notice.text),
          seconds: notice.seconds,
          file: notice.file?.sha256,
          lasts,
        },
      }
    })

  var rng = random.new(u64.wrap(@now))
  rng.shuffle(edit notices)
  notices
}

// Returns the id of one of this advertiser's rivals, if it has any.
fn first_rival(state: State, brand: Brand) -> Text? {
  proved require has_saved_categories(state, brand)
  claim if result is some(id) {
    state.are_rivals(id, brand.id)
  } else {
    every id: Text { not state.are_rivals(id, brand.id) }
  }

  for at, category in brand.categories {
    invariant every id: Text {
      if id != brand.id and state.advertisers.row(id) is some(other) {
        every i in 0..at {
          every each in other.categories { each != brand.categories[i] }
        }
      }
    }

    for row in state.advertisers.all_with_key(it => it.category, category) {
      if row.key() != brand.id { return row.key() }
    }
  }

  none
}

// Returns the advertisers whose rivals mustn't open the loop. If the screen hasn't said, one rival
// of each candidate stands for everyone.
fn Poll.follows(self, state: State, candidates: [Candidate]) -> List<Brand> {
  proved require every each in candidates {
    if each.item.brand is some(brand) { has_saved_categories(state, brand) }
  }

  claim every each in candidates {
    if each.item.brand is some(brand) {
      can_follow(result, brand) == @preceding.allows(state, brand.id)
    }
  }

  match @preceding {
    :no_campaign => []
    :campaign(id) => {
      campaign = state.campaigns.get(id) else panic("the route has checked the id")
      [brand_of(state, campaign.terms.advertiser)]
    }
    :unknown => {
      var rivals = List<Brand>()
      for at, each in candidates {
        invariant every rival in rivals { has_saved_categories(state, rival) }
        invariant every i in 0..at {
          if candidates[i].item.brand is some(brand) and can_follow(rivals, brand) {
            @preceding.allows(state, brand.id)
          }
        }

        brand = each.item.brand else continue
        if first_rival(state, brand) is some(id) { rivals.push(brand_of(state, id)) }
      }

      rivals
    }
  }
}

pub proof fn saved_brands_clash_as_rivals(state: State, a: Brand, b: Brand) {
  about has_saved_categories(state, a), has_saved_categories(state, b)

  require has_saved_categories(state, a), has_saved_categories(state, b)

  claim clash(a, b) == state.are_rivals(a.id, b.id)
}

// A campaign's item has its saved file and length, and its advertiser's saved categories.
spec fn is_as_booked(state: State, item: Item) -> Bool {
  if item.source is :campaign(id) {
    state.campaigns.row(id) is some(campaign)
      and item.file is some(hash)
      and hash == campaign.terms.file.sha256
      and item.seconds == campaign.terms.seconds
      and item.brand is some(brand)
      and brand.id == campaign.terms.advertiser
      and has_saved_categories(state, brand)
  }
}

pub fn next_loop(
  state: State,
  screen_id: Str,
  screen: Screen,
  now: Moment,
  preceding: Preceding,
) -> List<Slot> {
  claim result.sum(slot => slot.seconds) == screen.loop_seconds
  claim every slot in result {
    if slot.item is some(item) and item.file is some(hash) {
      state.downloads.row(screen_id) is some(confirmed) and confirmed.has(hash)
    }
  }

  claim every slot in result {
    if slot.item is some(item) { is_as_booked(state, item) }
  }

  claim keeps_rivals_apart(result, [])
  claim if result.first()?.brand() is some(opener) { preceding.allows(state, opener.id) }

  poll = Poll {
    screen_id,
    screen,
    local_zone: state.zone_of(screen.store),
    now: now.seconds(),
    preceding,
  }

  campaigns = state.campaigns_in(screen.store, now)
    .filter_map(((id, campaign)) => poll.for_campaign(state, id, campaign))
  follows = poll.follows(state, campaigns)
  prove every each in campaigns { is_as_booked(state, each.item) }
  candidates = campaigns + poll.notices(state)
  prove every each in candidates { is_as_booked(state, each.item) }
  prove every each in candidates {
    if each.item.brand is some(brand) and can_follow(follows, brand) {
      preceding.allows(state, brand.id)
    }
  }

  planner.compose(screen.loop_seconds, candidates, state.files_on(screen_id), follows)
}
