// The stored data, and the rules that every change to it has to pass. Rows are kept in memory, and
// each change is synced to disk before its response is sent.
import json { Json }
import time { Date }
import tzdata
import zone { Zone }
import server/saved_state { Tx }
import server/store
import ./ledger { Tally }
import ./media { File }
import ./opening { HoursChange, Opening }
import ./schedule { Schedule }
import ./timeline { Gap, Seconds }

// The lowest role that an admin has. Each one's is higher than those of the admins before them.
pub const admin_role = 1

// A screen's clock may be this far ahead. Without a limit, one wrong date would move its reports
// past every real play.
pub const clock_slack = 60

pub type Name = Text where 1 <= it.char_count() <= 200
pub type ZoneName = Text where tzdata.load(it) is not none, "must be a name such as Europe/Paris"

// One of the chain's shops.
pub data Store { name: Name, time_zone: ZoneName }

// What a person may do. `manages` has the ids of stores. An admin's rights come from their role.
pub data Rights { is_marketer: Bool, manages: List<Text> }

// `caller_id` is who the screen's current key signs in as. One that's `always_on` ignores its
// store's opening hours.
pub data Screen {
  store: Text,
  name: Name,
  loop_seconds: Seconds,
  caller_id: Text,
  added_at: Moment,
  retired_at: Moment? = none,
  always_on: Bool = false,
}

pub data ScreenIndexes { store: store.Index<Text>, caller_id: store.Index<Text> }

pub ScreenIndexes is store.Indexes<Text, Screen> {
  fn add_keys(edit self, _id: Text, screen: Screen) {
    @store.add(screen.store)
    if screen.retired_at is none { @caller_id.add_unique(screen.caller_id) }
  }
}

// A category has only one spelling, so that "Cola" and "cola " can't hide a rivalry.
pub type Category = Text
  where 1 <= it.size <= 60 and it.bytes.all(c => c is 'a'..='z' | '0'..='9' | '-'),
    "must be lower-case letters, digits and hyphens"

pub type Categories = List<Category> where it.size <= 20
pub data Advertiser { name: Name, categories: Categories }
pub data AdvertiserIndexes { category: store.Index<Text> }

pub AdvertiserIndexes is store.Indexes<Text, Advertiser> {
  fn add_keys(edit self, _id: Text, advertiser: Advertiser) {
    claim every key: Text {
      @category.has(key)
        == ((old @category).has(key) or advertiser.categories.any(category => category == key))
    }

    for category in advertiser.categories { @category.add(category) }
  }
}

pub type Percent = Decimal(2)
pub type Share = Percent where 0 < it <= 100

pub type StoreIds = List<Text>
  where not it.is_empty(), "can't be empty. Leave it out for all stores"

// What a marketer books. `min_gap_seconds` is the least time from the end of one play of the clip
// to the start of the next, and `stores` is none for every store, including those added later.
pub data Terms is Json {
  name: Name,
  advertiser: Text,
  file: File,
  seconds: Seconds,
  share_percent: Share,
  min_gap_seconds: Gap = 0,
  schedule: Schedule,
  stores: StoreIds? = none,
}

pub fn Terms.covers(self, store_id: Str) -> Bool {
  claim result
    == if @stores is some(ids) {
      any id in ids { id == store_id }
    } else {
      true
    }

  @stores?.has(store_id) else true
}

// A change of a campaign's last day, with the day that it had until then.
pub data Move { at: Moment, old_last_day: Date }

// `terms` has the current last day, and `moves` has the earlier ones, in the order that it had
// them.
pub data Campaign {
  terms: Terms,
  booked_at: Moment,
  stopped_at: Moment? = none,
  moves: List<Move> = [],
}

// Whether this differs from `before` only in its last day, and in a record of moving that `now`.
pub fn Campaign.is_moved_from(self, before: Campaign, now: Moment) -> Bool {
  (was, moved) = (before.terms.schedule, @terms.schedule)
  moved.first_day == was.first_day
    and moved.hours == was.hours
    and self == Campaign {
      ..before,
      terms: Terms { ..before.terms, schedule: moved },
      moves: before.moves + [Move { at: now, old_last_day: was.last_day }],
    }
}

pub data CampaignIndexes { runs_until: store.Index<Date> }

pub CampaignIndexes is store.Indexes<Text, Campaign> {
  fn add_keys(edit self, _id: Text, campaign: Campaign) {
    if campaign.stopped_at is none { @runs_until.add(campaign.terms.schedule.last_day) }
  }
}

pub type NoticeText = Text where 1 <= it.char_count() <= 1_000

// The screen draws a notice's text itself, over its file if it has one.
pub data Notice is Json {
  text: NoticeText,
  file: File? = none,
  seconds: Seconds,
  schedule: Schedule,
}

pub type State {
  pub stores: store.Table<Text, Store> = store.Table(),
  pub people: store.Table<Text, Rights> = store.Table(),  // by member id
  pub screens: store.Table<Text, Screen, store.InMemory, ScreenIndexes> = store.Table(),
  pub advertisers: store.Table<Text, Advertiser, store.InMemory, AdvertiserIndexes> = store.Table(),
  pub campaigns: store.Table<Text, Campaign, store.InMemory, CampaignIndexes> = store.Table(),
  pub notices: store.Table<(Text, Text), Notice> = store.Table(),  // by store and id
  pub downloads: store.Table<Text, Set<Text>> = store.Table(),     // what each screen has confirmed
  pub tallies: store.Table<(Text, Text), Tally> = store.Table(),   // by campaign and screen
  // the end of each screen's last counted play
  pub reported_until: store.Table<Text, Int> = store.Table(),
  // by store, and numbered from 0 in the order that they were saved
  pub hours: store.Table<(Text, Int), HoursChange> = store.Table(),
}

pub State is store.Tables

pub fn State.may_market(self, user_id: Str, role: Int) -> Bool {
  role >= admin_role or (@people.get(user_id) is some(rights) and rights.is_marketer)
}

pub fn State.may_manage(self, user_id: Str, role: Int, store_id: Str) -> Bool {
  role >= admin_role or (@people.get(user_id) is some(rights) and rights.manages.has(store_id))
}

// Two different advertisers who have a saved category in common.
pub spec fn State.are_rivals(self, a: Str, b: Str) -> Bool {
  a != b
    and @advertisers.row(a) is some(one)
    and @advertisers.row(b) is some(other)
    and any category in one.categories { other.categories.has(category) }
}

// Returns the ids of the campaigns that may still play somewhere, now or later.
pub fn State.unfinished_campaigns(self, now: Moment) -> List<Text> {
  claim every id in result {
    @campaigns.row(id) is some(campaign) and campaign.stopped_at is none
  }

  claim every j in 0..result.size {
    every k in 0..j { result[j] != result[k] }
  }

  // An index doesn't promise to give a row only once, and a campaign's gap depends on that.
  Set.of(@campaigns.all_by(it => it.runs_until).from(schedule.earliest_date(now)).keys()).keys()
}

// Returns the unfinished campaigns that are booked for a store, with their ids.
pub fn State.campaigns_in(self, store_id: Str, now: Moment) -> List<(Text, Campaign)> {
  claim every (id, campaign) in result {
    @campaigns.row(id) == some(campaign)
      and campaign.stopped_at is none
      and campaign.terms.covers(store_id)
  }

  claim every j in 0..result.size {
    every k in 0..j { result[j].0 != result[k].0 }
  }

  // A campaign can list thousands of stores, so only those that are wanted are copied.
  @campaigns.get_all(@unfinished_campaigns(now).filter(id => {
    @campaigns.read(id, campaign => campaign.terms.covers(store_id)) == true
  }))
}

pub fn State.zone_of(self, store_id: Str) -> Zone {
  claim @stores.row(store_id) is some(saved)
    and identical(tzdata.load(saved.time_zone), some(result))

  shop = @stores.get(store_id) else panic("a store is never removed")
  tzdata.load(shop.time_zone) else panic("a ZoneName is a known zone")
}

// Returns the hours that a screen keeps to: its store's, or none if it's always on.
pub fn State.opening_for(self, screen: Screen) -> Opening {
  claim result.changes.size == if screen.always_on { 0 } else { @hours.count_under(screen.store) }
  claim every number in 0..result.changes.size {
    @hours.row((screen.store, number)) is some(saved) and identical(saved, result.changes[number])
  }

  if screen.always_on { return Opening {} }
  Opening {
    changes: List.filled_by(@hours.count_under(screen.store), number => {
      @hours.get((screen.store, number)) else panic("a store's hours are numbered with no gaps")
    }),
  }
}

// Returns the files that a screen has confirmed downloading.
pub fn State.files_on(self, screen_id: Str) -> Set<Text> { @downloads.get(screen_id) else Set() }

pub fn State.tally(self, campaign_id: Str, screen_id: Str) -> Tally {
  claim result
    == if @tallies.row((campaign_id, screen_id)) is some(saved) {
      saved
    } else {
      Tally { delivered: 0, in_last_hour: 0, last_ended: 0 }
    }

  @tallies.get((campaign_id, screen_id)) else Tally {}
}

// Returns the instant up to which a screen's time has been accounted for.
pub fn State.reports_reach(self, screen_id: Str) -> Int {
  claim result == (@reported_until.row(screen_id) else 0)

  @reported_until.get(screen_id) else 0
}

// Returns how much of a screen's time has been accounted for since `before`. For its first report,
// that starts when it was added.
pub fn State.newly_reported(self, before: State, screen_id: Str, screen: Screen) -> Int {
  from = max(before.reports_reach(screen_id), screen.added_at.seconds())
  max(@reports_reach(screen_id), from) - from
}

pub const database = saved_state.Database<State>.new()

pub State is saved_state.Stored {
  keeps_members = true

  fn rules(before: State, after: State, edit tx: Tx) {
    // A new table won't compile until it's listed here.
    State {
      stores,
      people,
      screens,
      advertisers,
      campaigns,
      notices,
      downloads,
      tallies,
      reported_until,
      hours,
    } = after

    is_admin = tx.role >= admin_role
    by_admin = stores.all_changes(before.stores, (_, _, _) => is_admin)
      and people.all_changes(before.people, (_, _, _) => is_admin)
      and screens.all_changes(before.screens, (_, _, _) => is_admin)
    kept_admin = tx.keeps_rule("only an admin changes stores, people and screens", by_admin)
    proved require kept_admin

    // Promised seconds are worked out from the zone, so a new zone would rewrite them.
    zone_is_fixed = stores.all_changes(before.stores, (_, was, now) => {
      was is none or was?.time_zone == now?.time_zone
    })

    kept_zone = tx.keeps_rule("a store keeps its time zone", zone_is_fixed)
    proved require kept_zone

    // A promise runs between these times, so none of them may be backdated.
    service_is_fixed = screens.all_changes(before.screens, (_, was, now) => {
      screen = now else return false
      old_screen = was else return screen.added_at == tx.now and screen.retired_at is none
      old_screen.retired_at is none
        and (screen.retired_at is none or screen.retired_at == tx.now)
        and screen.store == old_screen.store
        and screen.added_at == old_screen.added_at
        and screen.loop_seconds == old_screen.loop_seconds
        and screen.always_on == old_screen.always_on
    })

    kept_service = tx.keeps_rule(
      "a screen's loop length, `always_on` and time in its store are never rewritten",
      service_is_fixed,
    )
    proved require kept_service

    is_marketer = before.may_market(tx.user_id, tx.role)
    by_marketer =
      advertisers.all_changes(before.advertisers, (_, _, now) => is_marketer and now is not none)
    kept_advertisers =
      tx.keeps_rule("only a marketer changes an advertiser, and nobody removes one", by_marketer)
    proved require kept_advertisers

    booked_by_marketer = campaigns.all_changes(before.campaigns, (_, _, _) => is_marketer)
    kept_booking = tx.keeps_rule("only a marketer changes a campaign", booked_by_marketer)
    proved require kept_booking

    only_stopped_or_moved = campaigns.all_changes(before.campaigns, (_, was, now) => {
      campaign = now else return false
      old_campaign = was
        else return campaign == Campaign { terms: campaign.terms, booked_at: tx.now }
      old_campaign.stopped_at is none
        and (campaign == Campaign { ..old_campaign, stopped_at: tx.now }
          or campaign.is_moved_from(old_campaign, tx.now))
    })

    kept_terms = tx.keeps_rule(
      "a campaign can be stopped or have its last day moved, but isn't backdated or rewritten",
      only_stopped_or_moved,
    )
    proved require kept_terms

    by_manager = notices.all_changes(before.notices, ((store_id, _), _, _) => {
      before.may_manage(tx.user_id, tx.role, store_id)
    })

    kept_notices = tx.keeps_rule("only a store's managers change its notices", by_manager)
    proved require kept_notices

    hours_by_manager = hours.all_changes(before.hours, ((store_id, _), _, _) => {
      before.may_manage(tx.user_id, tx.role, store_id)
    })

    kept_hours = tx.keeps_rule("only a store's managers change its hours", hours_by_manager)
    proved require kept_hours

    only_added = hours.all_changes(before.hours, ((store_id, number), was, now) => {
      was is none and now?.since == tx.now and number == before.hours.count_under(store_id)
    })

    kept_past_hours =
      tx.keeps_rule("new hours follow the old, and are never backdated or rewritten", only_added)
    proved require kept_past_hours

    // A new key may be for another player, which has none of the old one's files.
    starts_empty = screens.all_changes(before.screens, (id, was, now) => {
      was is none or was?.caller_id == now?.caller_id or not downloads.has(id)
    })

    kept_empty = tx.keeps_rule("confirmed files don't pass to a screen's new key", starts_empty)
    proved require kept_empty

    own = before.screens.find(it => it.caller_id, tx.user_id)
    own_screen = own?.0

    // An admin may make it confirm its files again, but can't confirm any for it.
    by_screen = downloads.all_changes(
      before.downloads,
      (id, _, now) => own_screen == id or (is_admin and now is none),
    )
      and reported_until.all_changes(before.reported_until, (id, _, _) => own_screen == id)
      and tallies.all_changes(before.tallies, ((_, id), _, _) => own_screen == id)
    kept_own = tx.keeps_rule("a screen speaks only for itself", by_screen)
    proved require kept_own

    only_grows = tallies.all_changes(before.tallies, (_, was, now) => {
      (now?.delivered else 0) >= (was?.delivered else 0)
    })

    kept_delivered = tx.keeps_rule("delivered seconds are never taken back", only_grows)
    proved require kept_delivered

    moves_on = reported_until.all_changes(before.reported_until, (id, _, now) => {
      now is some(reach) and before.reports_reach(id) <= reach <= tx.now.seconds() + clock_slack
    })

    kept_reach = tx.keeps_rule("a screen's reports never go back, or into the future", moves_on)
    proved require kept_reach

    new_time = if own is some((id, screen)) { after.newly_reported(before, id, screen) } else { 0 }
    fits_in_new_time = tallies.total_change(before.tallies, ledger.delivered) <= new_time
    kept_new_time =
      tx.keeps_rule("seconds are delivered only in time that wasn't yet reported", fits_in_new_time)
    proved require kept_new_time
  }
}
