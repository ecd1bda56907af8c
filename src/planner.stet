// Composes one loop for one screen. `choose_plays`, in planner/contention.stet, takes these steps,
// and each may replace the loop that the one before it chose:
//
// 1. Everything takes turns, until nothing more is wanted or fits (turns.stet). That's the loop if
//    nothing was left out, or if the screen is overbooked.
// 2. The short notices sit out, if they may and a campaign needs the time (short_notices.stet).
// 3. Campaigns that are at most a little behind get what they're owed first (kept_shares.stet).
// 4. Time that campaigns don't have goes by the first of these that applies: lagging campaigns
//    catch up (catch_up.stet), make-up borrows, or a long notice borrows (loans.stet).
// 5. Make-up waits, if the loops after this one would go better for that (look_ahead.stet).
//
// Catching up and step 5 choose the loop as a whole (whole_loop.stet), and the rest fill it by
// turns. They all measure by shares.stet and scale.stet. Whichever decides, every order of plays
// comes from timeline.stet, which keeps it within the rules that `compose` claims.
part planner/catch_up
part planner/contention
part planner/kept_shares
part planner/loans
part planner/look_ahead
part planner/rehearsal
part planner/scale
part planner/shares
part planner/short_notices
part planner/turns
part planner/whole_loop

import ./arrangement { Packing }
import ./capacity
import ./knapsack { Offer }
import ./timeline {
  Brand, Cue, Gap, has_each_campaign_once, is_sound, Item, keeps_rivals_apart, keeps_spacing,
  keeps_times, Seconds, Slot, Stage,
}

pub const whole_share = 10_000  // A share is in hundredths of a percent.

// A campaign's seconds on this screen. `promised` runs to the end of the new loop.
pub data Progress { promised: Size, delivered: Size }

fn Progress.part_with(self, more: Int) -> F64 { F64(@delivered + more) / F64(max(@promised, 1)) }

// `airtime` is the seconds of the new loop that are in the campaign's dates and hours.
pub data Demand { share: Int, airtime: Size, total: Progress, this_hour: Progress }
  where 0 < share <= whole_share

// What the new loop adds to the campaign's promise.
fn Demand.new_seconds(self) -> Int { @share * @airtime / whole_share }

// How short the campaign is before the new loop.
fn Demand.shortfall(self) -> Int { @total.promised - @total.delivered - @new_seconds() }

fn Demand.usual_plays(self, seconds: Seconds, length: Seconds) -> Int {
  (@share * length).ceil_div(whole_share * seconds)
}

// Something that's scheduled on the screen now. A notice has no demand, and wants one play.
pub data Candidate { item: Item, demand: Demand? = none }

// How short a campaign will be when the new loop ends, if it gets this many plays.
fn Candidate.shortfall_after(self, plays: Int) -> Int {
  demand = @demand else return 0
  demand.total.promised - demand.total.delivered - plays * @item.seconds
}

// Whether it's a campaign that's short by less than its clip.
fn Candidate.is_up_to_date(self) -> Bool {
  @demand is some(demand) and demand.shortfall() < @item.seconds
}

// The most plays that a campaign may have in one loop.
fn Candidate.most_plays(self, length: Seconds) -> Int {
  demand = @demand else return 0
  min(2 * demand.usual_plays(@item.seconds, length), length / (@item.seconds + @item.min_gap))
}

// Those of them that it's owed in full by the end of the loop.
fn Candidate.whole_plays(self, length: Seconds) -> Int {
  min(max(@shortfall_after(0), 0) / @item.seconds, @most_plays(length))
}

fn count_plays(cues: [Cue], item: Int) -> Int { cues.count(cue => cue.item == item) }

// A loop repeats, so it has to hold a clip's gap as well as the clip.
pub fn fits_loop(seconds: Seconds, min_gap: Gap, length: Seconds) -> Bool {
  seconds + min_gap <= length
}

// `downloaded` has the hashes that the screen has confirmed, and `follows` has the advertisers who
// may be on it just before this loop. Without `notices_give_way`, it's the notices' turn, and they
// have their part of the loop whatever that costs.
pub fn compose(
  length: Seconds,
  candidates: [Candidate],
  downloaded: Set<Text>,
  follows: [Brand],
  notices_give_way: Bool = true,
) -> List<Slot> {
  claim result.sum(slot => slot.seconds) == length
  claim every slot in result {
    slot.seconds > 0
      and if slot.item is some(item) {
        slot.seconds == item.seconds and if item.file is some(hash) { downloaded.has(hash) }
      }
  }

  claim keeps_rivals_apart(result, follows)
  claim every slot in result {
    if slot.item is some(item) {
      any each in candidates { each.item == item }
    }
  }

  claim keeps_times(result)
  claim if has_each_campaign_once(candidates.map(each => each.item)) {
    keeps_spacing(result, length)
  }

  playable = candidates.filter(each => {
    fits_loop(each.item.seconds, each.item.min_gap, length)
      and (each.item.file.map(hash => downloaded.has(hash)) else true)
  })

  stage = Stage(playable.map(each => each.item), length, follows)
  stage.slots(arrangement.spread_out(stage, choose_plays(stage, playable, notices_give_way)))
}
