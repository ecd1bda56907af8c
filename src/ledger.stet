// The seconds that a campaign is promised on a screen, and those that it's been given. Instants are
// whole seconds since 1970.
import zone { Zone }
import ./planner { whole_share }
import ./state { Campaign, Screen }

// Counts the seconds between two instants in which the campaign was due on the screen. Nothing is
// due before it was booked or the screen was added, or after either was ended.
pub fn airtime(campaign: Campaign, screen: Screen, local_zone: Zone, from: Int, until: Int) -> Int {
  if not campaign.terms.covers(screen.store) { return 0 }
  start = max(from, max(campaign.booked_at, screen.added_at).seconds())
  end = min(campaign.stopped_at?.seconds() else until, screen.retired_at?.seconds() else until)
  campaign.terms.schedule.airtime(local_zone, start, min(end, until))
}

// `from` is 0 for all that has been promised.
pub fn promised(
  campaign: Campaign,
  screen: Screen,
  local_zone: Zone,
  from: Int,
  until: Int,
) -> Size {
  airtime(campaign, screen, local_zone, from, until) * campaign.terms.share_percent.units
    / whole_share
}

pub fn hour_start(instant: Int) -> Int { instant - instant.floor_mod(3_600) }

// What a screen has delivered of one campaign. `in_last_hour` is the part from plays that ended in
// the same hour of the clock as the last one did.
pub data Tally { delivered: Size = 0, in_last_hour: Size = 0, last_ended: Int = 0 }

pub fn Tally.in_hour_of(self, instant: Int) -> Size {
  if hour_start(@last_ended) == hour_start(instant) { @in_last_hour } else { 0 }
}

pub fn Tally.add(edit self, seconds: Size, ended: Int) {
  @in_last_hour = @in_hour_of(ended) + seconds
  @delivered += seconds
  @last_ended = ended
}
