// Shows that cutting a span down to the booked time leaves the same seconds due in it, and that
// adding up the time under each of a campaign's last days in turn counts them.
part of ledger

spec fn seconds_scheduled(campaign: Campaign, venue: Venue, from: Int, until: Int) -> Int {
  decreases until - from

  if until <= from { return 0 }
  counts = is_scheduled(campaign, venue.local_zone, until - 1)
    and venue.opening.is_open(venue.local_zone, until - 1)
  seconds_scheduled(campaign, venue, from, until - 1) + if counts { 1 } else { 0 }
}

proof fn schedule_in_force_is_counted(
  campaign: Campaign,
  venue: Venue,
  when: Schedule,
  from: Int,
  start: Int,
  end: Int,
) {
  require from <= start <= end
  require every instant in start..end {
    is_scheduled(campaign, venue.local_zone, instant) == when.is_on_air(venue.local_zone, instant)
  }

  claim seconds_scheduled(campaign, venue, from, end)
    == seconds_scheduled(campaign, venue, from, start)
      + venue.opening.seconds_on_air(when, venue.local_zone, start, end)
  decreases end - start

  if start < end {
    schedule_in_force_is_counted(campaign, venue, when, from, start, end - 1)
  }
}

proof fn due_is_scheduled_between(
  campaign: Campaign,
  venue: Venue,
  from: Int,
  until: Int,
  start: Int,
  end: Int,
) {
  require from <= start
  require every instant in from..until {
    is_due(campaign, venue, instant)
      == (start <= instant < end
        and is_scheduled(campaign, venue.local_zone, instant)
        and venue.opening.is_open(venue.local_zone, instant))
  }

  claim seconds_due(campaign, venue, from, until)
    == seconds_scheduled(campaign, venue, start, min(end, until))
  decreases until - from

  if from < until {
    due_is_scheduled_between(campaign, venue, from, until - 1, start, end)
  }
}
