// Shows that cutting a span down to the booked time leaves the same seconds due in it, and that
// adding up the time under each of a campaign's last days in turn counts them.
part of ledger

spec fn seconds_scheduled(
  campaign: Campaign,
  opening: Opening,
  local_zone: Zone,
  from: Int,
  until: Int,
) -> Int {
  decreases until - from

  if until <= from { return 0 }
  counts = is_scheduled(campaign, local_zone, until - 1) and opening.is_open(local_zone, until - 1)
  seconds_scheduled(campaign, opening, local_zone, from, until - 1) + if counts { 1 } else { 0 }
}

proof fn schedule_in_force_is_counted(
  campaign: Campaign,
  opening: Opening,
  when: Schedule,
  local_zone: Zone,
  from: Int,
  start: Int,
  end: Int,
) {
  require from <= start <= end
  require every instant in start..end {
    is_scheduled(campaign, local_zone, instant) == when.is_on_air(local_zone, instant)
  }

  claim seconds_scheduled(campaign, opening, local_zone, from, end)
    == seconds_scheduled(campaign, opening, local_zone, from, start)
      + opening.seconds_on_air(when, local_zone, start, end)
  decreases end - start

  if start < end {
    schedule_in_force_is_counted(campaign, opening, when, local_zone, from, start, end - 1)
  }
}

proof fn due_is_scheduled_between(
  campaign: Campaign,
  screen: Screen,
  opening: Opening,
  local_zone: Zone,
  from: Int,
  until: Int,
  start: Int,
  end: Int,
) {
  require from <= start
  require every instant in from..until {
    is_due(campaign, screen, opening, local_zone, instant)
      == (start <= instant < end
        and is_scheduled(campaign, local_zone, instant)
        and opening.is_open(local_zone, instant))
  }

  claim seconds_due(campaign, screen, opening, local_zone, from, until)
    == seconds_scheduled(campaign, opening, local_zone, start, min(end, until))
  decreases until - from

  if from < until {
    due_is_scheduled_between(campaign, screen, opening, local_zone, from, until - 1, start, end)
  }
}
