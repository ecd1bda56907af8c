// Shows that cutting a span down to the booked time leaves the same seconds due in it.
part of ledger

proof fn due_is_on_air_between(
  campaign: Campaign,
  screen: Screen,
  opening: Opening,
  local_zone: Zone,
  from: Int,
  until: Int,
  start: Int,
  end: Int,
) {
  require from <= start
  require every instant in from..until {
    is_due(campaign, screen, opening, local_zone, instant)
      == (start <= instant < end
        and campaign.terms.schedule.is_on_air(local_zone, instant)
        and opening.is_open(local_zone, instant))
  }

  claim seconds_due(campaign, screen, opening, local_zone, from, until)
    == opening.seconds_on_air(campaign.terms.schedule, local_zone, start, min(end, until))
  decreases until - from

  if from < until {
    due_is_on_air_between(campaign, screen, opening, local_zone, from, until - 1, start, end)
  }
}
