// Shows that adding up a store's open stretches, under each of its hours in turn, counts its open
// seconds.
part of opening

spec fn OpeningHours.seconds_on_air(
  self,
  when: Schedule,
  local_zone: Zone,
  from: Int,
  until: Int,
) -> Int {
  decreases until - from

  if until <= from { return 0 }
  counts = when.is_on_air(local_zone, until - 1) and @is_open(local_zone, until - 1)
  @seconds_on_air(when, local_zone, from, until - 1) + if counts { 1 } else { 0 }
}

proof fn hours_in_force_are_counted(
  opening: Opening,
  hours: OpeningHours,
  when: Schedule,
  local_zone: Zone,
  from: Int,
  start: Int,
  end: Int,
) {
  require from <= start <= end
  require every instant in start..end {
    opening.is_open(local_zone, instant) == hours.is_open(local_zone, instant)
  }

  claim opening.seconds_on_air(when, local_zone, from, end)
    == opening.seconds_on_air(when, local_zone, from, start)
      + hours.seconds_on_air(when, local_zone, start, end)
  decreases end - start

  if start < end {
    hours_in_force_are_counted(opening, hours, when, local_zone, from, start, end - 1)
  }
}
