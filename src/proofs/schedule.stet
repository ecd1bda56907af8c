// Shows that `seconds_before` goes up by one for each scheduled second, and so that `airtime`
// counts them.
part of schedule

spec fn Window.has(self, second: Int) -> Bool { @from.minutes * 60 <= second < @until.minutes * 60 }

// The seconds of a window that lie in the first `elapsed` seconds of a run of days.
spec fn Window.seconds_in(self, elapsed: Int) -> Int {
  length = (@until.minutes - @from.minutes) * 60
  elapsed / 86_400 * length + max(min(elapsed % 86_400 - @from.minutes * 60, length), 0)
}

spec fn Schedule.elapsed(self, local: Int) -> Int {
  start = @first_day.day_number() * 86_400
  max(min(local, (@last_day.day_number() + 1) * 86_400), start) - start
}

spec fn seconds_in(windows: [Window], elapsed: Int) -> Int {
  windows.sum(window => window.seconds_in(elapsed))
}

proof fn windows_step(windows: [Window], elapsed: Int) {
  require elapsed >= 0, are_apart(windows)
  claim seconds_in(windows, elapsed + 1)
    == seconds_in(windows, elapsed)
      + if any window in windows { window.has(elapsed % 86_400) } { 1 } else { 0 }

  if windows.last() is some(last) { windows_step(windows[..windows.size - 1], elapsed) }
}

proof fn schedule_steps(when: Schedule, local: Int) {
  claim seconds_in(when.hours, when.elapsed(local + 1))
    == seconds_in(when.hours, when.elapsed(local)) + if when.has_local(local) { 1 } else { 0 }

  windows_step(when.hours, when.elapsed(local))
}

proof fn span_is_counted(
  when: Schedule,
  local_zone: Zone,
  from: Int,
  at: Int,
  end: Int,
  offset: Int,
) {
  require from <= at <= end
  require every instant in at..end {
    when.is_on_air(local_zone, instant) == when.has_local(instant + offset)
  }

  claim when.seconds_on_air(local_zone, from, end) - when.seconds_on_air(local_zone, from, at)
    == seconds_in(when.hours, when.elapsed(end + offset))
      - seconds_in(when.hours, when.elapsed(at + offset))
  decreases end - at

  if at < end {
    span_is_counted(when, local_zone, from, at, end - 1, offset)
    schedule_steps(when, end - 1 + offset)
  }
}
