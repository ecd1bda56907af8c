// When a store is open. Instants and local seconds are as in schedule.stet.
import json { Json }
import time { Date }
import ./schedule { all_day, Window }

// One day's opening hours, which are empty if it's closed all day.
pub type DayHours = List<Window>
  where it.is_empty() or schedule.are_in_order(it),
    "must be up to 24 windows, in order and not overlapping"

pub data Week is Json {
  mon: DayHours,
  tue: DayHours,
  wed: DayHours,
  thu: DayHours,
  fri: DayHours,
  sat: DayHours,
  sun: DayHours,
}

// Each of the `dates` replaces its weekday's hours.
pub data OpeningHours { week: Week, dates: Map<Date, DayHours> }

// What a store has until its hours are first set.
pub fn always_open() -> OpeningHours {
  week = Week {
    mon: all_day,
    tue: all_day,
    wed: all_day,
    thu: all_day,
    fri: all_day,
    sat: all_day,
    sun: all_day,
  }

  OpeningHours { week, dates: Map() }
}

// The hours that were saved at one time. Each poll reads all of a store's, so they're shared.
pub data HoursChange { since: Moment, hours: Frozen<OpeningHours> }
