// Broadcast weeks, which run from Monday to Sunday by the station's clocks.
import time { Date }
import zone { Zone }

// A week is named by the date of its Monday.
pub type Week = Date where it.weekday() == 1, "has to be a Monday"

// The database's calendar has no year 0.
pub fn read(text: Str) -> Week? {
  date = try Date.read(text)
  if date.year == 0 { none } else { Week.of(date) }
}

pub fn week_at(moment: Moment, station_zone: Zone) -> Week {
  week_of(station_zone.to_local(moment).date)
}

fn week_of(date: Date) -> Week {
  claim 0 <= time.days_between(result, date) < 7

  date.monday()
}

// This is negative if `to` is the earlier one.
pub fn between(since: Week, to: Week) -> Int {
  claim result * 7 == time.days_between(since, to)

  time.days_between(since, to) / 7
}

pub fn after(week: Week, count: Int) -> Week {
  claim between(week, result) == count

  week.plus_days(count * 7) else panic("a week is within the years 0 to 9999")
}
