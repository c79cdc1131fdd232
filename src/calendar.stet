// The river's days, which run from midnight to midnight at a fixed offset from UTC. Like water
// records, they ignore daylight saving, so every day has 24 hours.
import time
import ./hourly { Period }

pub data Calendar { utc_offset: Duration, now: Moment }

// Both days are included.
pub data Days { first: time.Date, last: time.Date } where first <= last

pub fn Days.count(self) -> Size { time.days_between(@first, @last) + 1 }

pub fn Calendar.start_of(self, day: time.Date) -> Moment { day.start_of_day() - @utc_offset }

pub fn Calendar.period_of(self, days: Days) -> Period {
  Period { start: @start_of(days.first), hours: days.count() * 24, now: @now }
}

// Reads an offset such as +09:30.
pub fn parse_offset(text: Str) -> Duration? {
  if text.get(0) is not some('+' | '-') { return none }
  Moment.epoch() - try time.parse("1970-01-01T00:00:00{text}")
}

expect parse_offset("+09:30") == 570m and parse_offset("-03:00") == -3h
expect parse_offset("10") is none and parse_offset(".5+10:00") is none
