// An agenda counts in whole minutes since midnight, on the clock of the meeting's time zone.
import time { TimeOfDay }

pub type ClockTime = TimeOfDay where it.second == 0 and it.ms == 0, "Enter a time in whole minutes."

pub fn minute_of(clock_time: TimeOfDay) -> Int { clock_time.hour * 60 + clock_time.minute }

pub fn time_at(minute: Int) -> TimeOfDay { TimeOfDay.from_ms_since_midnight(minute * 60_000) }

expect TimeOfDay.parse("13:05") == time_at(785)

test "every minute of the day reads back" {
  for minute in 0..24 * 60 { expect minute_of(time_at(minute)) == minute }
}
