// What people type about a meeting. A form shows the message that follows each `where`.
import time
import ./clock { ClockTime, minute_of }

pub type Title = Text
  where not it.is_blank() and it.char_count() <= 100, "Enter a title of up to 100 characters."

pub type Location = Text where it.char_count() <= 100, "Keep the place to 100 characters."

pub data MeetingDetails {
  title: Title,
  location: Location,
  date: time.Date,
  start: ClockTime,
  finish: ClockTime,
} where minute_of(start) < minute_of(finish), "A meeting has to finish after it starts."

pub fn MeetingDetails.minutes(self) -> Int { minute_of(@finish) - minute_of(@start) }
