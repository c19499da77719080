// What people type about a meeting and its topics. A form shows the message that follows each
// `where`.
import time
import ./clock { ClockTime, minute_of }
import ./sharing { Need }

pub type Title = Text
  where not it.is_blank() and it.char_count() <= 100, "Enter a title of up to 100 characters."

pub type Location = Text where it.char_count() <= 100, "Keep the place to 100 characters."

pub data MeetingDetails {
  title: Title,
  location: Location,
  date: time.Date,
  start: ClockTime,
  finish: ClockTime,
} where minute_of(start) < minute_of(finish), "A meeting has to finish after it starts."

pub fn MeetingDetails.start_minute(self) -> Int { minute_of(@start) }
pub fn MeetingDetails.finish_minute(self) -> Int { minute_of(@finish) }
pub fn MeetingDetails.minutes(self) -> Int { @finish_minute() - @start_minute() }

pub type Note = Text where it.char_count() <= 500, "Keep the note to 500 characters."

pub data TopicDetails { title: Title, note: Note, need: Need }

pub type Visitor = Text where it.char_count() <= 100, "Keep the name to 100 characters."

// `visitor` says whom the time is fixed for, and may be empty.
pub data Pin { at: ClockTime, visitor: Visitor }

pub fn Pin.minute(self) -> Int { minute_of(@at) }
