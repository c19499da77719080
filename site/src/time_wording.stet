// How a meeting's times are written for the reader.
import locale
import ../../share/agenda { Agenda }
import ../../share/clock { time_at }

pub fn clock_text(minute: Int) -> Text { locale.time(time_at(minute)) }

pub fn span_text(start: Int, finish: Int) -> Text { "{clock_text(start)} – {clock_text(finish)}" }

pub fn left_text(minutes: Int) -> Text {
  if minutes >= 0 { "{minutes} min left" } else { "{-minutes} min over" }
}

// Whether the meeting's clocks differ from the reader's.
pub fn is_elsewhere(meeting: Agenda) -> Bool {
  locale.utc_offset(meeting.starts_at) != locale.utc_offset(meeting.starts_at, meeting.zone)
}
