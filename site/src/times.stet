// The time of day, and how times are written.
import locale
import ../../share/agenda { Agenda }
import ../../share/clock { time_at }

pub var now = Clock.now()

task keep_time {
  loop {
    await sleep(5s)
    @now = Clock.now()
  }
}

pub fn clock_text(minute: Int) -> Text { locale.time(time_at(minute)) }

pub fn span_text(start: Int, finish: Int) -> Text { "{clock_text(start)} – {clock_text(finish)}" }

// Whether the meeting's clocks differ from the reader's.
pub fn is_elsewhere(meeting: Agenda) -> Bool {
  locale.utc_offset(meeting.starts_at) != locale.utc_offset(meeting.starts_at, meeting.zone)
}
