// The time of day, and how times are written.
import locale
import ../../share/agenda { Agenda }
import ../../share/clock { time_at }

pub var now = Clock.now()

// One of its ticks falls on the turn of each minute, when a started meeting's times change.
task keep_time {
  loop {
    await sleep(5s - Duration.from_ms(Clock.now().ms().floor_mod(5_000)))
    @now = Clock.now()
  }
}

pub fn clock_text(minute: Int) -> Text { locale.time(time_at(minute)) }

pub fn span_text(start: Int, finish: Int) -> Text { "{clock_text(start)} – {clock_text(finish)}" }

pub fn left_text(minutes: Int) -> Text {
  if minutes >= 0 { "{minutes} min left" } else { "{-minutes} min over" }
}

// Whether the meeting's clocks differ from the reader's.
pub fn is_elsewhere(meeting: Agenda) -> Bool {
  locale.utc_offset(meeting.starts_at) != locale.utc_offset(meeting.starts_at, meeting.zone)
}
