// The time of day by the server's clock, and how times are written.
import locale
import tab
import ../../share/agenda { Agenda }
import ../../share/clock { time_at }
import ../../src/clocks

pub var now = device_time()

// How far the server's clock is ahead of the device's. The page counts by the device's between
// readings, since that goes on while it's offline or asleep.
var offset = 0s

// One of its ticks falls on the turn of each minute, when a started meeting's times change.
task keep_time {
  restart on @offset

  loop {
    tick()
    await sleep(5s - Duration.from_ms(@now.ms().floor_mod(5_000)))
  }
}

fn device_time() -> Moment { Clock.now() }

fn tick() { @now = device_time() + @offset }

// The server's time is from `reading` to `doubt` after it. This moves the page's no further than
// that calls for, so a slow reply can't spoil a time that was right.
fn correct(reading: Moment, doubt: Duration) {
  least = reading - device_time()
  @offset = @offset.clamp(least, least + doubt)
  tick()
}

// Draw this ahead of anything that shows the time, so that even the first draw is right.
pub view FollowServerClock(rough_time: Moment) {
  task start { correct(rough_time, doubt: 0s) }

  task follow {
    run while tab.visible
    restart on tab.online

    loop {
      asked = Clock.monotonic()

      // The screen's own queries tell the person about an outage.
      _ = correct(await Server.clocks.exactly(), Clock.monotonic() - asked) catch _ {}
      await sleep(20s)
    }
  }
}

pub fn clock_text(minute: Int) -> Text { locale.time(time_at(minute)) }

pub fn span_text(start: Int, finish: Int) -> Text { "{clock_text(start)} – {clock_text(finish)}" }

pub fn left_text(minutes: Int) -> Text {
  if minutes >= 0 { "{minutes} min left" } else { "{-minutes} min over" }
}

// Whether the meeting's clocks differ from the reader's.
pub fn is_elsewhere(meeting: Agenda) -> Bool {
  locale.utc_offset(meeting.starts_at) != locale.utc_offset(meeting.starts_at, meeting.zone)
}
