// The time now by the server's clock, which this follows by asking src/clocks.stet.
import tab
import ../../src/clocks

pub var now = device_time()

// How far the server's clock is ahead of the device's. The page counts by the device's between
// readings, since that goes on while it's offline or asleep.
var offset = 0s

// One of its ticks falls on the turn of each minute, when a started meeting's times change.
task keep_time {
  restart on @offset

  loop {
    tick()
    await sleep(5s - Duration.from_ms(@now.ms().floor_mod(5_000)))
  }
}

fn device_time() -> Moment { Clock.now() }

fn tick() { @now = device_time() + @offset }

// The server's time is from `reading` to `doubt` after it. This moves the page's no further than
// that calls for, so a slow reply can't spoil a time that was right.
fn correct(reading: Moment, doubt: Duration) {
  least = reading - device_time()
  @offset = @offset.clamp(least, least + doubt)
  tick()
}

// Draw this ahead of anything that shows the time, so that even the first draw is right.
pub view FollowServerClock(rough_time: Moment) {
  task start { correct(rough_time, doubt: 0s) }

  task follow {
    run while tab.visible
    restart on tab.online

    loop {
      asked = Clock.monotonic()

      // The screen's own queries tell the person about an outage.
      _ = correct(await Server.clocks.exactly(), Clock.monotonic() - asked) catch _ {}
      await sleep(20s)
    }
  }
}
