// Where the meeting has got to, and the chair's buttons for moving it on.
import icons { Icon }
import ../../share/agenda { Agenda }
import ../../src/presses
import ./server_time
import ./time_wording { clock_text, left_text }

pub view Banner(agenda: Agenda) {
  live minute = agenda.minute_at(server_time.now)
  live lines = agenda.lines(server_time.now)
  live current = @lines.first_where(line => agenda.is_on(line, server_time.now))
  live next = @lines.first_where(line => {
    line.outcome is :timed(slot)
      and slot.start >= @minute
      and not agenda.is_on(line, server_time.now)
  })

  <div class="banner screen-only">
    <div class="progress">
      <p class="now">
        if @current is some(line) and line.slot() is some(slot) {
          <strong>"Now: {line.topic.details.title}"</strong>" · {left_text(slot.end() - @minute)}"
        } else if agenda.record.is_started() {
          free = (@next?.slot()?.start else agenda.details.finish_minute()) - @minute
          <strong>"Nothing is on"</strong>
          if free > 0 { " · {free} min free" }
        } else {
          <strong>"Now: free time"</strong>
        }
      </p>
      <p>
        if @next is some(line) and line.slot() is some(slot) {
          "Next: {line.topic.details.title} at {clock_text(slot.start)}"
          if line.minutes_late() > 0 { ", {line.minutes_late()} min late" }
        } else {
          "Finish at {clock_text(agenda.details.finish_minute())}"
        }
      </p>
    </div>
    if agenda.is_chair { <Presses agenda={agenda}/> }
  </div>
}

// The server's clock decides whether a press can be made, so these are never disabled.
view Presses(agenda: Agenda) {
  live version = agenda.record.version

  <div class="presses" role="group" aria-label="Run the meeting">
    if agenda.record.is_started() {
      <button on.click={await Server.presses.undo(agenda.id, @version)}>
        <Icon name={icons.undo_2}/>"Undo"
      </button>
    }
    <button class="primary" on.click={await Server.presses.next(agenda.id, @version)}>
      if agenda.record.is_started() {
        <Icon name={icons.skip_forward}/>"Next"
      } else {
        <Icon name={icons.play}/>"Start"
      }
    </button>
  </div>
}
