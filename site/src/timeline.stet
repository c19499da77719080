// The whole meeting as one bar, drawn to scale.
import icons { Icon }
import ../../share/agenda { Agenda }
import ./server_time
import ./time_wording { clock_text, span_text }
import ./topic_row { hue_of }

pub view Timeline(agenda: Agenda, is_compact: Bool = false) {
  live start = agenda.details.start_minute()
  live minute = agenda.minute_at(server_time.now)
  live lines = agenda.lines(server_time.now)

  fn percent(minutes: Int) -> F64 { 100.0 * F64(minutes) / F64(agenda.details.minutes()) }

  // The agenda says all of this in words, so screen readers can skip it.
  <div class="timeline" class.compact={is_compact} aria-hidden="true">
    <div class="track">
      for line in @lines key line.topic.id {
        slot = line.slot() else continue

        // A topic that runs over grows with the clock.
        end = if line.outcome is :on(_) { max(slot.end(), @minute) } else { slot.end() }
        <div
          class="block"
          class.done={line.outcome is :done(_)}
          style.--hue={hue_of(agenda, line.topic.id)}
          style.left="{percent(slot.start - @start)}%"
          style.width="{percent(end - slot.start)}%"
          data-tip="{line.topic.details.title}, {span_text(slot.start, end)}"
        >
          if not is_compact { <span>{line.topic.details.title}</span> }
        </div>
      }
    </div>
    if not is_compact {
      for topic in agenda.topics {
        pin = topic.pin?.minute() else continue
        <div class="tack" style.left="{percent(pin - @start)}%">
          <span data-tip="Pinned at {clock_text(pin)}"><Icon name={icons.pin}/></span>
        </div>
      }
    }
    if agenda.stage(server_time.now) is :under_way {
      <div class="needle" style.left="{percent(@minute - @start)}%"></div>
    }
  </div>
}
