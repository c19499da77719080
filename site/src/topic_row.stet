// One topic: when it starts, whose it is, and how its minutes compare with what was asked for.
import icons { Icon }
import ../../share/agenda { Agenda, Line }
import ../../share/sharing { Need }
import ./server_time
import ./time_wording { clock_text, left_text }
import ./topic_menu { TopicMenu }

// A topic's color goes by when it was added, so that moving it doesn't change that.
pub fn hue_of(agenda: Agenda, topic_id: Str) -> Int {
  (265 + 137 * agenda.topics.count(other => other.id < topic_id)) % 360
}

pub view TopicRow(agenda: Agenda, line: Line) {
  live topic = line.topic

  <div
    class="topic"
    aria-current={if agenda.is_on(line, server_time.now) { "time" }}
    class.dropped={line.slot() is none}
    class.done={line.outcome is :done(_)}
    data-started={if line.outcome is :on(_) | :done(_) { "" }}
    style.--hue={hue_of(agenda, @topic.id)}
  >
    <p class="when">
      if line.slot() is some(slot) { {clock_text(slot.start)} } else { "Dropped" }
    </p>
    <div class="what">
      <h3>{@topic.details.title}</h3>
      <p class="owner">
        {@topic.owner} if @topic.is_mine { " (you)" }
      </p>
      <Status line={line} minute={agenda.minute_at(server_time.now)}/>
      if not @topic.details.note.is_blank() { <p class="note">{@topic.details.note}</p> }
    </div>
    <div class="share">
      match line.outcome {
        :timed(slot) | :on(slot) => {
          <p class="minutes">"{slot.minutes} min"</p>
          <Gauge need={@topic.details.need} minutes={slot.minutes}/>
        }
        :dropped(short_by) => <p class="minutes">"{short_by} min short"</p>
        :done(slot) => <p class="minutes">"took {slot.minutes} min"</p>
        :not_reached => <p class="minutes">"not reached"</p>
      }
      <p class="asked">{asked_text(@topic.details.need)}</p>
    </div>
    <div class="options"><TopicMenu agenda={agenda} topic={@topic}/></div>
  </div>
}

// The banner isn't printed, so a row says this too.
view Status(line: Line, minute: Int) {
  match line.outcome {
    :done(_) => <p class="badge"><Icon name={icons.check}/>"Done"</p>
    :on(slot) => <p class="badge primary">"On now, {left_text(slot.end() - minute)}"</p>
    else => if line.minutes_late() > 0 {
      <p class="badge warning">"{line.minutes_late()} min late"</p>
    }
  }
}

fn asked_text(need: Need) -> Text {
  if need.minimum == need.ideal {
    "asked for {need.minimum}"
  } else {
    "asked for {need.minimum}–{need.ideal}"
  }
}

// The whole bar is the ideal. Its solid part is the minimum, and the paler one the spare minutes.
view Gauge(need: Need, minutes: Int) {
  <div class="gauge" aria-hidden="true">
    <div class="minimum" style.width="{100 * need.minimum / need.ideal}%"></div>
    <div class="granted" style.width="{100 * minutes / need.ideal}%"></div>
  </div>
}
