// How well the agenda fits, and where the meeting has got to.
import locale
import ../../share/agenda { Agenda }
import ./plain_text { topic_text }
import ./timeline { Timeline }
import ./times { clock_text }

pub view Overview(agenda: Agenda) {
  live dropped = agenda.dropped(times.now).map(line => topic_text(line.topic))

  <div class="stack">
    <div>
      <Timeline agenda={agenda}/>
      <div class="scale">
        <span>{clock_text(agenda.details.start_minute())}</span>
        <span class="fit">{fit_text(agenda, times.now)}</span>
        <span>{clock_text(agenda.details.finish_minute())}</span>
      </div>
    </div>
    match agenda.stage(times.now) {
      :upcoming => {}
      :under_way => <Progress agenda={agenda} minute={agenda.minute_at(times.now)}/>
      :over => <p class="alert">"This meeting is over, so its agenda stays as it was."</p>
    }
    if not @dropped.is_empty() {
      <p class="alert warning" id="dropped">
        <span><strong>"Dropped off: "</strong>"{locale.list(@dropped)}."</span>
      </p>
    }
  </div>
}

pub fn fit_text(agenda: Agenda, now: Moment) -> Text {
  (total, dropped, free) = (agenda.topics.size, agenda.dropped(now).size, agenda.free_minutes(now))
  if total == 0 { return "No topics yet" }
  topics = total.with_noun("topic", "topics")
  fitting = if dropped == 0 { topics } else { "{total - dropped} of {topics}" }
  if free == 0 { "{fitting} scheduled" } else { "{fitting} scheduled, {free} min free" }
}

view Progress(agenda: Agenda, minute: Int) {
  live lines = agenda.lines(times.now)
  live current = @lines.first_where(line => agenda.is_on(line, times.now))
  live next = @lines.first_where(line => line.slot() is some(slot) and slot.start > minute)

  <div class="progress">
    <p class="now">
      if @current is some(line) and line.slot() is some(slot) {
        <strong>"Now: {line.topic.details.title}"</strong>" · {slot.end() - minute} min left"
      } else {
        <strong>"Now: free time"</strong>
      }
    </p>
    <p>
      if @next is some(line) and line.slot() is some(slot) {
        "Next: {line.topic.details.title} at {clock_text(slot.start)}"
      } else {
        "Finish at {clock_text(agenda.details.finish_minute())}"
      }
    </p>
  </div>
}
