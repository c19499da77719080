// How well the agenda fits, and where the meeting has got to.
import locale
import ../../share/agenda { Agenda }
import ./banner { Banner }
import ./plain_text { topic_text }
import ./server_time
import ./time_wording { clock_text }
import ./timeline { Timeline }

pub view Overview(agenda: Agenda) {
  live dropped = agenda.dropped(server_time.now).map(topic_text)

  <div class="stack">
    <div>
      <Timeline agenda={agenda}/>
      <div class="scale">
        <span>{clock_text(agenda.details.start_minute())}</span>
        <span class="fit">{fit_text(agenda, server_time.now)}</span>
        <span>{clock_text(agenda.details.finish_minute())}</span>
      </div>
    </div>
    match agenda.stage(server_time.now) {
      :upcoming => {}
      :under_way => <Banner agenda={agenda}/>
      :over => <p class="alert">"This meeting is over, so its agenda stays as it was."</p>
    }
    if not @dropped.is_empty() {
      <p class="alert warning" id="dropped">
        <span><strong>"Dropped off: "</strong>"{locale.list(@dropped)}."</span>
      </p>
    }
  </div>
}

pub fn fit_text(agenda: Agenda, now: Moment) -> Text {
  (total, dropped, free) = (agenda.topics.size, agenda.dropped(now).size, agenda.free_minutes(now))
  if total == 0 { return "No topics yet" }
  topics = total.with_noun("topic", "topics")
  fitting = if dropped == 0 { topics } else { "{total - dropped} of {topics}" }
  if free == 0 { "{fitting} scheduled" } else { "{fitting} scheduled, {free} min free" }
}
