// Tells a topic's owner what their minutes would do to the agenda, before they save them.
import locale
import ../../share/agenda { Agenda, AgendaTopic }
import ../../share/details { TopicDetails }
import ../../share/sharing { Need }
import ../../share/timetable { Outcome }
import ./server_time
import ./time_wording { clock_text }

// `topic_id` is none for a topic that's being added.
pub view Forecast(agenda: Agenda, topic_id: Text?, need: Need?) {
  <p class="forecast" role="status">
    if need is some(wanted) {
      {forecast_text(agenda, topic_id, wanted, server_time.now)}
    } else {
      "Give the least time that's worth having, and the most that you could use."
    }
  </p>
}

pub fn forecast_text(agenda: Agenda, topic_id: Text?, need: Need, now: Moment) -> Text {
  var wanted = copy agenda
  position = agenda.topics.find_where(topic => topic.id == topic_id) else agenda.topics.size
  if position < agenda.topics.size {
    wanted.topics[position].details.need = need
  } else {
    wanted.topics.push(new_topic(need))
  }

  outcomes = wanted.lines(now).map(line => line.outcome)

  var pushed_off = List<Text>(), brought_back = List<Text>()
  for i, line in agenda.lines(now) {
    if i == position { continue }
    match (line.outcome, outcomes[i]) {
      (:timed(_), :dropped(_)) => pushed_off.push("“{line.topic.details.title}”")
      (:dropped(_), :timed(_)) => brought_back.push("“{line.topic.details.title}”")
      else => {}
    }
  }

  var text = outcome_text(outcomes[position])
  if not pushed_off.is_empty() { text += " {locale.list(pushed_off)} would drop off." }
  if not brought_back.is_empty() { text += " {locale.list(brought_back)} would fit again." }
  text
}

// Only its minutes matter to the times.
fn new_topic(need: Need) -> AgendaTopic {
  details = TopicDetails { title: "New topic", note: "", need }
  AgendaTopic { id: "", details, pin: none, owner: "", is_mine: true, may_remove: true }
}

fn outcome_text(outcome: Outcome) -> Text {
  match outcome {
    :timed(slot) => "It would get {slot.minutes} min, from {clock_text(slot.start)}."
    :dropped(short_by) =>
      "It would be {short_by} min short and drop off, unless the chair makes room."
    :on(_) | :done(_) => "It has already started, so only its words can change."
    :not_reached => "It wouldn't be reached, unless the chair moves it down."
  }
}
