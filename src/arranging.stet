// What the chair decides about topics. In each of these, `id` is the meeting's.
import calls { Edit }
import server/backend { Now, User }
import server/private_rows { Private }
import ../share/agenda { Agenda }
import ../share/details { Pin }
import ../share/moves { moved }
import ./access
import ./agendas { agenda_for, place_of }
import ./state { Meeting, State, has_pins_in_order }

// This names a neighbor, and doesn't send the whole order, so that it can't lose a topic that was
// added meanwhile.
export mutation move(
  user: User,
  edit db: State,
  now: Now,
  id: Text,
  topic_id: Text,
  before: Text?,
) {
  meeting = access.meeting_to_arrange(db, user, id, now)
  places = meeting.places(access.topics(db, user, id).keys())
  order = moved(places, topic_id, before, place => place.topic_id) else fail calls.invalid(
    "A topic has just been removed, so that move wasn't made. Try it again."
  )
  if not has_pins_in_order(order, meeting.details) {
    fail calls.invalid("Pinned topics stay in the order of their times. Unpin one of them first.")
  }

  db.meetings.put(id, Private(id, Meeting { ..meeting, order }))
}

// Pins a topic, changes its pin, or takes that out.
export mutation set_pin(
  user: User,
  edit db: State,
  now: Now,
  id: Text,
  topic_id: Text,
  change: Edit<Pin?>,
) -> Pin? {
  meeting = access.meeting_to_arrange(db, user, id, now)
  current = agenda_for(db, user, id)
  position = current.topics.find_where(topic => topic.id == topic_id)
    else fail calls.not_found("That topic has been removed.")
  pin = change.over(current.topics[position].pin)
  if pin is some(wanted) and pin_problem(current, position, wanted.minute()) is some(problem) {
    fail calls.invalid(problem)
  }

  var order = current.topics.map(place_of)
  order[position].pin = pin
  db.meetings.put(id, Private(id, Meeting { ..meeting, order }))
  pin
}

// Says why the topic at this position can't be pinned to this minute, if it can't.
fn pin_problem(current: Agenda, position: Int, minute: Int) -> Text? {
  if minute < current.details.start_minute() { return "That's before the meeting starts." }
  if minute >= current.details.finish_minute() { return "The meeting has finished by then." }
  for i, other in current.topics {
    other_minute = other.pin?.minute() else continue
    title = other.details.title
    if i < position and minute <= other_minute {
      return "“{title}” is pinned ahead of this topic. Choose a later time, or change that pin or the order first."
    }

    if i > position and minute >= other_minute {
      return "“{title}” is pinned after this topic. Choose an earlier time, or change that pin or the order first."
    }
  }

  none
}
