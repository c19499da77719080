// What the chair decides about topics. In each of these, `id` is the meeting's.
import calls
import server/backend { Now, User }
import server/private_rows { Private }
import ../share/moves { moved }
import ./access
import ./state { Meeting, State, has_pins_in_order }

// This names a neighbor, and doesn't send the whole order, so that it can't lose a topic that was
// added meanwhile.
export mutation move(
  user: User,
  edit db: State,
  now: Now,
  id: Text,
  topic_id: Text,
  before: Text?,
) {
  meeting = access.meeting_to_arrange(db, user, id, now)
  places = meeting.places(access.topics(db, user, id).keys())
  order = moved(places, topic_id, before, place => place.topic_id) else fail calls.invalid(
    "A topic has just been removed, so that move wasn't made. Try it again."
  )
  if not has_pins_in_order(order, meeting.details) {
    fail calls.invalid("Pinned topics stay in the order of their times. Change a pin first.")
  }

  db.meetings.put(id, Private(id, Meeting { ..meeting, order }))
}
