// What the chair decides about topics. In each of these, `id` is the meeting's.
import calls { Edit }
import server/backend { Now, User }
import server/private_rows { Private }
import ../share/agenda { Agenda }
import ../share/details { Pin }
import ../share/moves { is_move, moved }
import ./access
import ./agendas { place_of }
import ./skipping { save_unless_skipping }
import ./started
import ./state { Meeting, Place, State, has_pins_in_order }

// This names a neighbor, and doesn't send the whole order, so that it can't lose a topic that was
// added meanwhile.
export mutation move(
  user: User,
  edit db: State,
  now: Now,
  id: Text,
  topic_id: Text,
  before: Text?,
) {
  claim if succeeds {
    db.is_rearranged(old db, id, now) and db.meeting(id)?.record == (old db).meeting(id)?.record
  }

  // The order that people see afterward is the one that they saw before, with just this move.
  claim if succeeds {
    db.meeting(id) is some(saved)
      and db.is_running_order(id, saved.order)
      and any was: List<Place> {
        (old db).is_running_order(id, was)
          and is_move(was, saved.order, topic_id, before, place => place.topic_id)
      }
  }

  meeting = access.meeting_to_arrange(db, user, id, now)
  places = meeting.places(access.topics(db, access.reader(db, user, id)).keys())
  prove db.is_running_order(id, places)
  order = moved(places, topic_id, before, place => place.topic_id) else fail calls.invalid(
    "A topic has just been removed, so that move wasn't made. Try it again."
  )
  started.check_move(db, user, id, order, topic_id)
  if not has_pins_in_order(order, meeting.details) {
    fail calls.invalid("Pinned topics stay in the order of their times. Unpin one of them first.")
  }

  spec arranged = order
  rearranged = Meeting { ..meeting, order }
  started.check_room(db, user, id, rearranged)
  save_unless_skipping(edit db, user, id, now, rows => {
    rows.meetings.put(id, Private(id, rearranged))
  })

  proof permutation_map(arranged, places, place => place.topic_id)
  proof saved_order_is_shown(old db, db, id, places, arranged)
}

// Pins a topic, changes its pin, or takes that out.
export mutation set_pin(
  user: User,
  edit db: State,
  now: Now,
  id: Text,
  topic_id: Text,
  change: Edit<Pin?>,
) -> Pin? {
  claim if succeeds {
    db.is_rearranged(old db, id, now) and db.meeting(id)?.record == (old db).meeting(id)?.record
  }

  // Nothing moves, and no other pin changes.
  claim if succeeds {
    any was: List<Place> {
      (old db).is_running_order(id, was) and any at in 0..was.size {
        was[at].topic_id == topic_id
          and db.is_running_order(id, was.with_item_at(at, Place { topic_id, pin: result }))
      }
    }
  }

  meeting = access.meeting_to_arrange(db, user, id, now)
  current = agendas.get(user, db, id)
  position = current.topics.find_where(topic => topic.id == topic_id)
    else fail calls.not_found("That topic has been removed.")
  started.check_unstarted(db, user, id, topic_id, "it can't be pinned or unpinned")
  pin = change.over(current.topics[position].pin)
  if pin is some(wanted) and pin_problem(current, position, wanted.minute()) is some(problem) {
    fail calls.invalid(problem)
  }

  var order = current.topics.map(place_of)
  spec places = order
  prove db.is_running_order(id, places)
  order[position].pin = pin
  spec arranged = order
  rearranged = Meeting { ..meeting, order }
  started.check_room(db, user, id, rearranged)
  save_unless_skipping(edit db, user, id, now, rows => {
    rows.meetings.put(id, Private(id, rearranged))
  })

  prove identical(arranged, places.with_item_at(position, Place { topic_id, pin }))
  prove identical(arranged.map(place => place.topic_id), places.map(place => place.topic_id))
  proof saved_order_is_shown(old db, db, id, places, arranged)
  pin
}

// Says why the topic at this position can't be pinned to this minute, if it can't.
fn pin_problem(current: Agenda, position: Int, minute: Int) -> Text? {
  if minute < current.details.start_minute() { return "That's before the meeting starts." }
  if minute >= current.details.finish_minute() { return "The meeting has finished by then." }
  for i, other in current.topics {
    other_minute = other.pin?.minute() else continue
    title = other.details.title
    if i < position and minute <= other_minute {
      return "“{title}” is pinned ahead of this topic. Choose a later time, or change that pin or the order first."
    }

    if i > position and minute >= other_minute {
      return "“{title}” is pinned after this topic. Choose an earlier time, or change that pin or the order first."
    }
  }

  none
}

// If the chair saves an order that has each topic once, that's just what people then see.
pub proof fn saved_order_is_shown(
  before: State,
  after: State,
  id: Str,
  was: [Place],
  order: [Place],
) {
  require before.is_running_order(id, was) and identical(after.topics, before.topics)
  require after.meeting(id) is some(saved) and identical(saved.order, order)
  require is_permutation(order.map(place => place.topic_id), was.map(place => place.topic_id))
  claim after.is_running_order(id, order)

  permutation_distinct(
    order.map(place => place.topic_id),
    was.map(place => place.topic_id),
    it => it,
  )
}
