// The chair's Start, Next, "Take now" and Undo. In each of these, `id` is the meeting's, and
// `version` is that of the record which their screen showed.
import calls
import server/backend { Now, User }
import server/private_rows { Private }
import ../share/agenda { Agenda, shows_just_that_on }
import ../share/record { Record }
import ./access
import ./agendas { is_true_to, place_of }
import ./arranging { saved_order_is_shown }
import ./press_refusals { check_can_start, why_nothing_starts }
import ./started
import ./state { Meeting, State }

// Start is the first of these.
export mutation next(user: User, edit db: State, now: Now, id: Text, version: Int) {
  claim if succeeds { db.is_rearranged(old db, id, now) }
  claim if succeeds {
    counts_once(old db, db, id, version)
      and ((old db).meeting(id), db.meeting(id)) is (some(was), some(saved))
      and saved.record.is_one_ahead_of(was.record)
  }

  // The press is a fair one for the agenda that people were being shown.
  claim if succeeds {
    db.meeting(id)?.record.presses.last() is some(recorded) and any shown: Agenda {
      is_true_to(shown, old db, id) and shown.is_fair_press(recorded, now)
    }
  }

  meeting = meeting_to_run(db, user, id, now, version)
  current = agendas.get(user, db, id)
  press = current.next_press(now)
  if press.turn is none and meeting.record.current() is none {
    fail calls.invalid(why_nothing_starts(current, now))
  }

  save(edit db, user, meeting, current, meeting.record.after(press))
  prove db.meeting(id)?.record.presses.last() == press
  prove is_true_to(current, old db, id) and current.is_fair_press(press, now)
}

// This is a move and a Next in one.
export mutation take_now(
  user: User,
  edit db: State,
  now: Now,
  id: Text,
  version: Int,
  topic_id: Text,
) {
  claim if succeeds { db.is_rearranged(old db, id, now) } else { identical(db, old db) }
  claim if succeeds {
    counts_once(old db, db, id, version)
      and ((old db).meeting(id), db.meeting(id)) is (some(was), some(saved))
      and was.record.is_started()
      and not was.record.has_started(topic_id)
      and saved.record.is_one_ahead_of(was.record)
      and saved.record.current()?.topic_id == topic_id
  }

  // Only that topic moves, and the press is a fair one for the order that people then see.
  claim if succeeds {
    db.meeting(id)?.record.presses.last() is some(recorded) and any shown: Agenda {
      any wanted: Agenda {
        is_true_to(shown, old db, id)
          and wanted.puts_first_waiting(shown, topic_id)
          and db.is_running_order(id, wanted.topics.map(place_of))
          and wanted.is_fair_press(recorded, now)
      }
    }
  }

  // The chair is never told that it worked, only to see some other topic on, or none.
  claim if succeeds {
    every shown: Agenda {
      if is_true_to(shown, db, id) { shown.has_just_on(topic_id, now) }
    }
  }

  meeting = meeting_to_run(db, user, id, now, version)
  if not meeting.record.is_started() { fail calls.invalid("This meeting hasn't been started yet.") }
  started.check_unstarted(db, user, id, topic_id, "it can't be taken again")
  current = agendas.get(user, db, id)
  wanted =
    current.with_first_waiting(topic_id) else fail calls.not_found("That topic has been removed.")
  at = wanted.first_waiting()
  check_can_start(wanted, at, wanted.minute_at(now))
  press = wanted.next_press(now)
  save(edit db, user, meeting, wanted, meeting.record.after(press))
  spec places = current.topics.map(place_of)
  spec arranged = wanted.topics.map(place_of)
  proof permutation_map(wanted.topics, current.topics, place_of)
  proof permutation_map(arranged, places, place => place.topic_id)
  proof saved_order_is_shown(old db, db, id, places, arranged)
  prove db.meeting(id)?.record.presses.last() == press
  prove is_true_to(current, old db, id)
    and wanted.puts_first_waiting(current, topic_id)
    and db.is_running_order(id, wanted.topics.map(place_of))
    and wanted.is_fair_press(press, now)
  prove press.minute < current.details.finish_minute()
  prove every shown: Agenda {
    if is_true_to(shown, db, id) { shown.has_just_on(topic_id, now) }
  } by {
    prove shown.minute_at(now) == press.minute
    shows_just_that_on(shown, meeting.record, topic_id, now)
  }
}

export mutation undo(user: User, edit db: State, now: Now, id: Text, version: Int) {
  claim if succeeds { db.is_rearranged(old db, id, now) }
  claim if succeeds {
    counts_once(old db, db, id, version)
      and ((old db).meeting(id), db.meeting(id)) is (some(was), some(saved))
      and was.record.is_one_ahead_of(saved.record)
  }

  meeting = meeting_to_run(db, user, id, now, version)
  undone = meeting.record.undone() else fail calls.invalid("There's no press to take back.")
  save(edit db, user, meeting, agendas.get(user, db, id), undone)
}

// ## What the presses share

// A version never goes back (`State.rules`), so a press that has been accepted never is again.
spec fn counts_once(before: State, after: State, id: Str, version: Int) -> Bool {
  before.meeting(id)?.record.version == version and after.meeting(id)?.record.version == version + 1
}

fn meeting_to_run(db: State, user: User, id: Str, now: Moment, version: Int) -> Meeting {
  meeting = access.meeting_to_arrange(db, user, id, now)
  if now < meeting.starts_at { fail calls.invalid("It isn't time for this meeting yet.") }
  if version != meeting.record.version {
    fail calls.invalid("Another press came first, so that one changed nothing.")
  }

  meeting
}

// This saves the order too, so that every started topic has its place in that.
fn save(edit db: State, user: User, meeting: Meeting, current: Agenda, take record: Record) {
  claim if succeeds {
    db.meetings.differs_only_at((old db).meetings, current.id)
      and db.meeting(current.id) is some(held)
      and held.has_same_terms(meeting)
      and identical(held.record, record)
      and identical(held.order, current.topics.map(place_of))
      and held.leaves_room()
  }

  saved = Meeting { ..meeting, order: current.topics.map(place_of), record }
  started.check_room(db, user, current.id, saved)
  db.meetings.put(current.id, Private(current.id, saved))
}
