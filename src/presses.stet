// The chair's Start, Next, "Take now" and Undo. In each of these, `id` is the meeting's, and
// `version` is that of the record which their screen showed.
import calls
import server/backend { Now, User }
import server/private_rows { Private }
import ../share/agenda { Agenda }
import ../share/record { Record }
import ./access
import ./agendas { is_true_to, place_of }
import ./started
import ./state { Meeting, State, has_pins_in_order }

// Start is the first of these.
export mutation next(user: User, edit db: State, now: Now, id: Text, version: Int) {
  claim if succeeds { db.is_rearranged(old db, id, now) }
  claim if succeeds {
    counts_once(old db, db, id, version)
      and ((old db).meeting(id), db.meeting(id)) is (some(was), some(saved))
      and saved.record.is_one_ahead_of(was.record)
  }

  // The press is a fair one for the agenda that people were being shown.
  claim if succeeds {
    db.meeting(id)?.record.presses.last() is some(recorded) and any shown: Agenda {
      is_true_to(shown, old db, id) and shown.is_fair_press(recorded, now)
    }
  }

  meeting = meeting_to_run(db, user, id, now, version)
  current = agendas.get(user, db, id)
  press = current.next_press(now)
  if press.turn is none and meeting.record.current() is none {
    fail calls.invalid(why_nothing_starts(current, now))
  }

  save(edit db, user, meeting, current, meeting.record.after(press))
  prove db.meeting(id)?.record.presses.last() == press
  prove is_true_to(current, old db, id) and current.is_fair_press(press, now)
}

// This is a move and a Next in one.
export mutation take_now(
  user: User,
  edit db: State,
  now: Now,
  id: Text,
  version: Int,
  topic_id: Text,
) {
  meeting = meeting_to_run(db, user, id, now, version)
  if not meeting.record.is_started() { fail calls.invalid("This meeting hasn't been started yet.") }
  started.check_unstarted(db, user, id, topic_id, "it can't be taken again")
  wanted = agendas.get(user, db, id).with_first_in_line(topic_id)
    else fail calls.not_found("That topic has been removed.")
  check_can_start(wanted, topic_id, wanted.minute_at(now))
  save(edit db, user, meeting, wanted, meeting.record.after(wanted.next_press(now)))
}

export mutation undo(user: User, edit db: State, now: Now, id: Text, version: Int) {
  claim if succeeds { db.is_rearranged(old db, id, now) }
  claim if succeeds {
    counts_once(old db, db, id, version)
      and ((old db).meeting(id), db.meeting(id)) is (some(was), some(saved))
      and was.record.is_one_ahead_of(saved.record)
  }

  meeting = meeting_to_run(db, user, id, now, version)
  undone = meeting.record.undone() else fail calls.invalid("There's no press to take back.")
  save(edit db, user, meeting, agendas.get(user, db, id), undone)
}

// A version never goes back (`State.rules`), so a press that has been accepted never is again.
spec fn counts_once(before: State, after: State, id: Str, version: Int) -> Bool {
  before.meeting(id)?.record.version == version and after.meeting(id)?.record.version == version + 1
}

fn meeting_to_run(db: State, user: User, id: Str, now: Moment, version: Int) -> Meeting {
  meeting = access.meeting_to_arrange(db, user, id, now)
  if now < meeting.starts_at { fail calls.invalid("It isn't time for this meeting yet.") }
  if version != meeting.record.version {
    fail calls.invalid("Another press came first, so that one changed nothing.")
  }

  meeting
}

// This saves the order too, so that every started topic has its place in that.
fn save(edit db: State, user: User, meeting: Meeting, current: Agenda, take record: Record) {
  claim if succeeds {
    db.meetings.differs_only_at((old db).meetings, current.id)
      and db.meeting(current.id) is some(held)
      and held.has_same_terms(meeting)
      and identical(held.record, record)
      and held.leaves_room()
  }

  saved = Meeting { ..meeting, order: current.topics.map(place_of), record }
  started.check_room(db, user, current.id, saved)
  db.meetings.put(current.id, Private(current.id, saved))
}

// In `wanted`, the topic is the first in line. The pins are mentioned first, since they limit its
// minutes.
fn check_can_start(wanted: Agenda, topic_id: Str, minute: Int) {
  at = wanted.topics.find_where(topic => topic.id == topic_id) else panic("it's first in line")
  chosen = wanted.topics[at]
  title = chosen.details.title
  if chosen.pin is some(pin) and pin.minute() > minute {
    fail calls.invalid("“{title}” is pinned, and can't start early. Unpin it first.")
  }

  var closes = wanted.details.finish_minute(), limit: Text = "the finish"
  if wanted.topics[at + 1..].first_where(topic => topic.pin is not none) is some(next)
      and next.pin is some(pin) {
    (closes, limit) = (pin.minute(), "the pin of “{next.details.title}”")
    if closes <= minute {
      fail calls.invalid(
        "“{next.details.title}” is pinned, and its time has come. Unpin it to take “{title}” first."
      )
    }
  }

  if not has_pins_in_order(wanted.topics.map(place_of), wanted.details) {
    fail calls.invalid("Pinned topics stay in the order of their times. Unpin “{title}” first.")
  }

  minimum = chosen.details.need.minimum
  if minimum > closes - minute {
    fail calls.invalid("“{title}” needs {minimum} min, with only {closes - minute} left before {limit}.")
  }
}

fn why_nothing_starts(current: Agenda, now: Moment) -> Text {
  line = current.first_to_fit(now) else return "No waiting topic fits in the time that's left."
  "“{line.topic.details.title}” is pinned, and can't start early. Press again once its time has come."
}
