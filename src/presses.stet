// The chair's Start, Next, "Take now" and Undo. In each of these, `id` is the meeting's, and
// `version` is that of the record which their screen showed.
import calls
import server/backend { Now, User }
import server/private_rows { Private }
import ../share/agenda { Agenda, AgendaTopic, shows_just_that_on }
import ../share/record { Record }
import ../share/schedule { Schedule, first_skipped }
import ./access
import ./agendas { is_true_to, place_of }
import ./arranging { saved_order_is_shown }
import ./started
import ./state { Meeting, State, has_pins_in_order }

// Start is the first of these.
export mutation next(user: User, edit db: State, now: Now, id: Text, version: Int) {
  claim if succeeds { db.is_rearranged(old db, id, now) }
  claim if succeeds {
    counts_once(old db, db, id, version)
      and ((old db).meeting(id), db.meeting(id)) is (some(was), some(saved))
      and saved.record.is_one_ahead_of(was.record)
  }

  // The press is a fair one for the agenda that people were being shown.
  claim if succeeds {
    db.meeting(id)?.record.presses.last() is some(recorded) and any shown: Agenda {
      is_true_to(shown, old db, id) and shown.is_fair_press(recorded, now)
    }
  }

  meeting = meeting_to_run(db, user, id, now, version)
  current = agendas.get(user, db, id)
  press = current.next_press(now)
  if press.turn is none and meeting.record.current() is none {
    fail calls.invalid(why_nothing_starts(current, now))
  }

  save(edit db, user, meeting, current, meeting.record.after(press))
  prove db.meeting(id)?.record.presses.last() == press
  prove is_true_to(current, old db, id) and current.is_fair_press(press, now)
}

// This is a move and a Next in one.
export mutation take_now(
  user: User,
  edit db: State,
  now: Now,
  id: Text,
  version: Int,
  topic_id: Text,
) {
  claim if succeeds { db.is_rearranged(old db, id, now) } else { identical(db, old db) }
  claim if succeeds {
    counts_once(old db, db, id, version)
      and ((old db).meeting(id), db.meeting(id)) is (some(was), some(saved))
      and was.record.is_started()
      and not was.record.has_started(topic_id)
      and saved.record.is_one_ahead_of(was.record)
      and saved.record.current()?.topic_id == topic_id
  }

  // Only that topic moves, and the press is a fair one for the order that people then see.
  claim if succeeds {
    db.meeting(id)?.record.presses.last() is some(recorded) and any shown: Agenda {
      any wanted: Agenda {
        is_true_to(shown, old db, id)
          and wanted.puts_first_in_line(shown, topic_id)
          and db.is_running_order(id, wanted.topics.map(place_of))
          and wanted.is_fair_press(recorded, now)
      }
    }
  }

  // The chair is never told that it worked, only to see some other topic on, or none.
  claim if succeeds {
    every shown: Agenda {
      if is_true_to(shown, db, id) { shown.has_just_on(topic_id, now) }
    }
  }

  meeting = meeting_to_run(db, user, id, now, version)
  if not meeting.record.is_started() { fail calls.invalid("This meeting hasn't been started yet.") }
  started.check_unstarted(db, user, id, topic_id, "it can't be taken again")
  current = agendas.get(user, db, id)
  wanted =
    current.with_first_in_line(topic_id) else fail calls.not_found("That topic has been removed.")
  at = wanted.record.first_waiting(wanted.topics.map(topic => topic.id))
  check_can_start(wanted, at, wanted.minute_at(now))
  press = wanted.next_press(now)
  save(edit db, user, meeting, wanted, meeting.record.after(press))
  spec places = current.topics.map(place_of)
  spec arranged = wanted.topics.map(place_of)
  proof permutation_map(wanted.topics, current.topics, place_of)
  proof permutation_map(arranged, places, place => place.topic_id)
  proof saved_order_is_shown(old db, db, id, places, arranged)
  prove db.meeting(id)?.record.presses.last() == press
  prove is_true_to(current, old db, id)
    and wanted.puts_first_in_line(current, topic_id)
    and db.is_running_order(id, wanted.topics.map(place_of))
    and wanted.is_fair_press(press, now)
  prove press.minute < current.details.finish_minute()
  prove every shown: Agenda {
    if is_true_to(shown, db, id) { shown.has_just_on(topic_id, now) }
  } by {
    prove shown.minute_at(now) == press.minute
    shows_just_that_on(shown, meeting.record, topic_id, now)
  }
}

export mutation undo(user: User, edit db: State, now: Now, id: Text, version: Int) {
  claim if succeeds { db.is_rearranged(old db, id, now) }
  claim if succeeds {
    counts_once(old db, db, id, version)
      and ((old db).meeting(id), db.meeting(id)) is (some(was), some(saved))
      and was.record.is_one_ahead_of(saved.record)
  }

  meeting = meeting_to_run(db, user, id, now, version)
  undone = meeting.record.undone() else fail calls.invalid("There's no press to take back.")
  save(edit db, user, meeting, agendas.get(user, db, id), undone)
}

// A version never goes back (`State.rules`), so a press that has been accepted never is again.
spec fn counts_once(before: State, after: State, id: Str, version: Int) -> Bool {
  before.meeting(id)?.record.version == version and after.meeting(id)?.record.version == version + 1
}

fn meeting_to_run(db: State, user: User, id: Str, now: Moment, version: Int) -> Meeting {
  meeting = access.meeting_to_arrange(db, user, id, now)
  if now < meeting.starts_at { fail calls.invalid("It isn't time for this meeting yet.") }
  if version != meeting.record.version {
    fail calls.invalid("Another press came first, so that one changed nothing.")
  }

  meeting
}

// This saves the order too, so that every started topic has its place in that.
fn save(edit db: State, user: User, meeting: Meeting, current: Agenda, take record: Record) {
  claim if succeeds {
    db.meetings.differs_only_at((old db).meetings, current.id)
      and db.meeting(current.id) is some(held)
      and held.has_same_terms(meeting)
      and identical(held.record, record)
      and identical(held.order, current.topics.map(place_of))
      and held.leaves_room()
  }

  saved = Meeting { ..meeting, order: current.topics.map(place_of), record }
  started.check_room(db, user, current.id, saved)
  db.meetings.put(current.id, Private(current.id, saved))
}

// `at` is the chosen topic's new position. A pin that's in the way is mentioned before any lack of
// time, since unpinning may mend both.
fn check_can_start(wanted: Agenda, at: Int, minute: Int) {
  require 0 <= at < wanted.topics.size
  claim succeeds
    == (has_pins_in_order(wanted.topics.map(place_of), wanted.details)
      and wanted.can_start(at, minute))

  chosen = wanted.topics[at]
  title = chosen.details.title
  if chosen.pin is some(pin) and pin.minute() > minute {
    fail calls.invalid("“{title}” is pinned, and can't start early. Unpin it first.")
  }

  var closes = wanted.details.finish_minute(), limit: Text = "the finish"
  if wanted.topics[at + 1..].first_where(topic => topic.pin is not none) is some(next)
      and next.pin is some(pin) {
    (closes, limit) = (pin.minute(), "the pin of “{next.details.title}”")
    if closes <= minute {
      fail calls.invalid(
        "“{next.details.title}” is pinned, and its time has come. Unpin it to take “{title}” first."
      )
    }
  }

  if not has_pins_in_order(wanted.topics.map(place_of), wanted.details) {
    fail calls.invalid("Pinned topics stay in the order of their times. Unpin “{title}” first.")
  }

  minimum = chosen.details.need.minimum
  if minimum > closes - minute {
    fail calls.invalid(
      "“{title}” needs {minimum} min, with only {closes - minute} left before {limit}."
    )
  }
}

const nothing_fits = "No waiting topic fits in the time that's left."

fn why_nothing_starts(current: Agenda, now: Moment) -> Text {
  // The chair is told to give up just if no change of order or pins could start a waiting topic.
  claim (result == nothing_fits) == every at in 0..current.topics.size {
    if current.record.is_waiting(current.topics.map(topic => topic.id), at) {
      current.minute_at(now) + current.topics[at].details.need.minimum
        > current.details.finish_minute()
    }
  }

  if current.first_to_fit(now) is some(line) {
    return "“{line.topic.details.title}” is pinned, and can't start early. Press again once its time has come."
  }

  left = current.details.finish_minute() - current.minute_at(now)
  waiting = current.topics[current.record.first_waiting(current.topics.map(topic => topic.id))..]
  if waiting.all(topic => topic.details.need.minimum > left) { return nothing_fits }

  first = current.in_line(now)[0]
  :dropped(short_by) = first.outcome else panic("no topic in line fits")
  (title, minimum) = (first.topic.details.title, first.topic.details.need.minimum)
  why = "“{title}” needs {minimum} minutes and has {minimum - short_by}."
  remedy = remedy_for(current, first.topic, now) else return why
  "{why} You can {remedy.words} a shorter topic ahead of it."
}

table Remedy     | words: Str {
  move           | "move"
  unpin_and_move | "unpin it, and then move"
  move_start_too | "move the meeting's start to now, and then move"
}

// What the chair can do when `first` is too long to start. Until Start, times count from the
// meeting's start, so a topic that's moved up may land in the past. With a pin, which that start
// can't pass, nothing is sure to work.
fn remedy_for(current: Agenda, first: AgendaTopic, now: Moment) -> Remedy? {
  if current.record.is_started() {
    return if first.pin is none { :move } else { :unpin_and_move }
  }

  if current.topics.any(topic => topic.pin is not none) { return none }
  if current.details.start_minute() < current.minute_at(now) { :move_start_too } else { :move }
}

// Doing as a refused Start says puts no topic in the past, and Start then puts the new first one on
// if its minimum fits. `wanted` is the agenda after either step, and `was` is from before that one.
pub proof fn remedy_works(
  current: Agenda,
  first: AgendaTopic,
  now: Moment,
  was: Schedule,
  wanted: Agenda,
) {
  spec minute = current.minute_at(now)
  spec finish = current.details.finish_minute()
  spec delay = wanted.details.start_minute() - current.details.start_minute()

  require not current.record.is_started() and current.stage(now) is :under_way
  require remedy_for(current, first, now) is some(remedy)
    and if remedy is :move_start_too { wanted.details.start_minute() == minute } else { delay == 0 }
  require wanted.starts_at.micros() == current.starts_at.micros() + delay * 60_000_000
  require wanted.details.finish_minute() == finish and wanted.record == current.record
  require is_permutation(wanted.topics, current.topics)
  require was.entries.all_distinct(entry => entry.topic_id)

  claim if was.outcomes() returns _
      and wanted.schedule().outcomes() returns _
      and first_skipped(was, wanted.schedule(), now) returns skipped {
    skipped is none
  }

  claim if wanted.topics.first() is some(top)
      and minute + top.details.need.minimum <= finish
      and wanted.next_press(now) returns press {
    press.turn?.topic_id == top.id
  }
}
