// The chair's Start, Next and Undo. In each of these, `id` is the meeting's, and `version` is that
// of the record which their screen showed.
import calls
import server/backend { Now, User }
import server/private_rows { Private }
import ../share/agenda { Agenda }
import ../share/record { Record }
import ./access
import ./agendas { place_of }
import ./started
import ./state { Meeting, State }

// Start is the first of these.
export mutation next(user: User, edit db: State, now: Now, id: Text, version: Int) {
  meeting = meeting_to_run(db, user, id, now, version)
  current = agendas.get(user, db, id)
  press = current.next_press(now)
  if press.turn is none and meeting.record.current() is none {
    fail calls.invalid(why_nothing_starts(current, now))
  }

  save(edit db, user, meeting, current, meeting.record.after(press))
}

export mutation undo(user: User, edit db: State, now: Now, id: Text, version: Int) {
  meeting = meeting_to_run(db, user, id, now, version)
  undone = meeting.record.undone() else fail calls.invalid("There's no press to take back.")
  save(edit db, user, meeting, agendas.get(user, db, id), undone)
}

fn meeting_to_run(db: State, user: User, id: Str, now: Moment, version: Int) -> Meeting {
  meeting = access.meeting_to_arrange(db, user, id, now)
  if now < meeting.starts_at { fail calls.invalid("It isn't time for this meeting yet.") }
  if version != meeting.record.version {
    fail calls.invalid("Another press came first, so that one changed nothing.")
  }

  meeting
}

// This saves the order too, so that every started topic has its place in that.
fn save(edit db: State, user: User, meeting: Meeting, current: Agenda, take record: Record) {
  saved = Meeting { ..meeting, order: current.topics.map(place_of), record }
  started.check_room(db, user, current.id, saved)
  db.meetings.put(current.id, Private(current.id, saved))
}

fn why_nothing_starts(current: Agenda, now: Moment) -> Text {
  line = current.first_to_fit(now) else return "No waiting topic fits in the time that's left."
  "“{line.topic.details.title}” is pinned, and can't start early. Press again once its time has come."
}
