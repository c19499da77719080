// Changing who is in a meeting, and who chairs it. In each of these, `id` is the meeting's.
import calls
import server/backend { Now, Tx, User }
import server/private_rows { Private }
import ./access
import ./account { name_of }
import ./state { Meeting, Seat, State }

pub data Colleague { key id: Text, name: Text }

// Those whom the user can add to a meeting without a link.
export query colleagues(user: User, db: State) -> List<Colleague> {
  access.colleague_ids(db, user).map(id => Colleague { id, name: name_of(db, id) })
}

export mutation add(user: User, edit db: State, now: Now, id: Text, person_ids: List<Text>) {
  claim (old db).meeting(id)?.chair_id == user.id or identical(db.seats, (old db).seats)

  _ = access.chaired_meeting(db, user, id)
  known = access.colleague_ids(db, user)
  for person_id in person_ids {
    if not known.has(person_id) {
      fail calls.invalid(
        "You can only add people who are in a meeting with you. Send the others the link."
      )
    }

    if not db.seats.has((id, person_id)) { db.add_seat(id, person_id, Seat { since: now }) }
  }
}

// This replaces the link too, or they could come straight back in. Their topics stay.
export mutation remove(user: User, edit db: State, edit tx: Tx, id: Text, person_id: Text) {
  meeting = access.chaired_meeting(db, user, id)
  unseat(edit db, id, meeting, person_id)
  db.meetings.put(id, Private(id, Meeting { ..meeting, invitation_code: tx.new_id() }))
}

export mutation leave(user: User, edit db: State, id: Text) {
  meeting = access.meeting(db, user, id)
  unseat(edit db, id, meeting, user.id)
}

export mutation hand_over(user: User, edit db: State, edit tx: Tx, id: Text, person_id: Text) {
  meeting = access.chaired_meeting(db, user, id)
  check_seated(db, id, person_id)
  if tx.members.get(person_id)?.disabled == true {
    fail calls.invalid("Their account is disabled, so they can't chair. Choose someone else.")
  }

  db.meetings.put(id, Private(id, Meeting { ..meeting, chair_id: person_id }))
}

fn unseat(edit db: State, id: Str, meeting: Meeting, person_id: Str) {
  if person_id == meeting.chair_id {
    fail calls.invalid("A meeting needs its chair. Hand over to someone else first.")
  }

  check_seated(db, id, person_id)
  db.remove_seat(id, person_id)
}

fn check_seated(db: State, id: Str, person_id: Str) {
  if not db.seats.has((id, person_id)) {
    fail calls.not_found("They're no longer in this meeting.")
  }
}
