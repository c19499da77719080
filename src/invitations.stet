// Getting into a meeting by the link that its chair hands out.
import server/backend { Now, Tx, User }
import server/private_rows { Private }
import ../share/details { MeetingDetails }
import ./access
import ./account { name_of }
import ./state { Meeting, Seat, State }

pub data Invitation { details: MeetingDetails, zone: Text, chair: Text, has_joined: Bool }

// The link shows what the meeting is, but not its topics or who else is in it.
export query show(user: User, db: State, id: Text, code: Text) -> Invitation {
  (details, zone, chair_id) = access.invitation(db, id, code)
  Invitation { details, zone, chair: name_of(db, chair_id), has_joined: access.is_in(db, user, id) }
}

export mutation accept(user: User, edit db: State, now: Now, id: Text, code: Text) {
  claim succeeds == ((old db).meeting(id)?.invitation_code == code)
  claim if succeeds { db.seats.has((id, user.id)) }
  claim if fails { identical(db.seats, (old db).seats) }

  _ = access.invitation(db, id, code)
  if not access.is_in(db, user, id) {
    db.add_seat(id, user.id, Seat { since: now, code_given: Private(user.id, code) })
  }
}

// The old link stops working. Those who have used it stay in the meeting.
export mutation renew(user: User, edit db: State, edit tx: Tx, id: Text) {
  meeting = access.chaired_meeting(db, user, id)
  db.meetings.put(id, Private(id, Meeting { ..meeting, invitation_code: tx.new_id() }))
}
