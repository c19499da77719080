// Who may see and do what. Queries and mutations get their rows from these functions, and don't
// test the user themselves.
import calls
import server/backend { User }
import server/private_rows
import ../share/details { MeetingDetails }
import ./state { Meeting, State }

// A stranger gets the same answer as for a meeting that doesn't exist.
pub fn meeting(db: State, user: User, id: Str) -> Meeting {
  claim if succeeds { db.seats.has((id, user.id)) }

  if is_in(db, user, id)
      and db.meetings.get(id) is some(stored)
      and stored.read(private_rows.read_as(id)) is some(found) {
    return found
  }

  fail calls.not_found("That meeting has been deleted, or you aren't in it.")
}

pub fn meeting_ids(db: State, user: User) -> List<Text> {
  db.seats.all_with_key(it => it.person, user.id).keys().map(((meeting_id, _)) => meeting_id)
}

pub fn is_chair(user: User, saved: Meeting) -> Bool { saved.chair_id == user.id }

pub fn is_in(db: State, user: User, id: Str) -> Bool { db.seats.has((id, user.id)) }

pub fn chaired_meeting(db: State, user: User, id: Str) -> Meeting {
  found = meeting(db, user, id)
  if not is_chair(user, found) { fail calls.forbidden("Only the chair can do that.") }
  found
}

// Returns all that a link shares, which is the meeting's details, its zone and its chair's id.
pub fn invitation(db: State, id: Str, code: Str) -> (MeetingDetails, Text, Text) {
  if db.meetings.get(id) is some(stored)
      and stored.read(private_rows.read_as(id)) is some(found)
      and found.invitation_code == code {
    return (found.details, found.zone, found.chair_id)
  }

  fail calls.not_found("That link no longer works. Ask the chair for a new one.")
}

pub fn attendee_ids(db: State, user: User, id: Str) -> List<Text> {
  if not is_in(db, user, id) { return [] }
  db.seats.all().under(id).keys().map(((_, person)) => person)
}
