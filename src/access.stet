// Who may see and do what. Queries and mutations get their rows from these functions, and don't
// test the user themselves.
import calls
import server/backend { User }
import server/private_rows
import ./state { Meeting, State }

// A stranger gets the same answer as for a meeting that doesn't exist.
pub fn meeting(db: State, user: User, id: Str) -> Meeting {
  claim if succeeds { db.seats.has((id, user.id)) }

  if db.seats.has((id, user.id))
      and db.meetings.get(id) is some(stored)
      and stored.read(private_rows.read_as(id)) is some(found) {
    return found
  }

  fail calls.not_found("That meeting has been deleted, or you aren't in it.")
}

pub fn meeting_ids(db: State, user: User) -> List<Text> {
  db.seats.all_with_key(it => it.person, user.id).keys().map(((meeting_id, _)) => meeting_id)
}

pub fn is_chair(user: User, saved: Meeting) -> Bool { saved.chair_id == user.id }
