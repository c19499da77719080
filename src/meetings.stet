// Setting up meetings, and listing someone's own.
import calls
import server/backend { Now, Tx, User }
import server/private_rows { Private }
import ../share/details { MeetingDetails }
import ./access
import ./account
import ./state { Meeting, Seat, State }
import ./zones

pub data Listing { key id: Text, details: MeetingDetails, chair: Text, starts_at: Moment }

// The earliest comes first.
export query list(user: User, db: State) -> List<Listing> {
  listings = access.meeting_ids(db, user).map(id => {
    Meeting { details, chair_id, starts_at, .. } = access.meeting(db, user, id)
    Listing { id, details, chair: account.name_of(db, chair_id), starts_at }
  })

  listings.sorted_by(listing => listing.starts_at)
}

// Returns the new meeting's id. Whoever sets it up is its chair.
export mutation create(
  user: User,
  edit db: State,
  edit tx: Tx,
  zone: Text,
  details: MeetingDetails,
) -> Text {
  starts_at = zones.start_of(details, zone)
  meeting = Meeting { chair_id: user.id, details, zone, starts_at, invitation_code: tx.new_id() }
  check_still_to_finish(meeting, tx.now)

  id = tx.new_id()
  db.meetings.insert(id, Private(id, meeting))
  db.seats.put((id, user.id), Seat { since: tx.now })
  id
}

fn check_still_to_finish(meeting: Meeting, now: Moment) {
  if meeting.is_over(now) {
    fail calls.invalid("That meeting would already be over.", field: "date")
  }
}
