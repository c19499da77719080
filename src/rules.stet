// The questions that `State.rules` asks about a change. They can look inside anyone's rows, so the
// claim in main.stet keeps queries and mutations from calling them.
import server/private_rows { Private }
import ./skipping
import ./state { Meeting, Seat, State, Topic }

pub fn is_owner(topic: Private<Topic>?, user_id: Str) -> Bool { opened(topic)?.owner_id == user_id }

// A topic that's saved has to be the user's, and so does any that it replaces.
pub fn is_written_by_owner(was: Private<Topic>?, saved: Private<Topic>?, user_id: Str) -> Bool {
  saved is none or (is_owner(saved, user_id) and (was is none or is_owner(was, user_id)))
}

pub fn is_chair(db: State, meeting_id: Str, user_id: Str) -> Bool {
  opened(db.meetings.get(meeting_id))?.chair_id == user_id
}

// Returns none unless the meeting has been handed over.
pub fn new_chair_id(was: Private<Meeting>?, saved: Private<Meeting>?) -> Text? {
  (earlier, later) = (try opened(was), try opened(saved))
  if later.chair_id == earlier.chair_id { none } else { later.chair_id }
}

pub fn gave_current_code(db: State, meeting_id: Str, person_id: Str, seat: Seat) -> Bool {
  meeting = opened(db.meetings.get(meeting_id)) else return false
  seat.code_given?.owner == person_id and opened(seat.code_given) == meeting.invitation_code
}

pub fn has_same_link(before: State, after: State, meeting_id: Str) -> Bool {
  meeting = opened(after.meetings.get(meeting_id)) else return false
  opened(before.meetings.get(meeting_id))?.invitation_code == meeting.invitation_code
}

pub fn is_over(row: Private<Meeting>?, now: Moment) -> Bool {
  opened(row) is some(meeting) and meeting.is_over(now)
}

// Only the chair and the link may differ.
pub fn has_same_plan(was: Private<Meeting>?, saved: Private<Meeting>?) -> Bool {
  (some(earlier), some(later)) = (opened(was), opened(saved)) else return false
  later == Meeting { ..earlier, chair_id: later.chair_id, invitation_code: later.invitation_code }
}

pub fn skips_nothing(before: State, after: State, meeting_id: Str, now: Moment) -> Bool {
  skipping.skipped_topic(before, after, private_rows.read_as(meeting_id), now) is none
}

pub fn is_chair_seated(db: State, meeting_id: Str) -> Bool {
  meeting = opened(db.meetings.get(meeting_id)) else return true
  db.seats.has((meeting_id, meeting.chair_id))
}

fn opened<T: Owned + Copy>(row: Private<T>?) -> T? {
  stored = try row
  stored.read(private_rows.read_as(stored.owner))
}
