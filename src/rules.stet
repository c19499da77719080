// The questions that `State.rules` asks about a change. They can look inside anyone's rows, so the
// claim in main.stet keeps queries and mutations from calling them.
import server/private_rows { Private }
import ../share/record { Press, Record }
import ../share/timetable { Outcome }
import ./skipping
import ./state { Meeting, Place, Seat, State, Topic }

pub fn is_owner(topic: Private<Topic>?, user_id: Str) -> Bool { opened(topic)?.owner_id == user_id }

// A topic that's saved has to be the user's, and so does any that it replaces.
pub fn is_written_by_owner(was: Private<Topic>?, saved: Private<Topic>?, user_id: Str) -> Bool {
  saved is none or (is_owner(saved, user_id) and (was is none or is_owner(was, user_id)))
}

pub fn is_chair(db: State, meeting_id: Str, user_id: Str) -> Bool {
  opened(db.meetings.get(meeting_id))?.chair_id == user_id
}

// Returns none unless the meeting has been handed over.
pub fn new_chair_id(was: Private<Meeting>?, saved: Private<Meeting>?) -> Text? {
  (earlier, later) = (try opened(was), try opened(saved))
  if later.chair_id == earlier.chair_id { none } else { later.chair_id }
}

pub fn gave_current_code(db: State, meeting_id: Str, person_id: Str, seat: Seat) -> Bool {
  meeting = opened(db.meetings.get(meeting_id)) else return false
  seat.code_given?.owner == person_id and opened(seat.code_given) == meeting.invitation_code
}

pub fn has_same_link(before: State, after: State, meeting_id: Str) -> Bool {
  meeting = opened(after.meetings.get(meeting_id)) else return false
  opened(before.meetings.get(meeting_id))?.invitation_code == meeting.invitation_code
}

pub fn is_over(row: Private<Meeting>?, now: Moment) -> Bool {
  opened(row) is some(meeting) and meeting.is_over(now)
}

// Only the chair and the link may differ.
pub fn has_same_plan(was: Private<Meeting>?, saved: Private<Meeting>?) -> Bool {
  (some(earlier), some(later)) = (opened(was), opened(saved)) else return false
  later == Meeting { ..earlier, chair_id: later.chair_id, invitation_code: later.invitation_code }
}

pub fn skips_nothing(before: State, after: State, meeting_id: Str, now: Moment) -> Bool {
  skipping.skipped_topic(before, after, private_rows.read_as(meeting_id), now) is none
}

// A record starts empty. A change leaves it alone, or adds or takes back one press, and counts
// that. Once the meeting is over, the only press is one that ends its last topic after a break.
pub fn is_pressed_once(was: Private<Meeting>?, saved: Private<Meeting>?, now: Moment) -> Bool {
  later = opened(saved)?.record else return true
  meeting = opened(was) else return later == Record()
  earlier = meeting.record
  is_fair_press = if meeting.is_over(now) {
    meeting.is_over(now - 15m)
      and earlier.current() is not none
      and later.is_one_ahead_of(earlier)
      and later.presses.last() == Press { minute: meeting.details.finish_minute(), turn: none }
  } else {
    meeting.starts_at <= now and (later.is_one_ahead_of(earlier) or earlier.is_one_ahead_of(later))
  }

  later == earlier or (later.version - 1 == earlier.version and is_fair_press)
}

// Once a meeting has been over for 15 minutes, each started topic keeps what it took, even if the
// meeting is then left to run to a new finish.
pub fn keeps_times_taken(was: Private<Meeting>?, saved: Private<Meeting>?, now: Moment) -> Bool {
  (some(earlier), some(later)) = (opened(was), opened(saved)) else return true
  not earlier.is_over(now - 15m) or earlier.record.presses.all(press => {
    turn = press.turn else return true
    final_outcome(later, turn.topic_id) == final_outcome(earlier, turn.topic_id)
  })
}

fn final_outcome(meeting: Meeting, topic_id: Str) -> Outcome {
  finish = meeting.details.finish_minute()
  meeting.record.outcome_of(topic_id, finish, finish)
}

pub fn leaves_room(saved: Private<Meeting>?) -> Bool { opened(saved)?.clash() is none }

pub fn has_started(db: State, meeting_id: Str, topic_id: Str) -> Bool {
  opened(db.meetings.get(meeting_id)) is some(meeting) and meeting.record.has_started(topic_id)
}

pub fn has_same_need(was: Private<Topic>?, saved: Private<Topic>?) -> Bool {
  earlier = opened(was) else return true
  opened(saved)?.details.need == earlier.details.need
}

pub fn keeps_start(was: Private<Meeting>?, saved: Private<Meeting>?) -> Bool {
  (some(earlier), some(later)) = (opened(was), opened(saved)) else return true
  not earlier.record.is_started()
    or (later.details.date == earlier.details.date and later.details.start == earlier.details.start)
}

// The started topics keep their pins. Up to the last of them, a topic may only leave the order.
pub fn keeps_started_places(was: Private<Meeting>?, saved: Private<Meeting>?) -> Bool {
  (some(earlier), some(later)) = (opened(was), opened(saved)) else return true
  record = earlier.record
  (had, has) = (ids_not_waiting(earlier.order, record), ids_not_waiting(later.order, record))
  has == had.filter(id => has.has(id))
    and started_places(later.order, record) == started_places(earlier.order, record)
}

fn ids_not_waiting(order: [Place], record: Record) -> List<Text> {
  ids = order.map(place => place.topic_id)
  ids[..record.first_waiting(ids)]
}

fn started_places(order: [Place], record: Record) -> List<Place> {
  order.filter(place => record.has_started(place.topic_id))
}

pub fn is_chair_seated(db: State, meeting_id: Str) -> Bool {
  meeting = opened(db.meetings.get(meeting_id)) else return true
  db.seats.has((meeting_id, meeting.chair_id))
}

fn opened<T: Owned + Copy>(row: Private<T>?) -> T? {
  stored = try row
  stored.read(private_rows.read_as(stored.owner))
}
