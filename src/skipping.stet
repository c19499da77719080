// While a meeting is on, no change may put a topic that's owed time wholly into the past.
import calls
import server/backend { User }
import server/private_rows { Reader }
import ../share/schedule { Entry, Schedule, first_skipped }
import ./access
import ./state { Meeting, State }

// A mutation that can alter the times calls this after its edits, which a refusal undoes.
pub fn check_none_skipped(before: State, after: State, user: User, id: Str, now: Moment) {
  skipped = skipped_topic(before, after, access.reader(before, user, id), now) else return
  fail calls.invalid(
    "That change would put “{skipped.details.title}” in the past, and it's still owed time."
  )
}

// Returns the first topic that this change skips, in the meeting that `reader` opens.
pub fn skipped_topic(before: State, after: State, reader: Reader, now: Moment) -> Entry? {
  earlier = try meeting_in(before, reader)
  if now < earlier.starts_at or earlier.is_over(now) { return none }
  later = try meeting_in(after, reader)
  first_skipped(schedule_of(before, reader, earlier), schedule_of(after, reader, later), now)
}

fn meeting_in(db: State, reader: Reader) -> Meeting? {
  stored = try db.meetings.get(reader.owner)
  stored.read(reader)
}

fn schedule_of(db: State, reader: Reader, meeting: Meeting) -> Schedule {
  topics = access.topics(db, reader)
  var entries = List<Entry>()
  for place in meeting.places(topics.keys()) {
    topic = topics.get(place.topic_id) else panic("only a topic has a place")
    entries.push(Entry { topic_id: place.topic_id, details: topic.details, pin: place.pin })
  }

  Schedule { details: meeting.details, starts_at: meeting.starts_at, entries }
}
