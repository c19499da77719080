// From a meeting's start, no change may put a topic that's owed time wholly into the past, and nor
// may a reopening. That's until the chair starts it, since its waiting topics then follow the
// clock.
import calls
import server/backend { User }
import server/private_rows { Reader }
import ../share/agenda { Agenda }
import ../share/schedule { Entry, Schedule, Timed, first_skipped, is_first_skipped }
import ./access
import ./agendas { is_true_to, place_of }
import ./reopening
import ./state { Meeting, Place, State }

// A mutation that can alter the times, other than a press, makes its edit through this. The edit is
// made first, to see what times it gives, and a refusal undoes it.
pub fn save_unless_skipping(
  edit db: State,
  user: User,
  id: Str,
  now: Moment,
  make_edit: fn(edit State),
) {
  before = copy db
  make_edit(edit db)
  check_none_skipped(before, db, user, id, now)
}

fn check_none_skipped(before: State, after: State, user: User, id: Str, now: Moment) {
  skipped = skipped_topic(before, after, access.reader(before, user, id), now) else return
  why = "That change would put “{skipped.details.title}” in the past, and it's still owed time."
  if not access.meeting(before, user, id).is_over(now) { fail calls.invalid(why) }
  fail calls.invalid("{why} {reopening.how_to_make_room(access.meeting(after, user, id))}")
}

// Returns the first topic that this change skips, in the meeting that `reader` opens.
pub fn skipped_topic(before: State, after: State, reader: Reader, now: Moment) -> Entry? {
  // It goes by the agendas that people are shown before the change and after it.
  claim every was: Agenda {
    every next: Agenda {
      if is_true_to(was, before, reader.owner)
          and is_true_to(next, after, reader.owner)
          and was.schedule().outcomes() returns had
          and next.schedule().outcomes() returns has {
        if was.stage(now) is not :upcoming
            and not was.record.is_started()
            and not next.record.is_started() {
          is_first_skipped(
            result,
            Timed { schedule: was.schedule(), outcomes: had },
            Timed { schedule: next.schedule(), outcomes: has },
            now,
          )
        } else {
          result is none
        }
      }
    }
  }

  earlier = try meeting_in(before, reader)
  if now < earlier.starts_at { return none }
  later = try meeting_in(after, reader)
  if earlier.record.is_started() or later.record.is_started() { return none }
  first_skipped(schedule_of(before, reader, earlier), schedule_of(after, reader, later), now)
}

// Whoever's topic had dropped off a meeting that was over isn't shown it as if it had been held,
// whether or not that meeting was started. `from` and `to` are that topic's positions.
pub proof fn reopening_holds_nothing(
  before: State,
  after: State,
  reader: Reader,
  was: Agenda,
  next: Agenda,
  now: Moment,
  from: Int,
  to: Int,
) {
  require is_true_to(was, before, reader.owner) and is_true_to(next, after, reader.owner)
  require was.stage(now) is :over and was.record.is_started() == next.record.is_started()
  require 0 <= from < was.topics.size and 0 <= to < next.topics.size
  require was.topics[from].id == next.topics[to].id
  claim if skipped_topic(before, after, reader, now) returns none
      and was.schedule().outcomes() returns _
      and next.schedule().outcomes() returns _
      and was.lines(now) returns earlier
      and next.lines(now) returns later
      and earlier[from].slot() is none
      and later[to].outcome is :timed(slot) {
    minutes_in = slot.start + slot.minutes - next.details.start_minute()
    now.micros() < next.starts_at.micros() + minutes_in * 60_000_000
  }
}

fn meeting_in(db: State, reader: Reader) -> Meeting? {
  stored = try db.meetings.get(reader.owner)
  stored.read(reader)
}

fn schedule_of(db: State, reader: Reader, meeting: Meeting) -> Schedule {
  proved require db.meeting(reader.owner) == meeting
  claim result.entries.all_distinct(entry => entry.topic_id)
  claim every shown: Agenda {
    if is_true_to(shown, db, reader.owner) { identical(result, shown.schedule()) }
  }

  topics = access.topics(db, reader)
  places = meeting.places(topics.keys())
  prove db.is_running_order(reader.owner, places)
  prove every shown: Agenda {
    if is_true_to(shown, db, reader.owner) { shown.topics.map(place_of) == places }
  } by {
    one_running_order(db, reader.owner, shown.topics.map(place_of), places, places.size + 1)
  }

  var entries = List<Entry>()
  for place in places {
    topic = topics.get(place.topic_id) else panic("only a topic has a place")
    entries.push(Entry { topic_id: place.topic_id, details: topic.details, pin: place.pin })
  }

  Schedule { details: meeting.details, starts_at: meeting.starts_at, entries }
}

// The saved rows allow only one running order. This shows that of its first `count` places.
proof fn one_running_order(db: State, id: Str, first: [Place], second: [Place], count: Int) {
  require db.is_running_order(id, first) and db.is_running_order(id, second) and count >= 0
  claim every i in 0..count { first.get(i) == second.get(i) }

  if count > 0 { one_running_order(db, id, first, second, count - 1) }
}
