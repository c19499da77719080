// Finds the topics that a change would skip in a meeting that nobody has started. Until Start,
// nothing records what was really discussed, so this goes by the clock.
import ./details { MeetingDetails, Pin, TopicDetails }
import ./timetable { Outcome, Request }

pub data Entry { topic_id: Text, details: TopicDetails, pin: Pin? }

// All that a meeting's times depend on. Unlike an agenda, it's the same whoever is looking.
pub data Schedule { details: MeetingDetails, starts_at: Moment, entries: List<Entry> }

pub fn Schedule.requests(self) -> List<Request> {
  @entries.map(entry => Request { need: entry.details.need, pin: entry.pin?.minute() })
}

pub fn Schedule.outcomes(self) -> List<Outcome> {
  timetable.plan(@requests(), @details.start_minute(), @details.finish_minute())
}

// This counts from `starts_at`, since a change may move the meeting to another day.
fn Schedule.has_reached(self, minute: Int, now: Moment) -> Bool {
  now - @starts_at >= 1m * (minute - @details.start_minute())
}

// Returns the first topic, in the new order, that's owed time and would already have ended.
pub fn first_skipped(before: Schedule, after: Schedule, now: Moment) -> Entry? {
  claim if before.entries.all_distinct(entry => entry.topic_id) {
    is_first_skipped(
      result,
      Timed { schedule: before, outcomes: before.outcomes() },
      Timed { schedule: after, outcomes: after.outcomes() },
      now,
    )
  }

  (earlier, later) = (before.outcomes(), after.outcomes())
  spec was = Timed { schedule: before, outcomes: earlier }
  spec next = Timed { schedule: after, outcomes: later }
  for to, entry in after.entries {
    invariant if before.entries.all_distinct(it => it.topic_id) {
      every ahead in 0..to { not is_skipped(was, next, ahead, now) }
    }

    has_ended = later[to] is :timed(slot) and after.has_reached(slot.end(), now)
    if not has_ended { continue }

    // A topic that's being added isn't owed time.
    from = before.entries.find_where(it => it.topic_id == entry.topic_id) else continue
    has_had_minimum = earlier[from] is :timed(slot)
      and before.has_reached(slot.start + entry.details.need.minimum, now)
    if not has_had_minimum {
      prove is_skipped(was, next, to, now)
      return entry
    }
  }

  none
}

// A schedule with the times that it gives.
pub spec data Timed { schedule: Schedule, outcomes: List<Outcome> }

// `found` is none just if no topic is skipped.
pub spec fn is_first_skipped(found: Entry?, before: Timed, after: Timed, now: Moment) -> Bool {
  any first in 0..=after.schedule.entries.size {
    found == after.schedule.entries.get(first)
      and (found is none or is_skipped(before, after, first, now))
      and every to in 0..first { not is_skipped(before, after, to, now) }
  }
}

spec fn is_skipped(before: Timed, after: Timed, to: Int, now: Moment) -> Bool {
  entry = after.schedule.entries[to]
  minute = minute_shown(before.schedule, now)
  is_owed_time = any from in 0..before.schedule.entries.size {
    before.schedule.entries[from].topic_id == entry.topic_id and match before.outcomes[from] {
      :timed(slot) => minute < slot.start or minute - slot.start < entry.details.need.minimum
      else => true
    }
  }

  has_ended = after.outcomes[to] is :timed(slot)
    and slot.start + slot.minutes <= minute_shown(after.schedule, now)
  is_owed_time and has_ended
}

// The minute on the meeting's clocks.
spec fn minute_shown(held: Schedule, now: Moment) -> Int {
  held.details.start_minute() + (now.micros() - held.starts_at.micros()).floor_div(60_000_000)
}

// Someone who is waiting for their topic will yet see it come on, or else see that it has dropped
// off.
pub proof fn nobody_waits_in_vain(
  before: Schedule,
  after: Schedule,
  now: Moment,
  from: Int,
  to: Int,
) {
  require before.entries.all_distinct(entry => entry.topic_id)
  require 0 <= from < before.entries.size and 0 <= to < after.entries.size
  require before.entries[from].topic_id == after.entries[to].topic_id
  claim if first_skipped(before, after, now) returns none
      and before.outcomes() returns earlier
      and after.outcomes() returns later
      and earlier[from] is :timed(promised)
      and promised.start > minute_shown(before, now)
      and later[to] is :timed(slot) {
    max(slot.start, minute_shown(after, now))
      < slot.start + slot.minutes
      <= after.details.finish_minute()
  }
}
