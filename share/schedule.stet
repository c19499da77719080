// Finds the topics that a change in mid-meeting would skip. Nothing records what was really
// discussed, so this goes by the clock.
import ./details { MeetingDetails, Pin, TopicDetails }
import ./timetable { Outcome, Request }

pub data Entry { topic_id: Text, details: TopicDetails, pin: Pin? }

// All that a meeting's times depend on. Unlike an agenda, it's the same whoever is looking.
pub data Schedule { details: MeetingDetails, starts_at: Moment, entries: List<Entry> }

fn Schedule.outcomes(self) -> List<Outcome> {
  requests = @entries.map(entry => Request { need: entry.details.need, pin: entry.pin?.minute() })
  timetable.plan(requests, @details.start_minute(), @details.finish_minute())
}

// Times are compared as moments, since a change may move the meeting to another day.
fn Schedule.moment_at(self, minute: Int) -> Moment {
  @starts_at + 1m * (minute - @details.start_minute())
}

// Returns the first topic, in the new order, that's owed time and would already have ended.
pub fn first_skipped(before: Schedule, after: Schedule, now: Moment) -> Entry? {
  (earlier, later) = (before.outcomes(), after.outcomes())
  for to, entry in after.entries {
    has_ended = later[to] is :timed(slot) and after.moment_at(slot.end()) <= now
    if not has_ended { continue }

    // A topic that's being added isn't owed time.
    from = before.entries.find_where(it => it.topic_id == entry.topic_id) else continue
    has_had_minimum = earlier[from] is :timed(slot)
      and before.moment_at(slot.start + entry.details.need.minimum) <= now
    if not has_had_minimum { return entry }
  }

  none
}
