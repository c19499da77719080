// To reopen a meeting that's over, its chair gives it a finish that's still to come, by
// `meetings.update`. This has what that does beyond any other change of hours.
import ../share/record { Press, Record }
import ./state { Meeting }

// A break can't be told from running over, so reopening this long after the finish counts as one.
const shortest_break = 15m

// The record to save with new hours. After a break, one press ends the topic that was on at the old
// finish. Otherwise the record stays as it is, so that topic is on again.
pub fn record_for_new_hours(saved: Meeting, now: Moment) -> Record {
  if saved.is_over(now - shortest_break) and saved.record.current() is not none {
    saved.record.after(Press { minute: saved.details.finish_minute(), turn: none })
  } else {
    saved.record
  }
}

// What to tell a chair whose reopening would put a dropped topic in the past.
pub fn how_to_make_room(reopened: Meeting) -> Text {
  // The start can't pass a pin, and nothing can be unpinned while the meeting is over.
  has_pin = reopened.order.any(place => place.pin is not none)
  caveat = if has_pin { ", but only on a later date, since a topic is pinned" } else { "" }
  "A later start would make room{caveat}."
}

// ## What `meetings.update` claims

// The presses stay as they were, but for one that ends the last topic after a break.
pub spec fn only_a_break_presses(was: Meeting, held: Meeting, now: Moment) -> Bool {
  // This is NOTES.md's figure. Don't use `shortest_break`, or a slip in that would pass the claim.
  promised_break = 15m
  if was.is_over(now - promised_break) and was.record.current() is not none {
    held.record.is_one_ahead_of(was.record)
      and held.record.version == was.record.version + 1
      and held.record.presses.last() == Press { minute: was.details.finish_minute(), turn: none }
  } else {
    held.record == was.record
  }
}
