// A meeting as the people in it are shown it. This file has the types, and its parts have what's
// worked out from them.
part agenda/line_proofs, agenda/lines, agenda/pressing, agenda/preview

import fields
import time
import ./details { MeetingDetails, Pin, TopicDetails }
import ./moves { is_move, moved }
import ./record { Press, Record, Turn }
import ./schedule { Entry, Schedule, first_skipped }
import ./timetable { Outcome, Request, Slot }

pub data Attendee { key id: Text, name: Text, is_chair: Bool, is_me: Bool }

pub data AgendaTopic {
  key id: Text,
  details: TopicDetails,
  pin: Pin?,
  owner: Text,
  is_mine: Bool,
  may_remove: Bool,
}

// What would be lost with a topic. Whoever removes it, or its meeting, has to have seen this.
pub data Stake { topic_id: Text, details: TopicDetails, pin: Pin? }

pub fn AgendaTopic.stake(self) -> Stake { Stake { topic_id: @id, details: @details, pin: @pin } }

pub data Agenda {
  key id: Text,
  details: MeetingDetails,
  zone: Text,
  starts_at: Moment,
  chair: Text,
  is_chair: Bool,
  invitation_code: Text?,  // Only the chair gets this.
  attendees: List<Attendee>,
  topics: List<AgendaTopic>,
  record: Record,
}

pub data PastMeeting {
  id: Text,
  title: Text,
  date: time.Date,
  chair: Text,
  topics: Int,
  dropped: Int,
}

pub PastMeeting is fields.Fields

pub type Stage = upcoming | under_way | over

pub fn Agenda.stage(self, now: Moment) -> Stage {
  if now < @starts_at and not @record.is_started() { return :upcoming }
  if now < @starts_at + 1m * @details.minutes() { :under_way } else { :over }
}

// The minute that the meeting's clocks show. On another day it's below 0, or past that day's end.
// A clock that's slow, or has been set back, can't make it earlier than the latest press.
pub fn Agenda.minute_at(self, now: Moment) -> Int {
  shown = @details.start_minute() + (now - @starts_at).ms().floor_div(60_000)
  if @record.presses.last() is some(latest) { max(shown, latest.minute) } else { shown }
}

pub fn Agenda.schedule(self) -> Schedule {
  entries = @topics.map(it => Entry { topic_id: it.id, details: it.details, pin: it.pin })
  Schedule { details: @details, starts_at: @starts_at, entries }
}

// ## Which topics can still come on
// A topic is *waiting* if it's behind all the started ones. It's *in reach* if it's waiting, and
// isn't ahead of a pin which has come. The claims ask the spec functions, and the code doesn't.

fn Agenda.topic_ids(self) -> List<Text> { @topics.map(topic => topic.id) }

// This and `first_in_reach` return a position, which is the agenda's end if there's no such topic.
pub fn Agenda.first_waiting(self) -> Int { @record.first_waiting(@topic_ids()) }

pub spec fn Agenda.is_waiting(self, at: Int) -> Bool {
  @record.is_waiting(@topics.map(topic => topic.id), at)
}

fn Agenda.first_in_reach(self, minute: Int) -> Int {
  claim 0 <= result <= @topics.size
  claim every at in 0..@topics.size { (at >= result) == @is_in_reach(at, minute) }

  due = @topics.find_last_where(topic => topic.pin is some(pin) and pin.minute() <= minute) else 0
  max(due, @first_waiting())
}

spec fn Agenda.is_in_reach(self, at: Int, minute: Int) -> Bool {
  @is_waiting(at) and every later in at + 1..@topics.size {
    if @topics[later].pin is some(pin) { minute < pin.minute() }
  }
}
