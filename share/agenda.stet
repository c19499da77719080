// A meeting as the people in it are shown it.
import fields
import time
import ./details { MeetingDetails, Pin, TopicDetails }
import ./moves { is_move, moved }
import ./timetable { Outcome, Request, Slot }

pub data Attendee { key id: Text, name: Text, is_chair: Bool, is_me: Bool }

pub data AgendaTopic {
  key id: Text,
  details: TopicDetails,
  pin: Pin?,
  owner: Text,
  is_mine: Bool,
  may_remove: Bool,
}

pub data Agenda {
  key id: Text,
  details: MeetingDetails,
  zone: Text,
  starts_at: Moment,
  chair: Text,
  is_chair: Bool,
  invitation_code: Text?,  // Only the chair gets this.
  attendees: List<Attendee>,
  topics: List<AgendaTopic>,
}

pub data PastMeeting {
  id: Text,
  title: Text,
  date: time.Date,
  chair: Text,
  topics: Int,
  dropped: Int,
}

pub PastMeeting is fields.Fields

pub type Stage = upcoming | under_way | over

pub fn Agenda.stage(self, now: Moment) -> Stage {
  if now < @starts_at { return :upcoming }
  if now < @starts_at + 1m * @details.minutes() { :under_way } else { :over }
}

// The minute that the meeting's clocks show. On another day it's below 0, or past that day's end.
pub fn Agenda.minute_at(self, now: Moment) -> Int {
  @details.start_minute() + (now - @starts_at).ms().floor_div(60_000)
}

// Returns none for a move that the server would refuse.
pub fn Agenda.after_move(self, topic_id: Str, before: Text?) -> Agenda? {
  claim if result is some(next) {
    is_move(@topics, next.topics, topic_id, before, topic => topic.id)
      and next == Agenda { ..self, topics: next.topics }
  }

  topics = try moved(@topics, topic_id, before, topic => topic.id)
  pins = topics.map(topic => topic.pin?.minute())
  if not timetable.are_in_order(pins, @details.start_minute(), @details.finish_minute()) {
    return none
  }

  Agenda { ..self, topics }
}

// ## Times
// These are never saved. The server and the page both work them out, so they can't be out of date.

// `free_before` is what a pinned topic's previous stretch leaves unused, and 0 for any other topic.
pub data Line { topic: AgendaTopic, outcome: Outcome, free_before: Int }

pub fn Line.slot(self) -> Slot? {
  if @outcome is :timed(slot) { slot } else { none }
}

pub fn Line.is_on_at(self, minute: Int) -> Bool {
  @slot() is some(slot) and slot.start <= minute < slot.end()
}

pub fn Agenda.requests(self) -> List<Request> {
  @topics.map(topic => Request { need: topic.details.need, pin: topic.pin?.minute() })
}

pub fn Agenda.plan(self, requests: [Request]) -> List<Outcome> {
  timetable.plan(requests, @details.start_minute(), @details.finish_minute())
}

pub fn Agenda.lines(self) -> List<Line> {
  outcomes = @plan(@requests())
  var lines = List<Line>(), clock = @details.start_minute()
  for i, topic in @topics {
    opens = topic.pin?.minute() else clock
    line = Line { topic, outcome: outcomes[i], free_before: opens - clock }
    clock = line.slot()?.end() else opens
    lines.push(line)
  }

  lines
}

pub fn Agenda.free_minutes(self) -> Int {
  @details.minutes() - @lines().sum(line => line.slot()?.minutes else 0)
}

pub fn Agenda.dropped(self) -> List<AgendaTopic> {
  @lines().filter(line => line.slot() is none).map(line => line.topic)
}
