// A meeting as the people in it are shown it.
import fields
import time
import ./details { MeetingDetails, Pin, TopicDetails }
import ./moves { is_move, moved }
import ./record { Press, Record, Turn }
import ./schedule { Entry, Schedule, first_skipped }
import ./timetable { Outcome, Request, Slot }

pub data Attendee { key id: Text, name: Text, is_chair: Bool, is_me: Bool }

pub data AgendaTopic {
  key id: Text,
  details: TopicDetails,
  pin: Pin?,
  owner: Text,
  is_mine: Bool,
  may_remove: Bool,
}

// What would be lost with a topic. Whoever removes it, or its meeting, has to have seen this.
pub data Stake { topic_id: Text, details: TopicDetails, pin: Pin? }

pub fn AgendaTopic.stake(self) -> Stake { Stake { topic_id: @id, details: @details, pin: @pin } }

pub data Agenda {
  key id: Text,
  details: MeetingDetails,
  zone: Text,
  starts_at: Moment,
  chair: Text,
  is_chair: Bool,
  invitation_code: Text?,  // Only the chair gets this.
  attendees: List<Attendee>,
  topics: List<AgendaTopic>,
  record: Record,
}

pub data PastMeeting {
  id: Text,
  title: Text,
  date: time.Date,
  chair: Text,
  topics: Int,
  dropped: Int,
}

pub PastMeeting is fields.Fields

pub type Stage = upcoming | under_way | over

pub fn Agenda.stage(self, now: Moment) -> Stage {
  if now < @starts_at and not @record.is_started() { return :upcoming }
  if now < @starts_at + 1m * @details.minutes() { :under_way } else { :over }
}

// The minute that the meeting's clocks show. On another day it's below 0, or past that day's end.
// A clock that's slow, or has been set back, can't make it earlier than the latest press.
pub fn Agenda.minute_at(self, now: Moment) -> Int {
  shown = @details.start_minute() + (now - @starts_at).ms().floor_div(60_000)
  if @record.presses.last() is some(latest) { max(shown, latest.minute) } else { shown }
}

// Returns none for a move that the server would refuse.
pub fn Agenda.after_move(self, topic_id: Str, before: Text?, now: Moment) -> Agenda? {
  claim if result is some(next) {
    is_move(@topics, next.topics, topic_id, before, topic => topic.id)
      and next == Agenda { ..self, topics: next.topics }
  }

  topics = try moved(@topics, topic_id, before, topic => topic.id)
  pins = topics.map(topic => topic.pin?.minute())
  if not timetable.are_in_order(pins, @details.start_minute(), @details.finish_minute()) {
    return none
  }

  wanted = Agenda { ..self, topics }
  if @record.is_started() {
    ids = wanted.topics.map(topic => topic.id)
    is_refused = @record.in_the_way(ids, topic_id) is not none
      or @record.clash(ids, pins, @details.finish_minute()) is not none
    return if is_refused { none } else { wanted }
  }

  if @stage(now) is :under_way and first_skipped(@schedule(), wanted.schedule(), now) is not none {
    return none
  }

  wanted
}

pub fn Agenda.schedule(self) -> Schedule {
  entries = @topics.map(it => Entry { topic_id: it.id, details: it.details, pin: it.pin })
  Schedule { details: @details, starts_at: @starts_at, entries }
}

// ## Times
// Only the presses are saved. The server and the page both work the times out from those and the
// clock, so they can't be out of date.

// `free_before` is what a pinned topic's previous stretch leaves unused, and 0 for any other topic.
pub data Line { topic: AgendaTopic, outcome: Outcome, free_before: Int }

// This is none for a topic that has dropped off, or wasn't reached.
pub fn Line.slot(self) -> Slot? {
  match @outcome {
    :timed(slot) | :on(slot) | :done(slot) => slot
    :dropped(_) | :not_reached => none
  }
}

// The minutes that a topic gets in the sharing out, which a started one has no part in.
fn Line.share(self) -> Int {
  if @outcome is :timed(slot) { slot.minutes } else { 0 }
}

// How long after its pin a waiting topic is due.
pub fn Line.minutes_late(self) -> Int {
  if (@outcome, @topic.pin) is (:timed(slot), some(pin)) { slot.start - pin.minute() } else { 0 }
}

// Until the chair starts the meeting, this goes by the clock.
pub fn Agenda.is_on(self, line: Line, now: Moment) -> Bool {
  if @record.is_started() { return line.outcome is :on(_) }
  line.slot() is some(slot) and slot.start <= @minute_at(now) < slot.end()
}

// The topics from this position on share the time from `opens` to the finish.
data Remainder { from: Int, opens: Int }

fn Agenda.remainder(self, now: Moment) -> Remainder {
  spec minute_now = @minute_at(now)
  spec last = @details.finish_minute()
  claim 0 <= result.from <= @topics.size
  claim if not @record.is_started() {
    result == Remainder { from: 0, opens: @details.start_minute() }
  } else if minute_now >= last {
    result == Remainder { from: @topics.size, opens: last }
  } else {
    result.opens == max(minute_now, @record.planned_end() else minute_now)
      and every at in 0..@topics.size { (at >= result.from) == @is_in_reach(at, minute_now) }
  }

  if not @record.is_started() { return Remainder { from: 0, opens: @details.start_minute() } }
  (minute, finish) = (@minute_at(now), @details.finish_minute())
  if minute >= finish { return Remainder { from: @topics.size, opens: finish } }
  opens = if @record.planned_end() is some(end) { max(minute, end) } else { minute }
  Remainder { from: @first_in_reach(minute), opens }
}

// The position of the first waiting topic that isn't ahead of a pin which has come.
fn Agenda.first_in_reach(self, minute: Int) -> Int {
  claim 0 <= result <= @topics.size
  claim every at in 0..@topics.size { (at >= result) == @is_in_reach(at, minute) }

  due = @topics.find_last_where(topic => topic.pin is some(pin) and pin.minute() <= minute) else 0
  max(due, @record.first_waiting(@topics.map(topic => topic.id)))
}

spec fn Agenda.is_in_reach(self, at: Int, minute: Int) -> Bool {
  @record.is_waiting(@topics.map(topic => topic.id), at) and every later in at + 1..@topics.size {
    if @topics[later].pin is some(pin) { minute < pin.minute() }
  }
}

pub fn Agenda.lines(self, now: Moment) -> List<Line> {
  spec rest = @remainder(now)
  claim result.map(line => line.topic) == @topics
  claim are_shared_out(result[rest.from..], rest.opens, @details.finish_minute())
  claim every i in 0..rest.from {
    result[i].free_before == 0
      and @record.bears_out(
        result[i].outcome,
        @topics[i].id,
        @minute_at(now),
        @details.finish_minute(),
      )
  }

  claim rest.opens + result.sum(span_of) <= @details.finish_minute()

  // Until Start, they're the times that a change in mid-meeting is judged by.
  claim if not @record.is_started() and @schedule().outcomes() returns outcomes {
    result.map(line => line.outcome) == outcomes
  }

  (minute, finish) = (@minute_at(now), @details.finish_minute())
  Remainder { from, opens } = @remainder(now)
  settled = @topics[..from].map(topic => {
    Line { topic, outcome: @record.outcome_of(topic.id, minute, finish), free_before: 0 }
  })

  prove if not @record.is_started() and @schedule().outcomes() returns _ {
    identical(requests_of(@topics[from..], opens), @schedule().requests())
  }

  settled + shared_lines(@topics[from..], opens, finish)
}

// A topic whose pin has passed is due as soon as the time opens.
fn requests_of(topics: [AgendaTopic], opens: Int) -> List<Request> {
  topics.map(topic => Request {
    need: topic.details.need,
    pin: topic.pin.map(pin => max(pin.minute(), opens)),
  })
}

fn shared_lines(topics: [AgendaTopic], opens: Int, finish: Int) -> List<Line> {
  claim result.map(line => line.topic) == topics
  claim result.map(line => line.outcome)
    == timetable.plan(requests_of(topics, opens), opens, finish)
  claim are_shared_out(result, opens, finish) and opens + result.sum(span_of) <= finish
  claim if topics.size > 0 and (topics[0].pin?.minute() else opens) <= opens {
    end = opens + topics[0].details.need.minimum
    fits = end <= finish and every i in 1..topics.size { end <= (topics[i].pin?.minute() else end) }
    if fits { result[0].outcome is :timed(slot) and slot.start == opens }
  }

  requests = requests_of(topics, opens)
  outcomes = timetable.plan(requests, opens, finish)
  proof if topics.size > 0 { timetable.keeps_first(requests, outcomes, opens, finish) }
  var lines = List<Line>(), clock = opens
  for i, topic in topics {
    invariant lines.size == i and every j in 0..i {
      lines[j].topic == topics[j] and lines[j].outcome == outcomes[j]
    }

    invariant clock == opens + lines.sum(span_of) and clock <= finish
    invariant runs_on(lines, opens)
    invariant every j in i..topics.size {
      if requests[j].pin is some(pin) { clock <= pin }
    }

    due = requests[i].pin else clock
    line = Line { topic, outcome: outcomes[i], free_before: due - clock }
    clock = due + line.share()
    lines.push(line)
  }

  lines
}

// The times come from each topic's own minutes and pin, and from the time that there is.
spec fn are_shared_out(lines: [Line], opens: Int, finish: Int) -> Bool {
  asked = lines.map(line => Request {
    need: line.topic.details.need,
    pin: line.topic.pin.map(pin => if pin.minute() < opens { opens } else { pin.minute() }),
  })

  timetable.is_timetable(asked, lines.map(line => line.outcome), opens, finish)
    and runs_on(lines, opens)
}

// Reading down from the start, the topics' minutes and the free ones add up to each time that's
// shown. Only a pin has free minutes before it.
spec fn runs_on(lines: [Line], start: Int) -> Bool {
  every i in 0..lines.size {
    line = lines[i]
    reached = start + lines[..i].sum(span_of) + line.free_before
    waits_for_pin = match line.topic.pin {
      some(pin) => line.free_before >= 0 and reached == max(pin.minute(), start)
      none => line.free_before == 0
    }

    waits_for_pin and if line.outcome is :timed(slot) { slot.start == reached and slot.minutes > 0 }
  }
}

spec fn minutes_of(line: Line) -> Int {
  if line.outcome is :timed(slot) { slot.minutes } else { 0 }
}

spec fn span_of(line: Line) -> Int { line.free_before + minutes_of(line) }

// What the last stretch leaves unused.
pub fn Agenda.free_at_end(self, now: Moment) -> Int {
  claim result >= 0
  claim @remainder(now).opens + @lines(now).sum(span_of) + result == @details.finish_minute()

  @minutes_to_share(now) - @lines(now).sum(line => line.free_before + line.share())
}

pub fn Agenda.free_minutes(self, now: Moment) -> Int {
  // The total agrees with the gaps that are listed.
  claim if @free_at_end(now) returns at_end {
    result == @lines(now).sum(line => line.free_before) + at_end
  }

  lines = @lines(now)
  given = lines.sum(line => line.share())
  prove lines.sum(span_of) == lines.sum(line => line.free_before) + given
  @minutes_to_share(now) - given
}

fn Agenda.minutes_to_share(self, now: Moment) -> Int {
  @details.finish_minute() - @remainder(now).opens
}

pub fn Agenda.dropped(self, now: Moment) -> List<Line> {
  claim result == @lines(now).filter(line => line.outcome is :dropped(_) | :not_reached)

  @lines(now).filter(line => line.slot() is none)
}

// Nobody is told that they're free while a topic is on, and no unused minute goes unlisted.
pub proof fn is_free_just_if_nothing_is_on(agenda: Agenda, now: Moment, minute: Int) {
  spec finish = agenda.details.finish_minute()

  require agenda.remainder(now).opens <= minute < finish

  claim if agenda.lines(now) returns lines and agenda.free_at_end(now) returns at_end {
    (is_free_before_a_pin(lines, minute) or minute >= finish - at_end) != is_taken(lines, minute)
  }

  if agenda.lines(now) returns lines {
    rest = agenda.remainder(now)
    covers_each_minute_once(lines[rest.from..], rest.opens, minute)
    prove lines[..rest.from].sum(span_of) == 0
    prove is_taken(lines, minute) == is_taken(lines[rest.from..], minute)
    prove is_free_before_a_pin(lines, minute) == is_free_before_a_pin(lines[rest.from..], minute)
  }
}

spec fn is_free_before_a_pin(lines: [Line], minute: Int) -> Bool {
  any line in lines {
    line.topic.pin is some(pin) and pin.minute() - line.free_before <= minute < pin.minute()
  }
}

spec fn is_taken(lines: [Line], minute: Int) -> Bool {
  any line in lines {
    line.outcome is :timed(slot) and slot.start <= minute < slot.start + slot.minutes
  }
}

proof fn covers_each_minute_once(lines: [Line], start: Int, minute: Int) {
  require runs_on(lines, start) and start <= minute
  claim not (is_free_before_a_pin(lines, minute) and is_taken(lines, minute))
  claim (is_free_before_a_pin(lines, minute) or is_taken(lines, minute))
    == (minute < start + lines.sum(span_of))

  if lines.size > 0 {
    covers_each_minute_once(lines[..lines.size - 1], start, minute)
  }
}

// In a started meeting, no topic is given a minute that has gone, or one of the topic that's on.
pub proof fn gives_only_minutes_to_come(agenda: Agenda, now: Moment) {
  require agenda.record.is_started()
  claim if agenda.lines(now) returns lines {
    every line in lines {
      if line.outcome is :timed(slot) {
        minutes_in = slot.start - agenda.details.start_minute()
        now.micros() < agenda.starts_at.micros() + (minutes_in + 1) * 60_000_000
          and every other in lines {
            if other.outcome is :on(held) { held.start + held.minutes <= slot.start }
          }
      }
    }
  }
}

// Started or not, the minutes that a topic is still to get keep to its own limits and to the pins.
pub proof fn gives_only_fair_slots(agenda: Agenda, now: Moment, at: Int) {
  require 0 <= at < agenda.topics.size
  claim if agenda.lines(now) returns lines and lines[at].outcome is :timed(slot) {
    agenda.is_fair(at, slot.start, slot.minutes)
  }
}

spec fn Agenda.is_fair(self, at: Int, start: Int, minutes: Int) -> Bool {
  topic = @topics[at]
  is_early = topic.pin is some(pin) and start < pin.minute()
  yields_to_pins = every later in at + 1..@topics.size {
    if @topics[later].pin is some(pin) { start + minutes <= pin.minute() }
  }

  topic.details.need.minimum <= minutes <= topic.details.need.ideal
    and not is_early
    and yields_to_pins
    and start + minutes <= @details.finish_minute()
}

// ## Presses

// What Start or Next would record now.
pub fn Agenda.next_press(self, now: Moment) -> Press {
  claim @is_fair_press(result, now)
  claim every at in 0..@topics.size {
    if @is_first_in_line(at) and @can_start(at, @minute_at(now)) {
      result.turn?.topic_id == @topics[at].id
    }
  }

  minute = @minute_at(now)
  if @first_to_fit(now) is some(line) and line.outcome is :timed(slot) and slot.start == minute {
    return Press { minute, turn: Turn { topic_id: line.topic.id, minutes: slot.minutes } }
  }

  Press { minute, turn: none }
}

// It has the present minute. It only starts the first topic that's in reach, with a fair slot.
pub spec fn Agenda.is_fair_press(self, press: Press, now: Moment) -> Bool {
  press.minute == @minute_at(now)
    and if press.turn is some(turn) {
      any at in 0..@topics.size {
        @topics[at].id == turn.topic_id
          and @is_fair(at, press.minute, turn.minutes)
          and @is_in_reach(at, press.minute)
          and every ahead in 0..at { not @is_in_reach(ahead, press.minute) }
      }
    }
}

// Until the finish, the topic that the latest press started is on, and no other is.
pub proof fn shows_just_that_on(agenda: Agenda, was: Record, topic_id: Str, now: Moment) {
  require agenda.record.is_one_ahead_of(was) and not was.has_started(topic_id)
  require agenda.record.current()?.topic_id == topic_id
  require agenda.minute_at(now) < agenda.details.finish_minute()
  claim agenda.has_just_on(topic_id, now)

  prove agenda.record.has_started(topic_id)
  prove every at in 0..agenda.topics.size {
    if agenda.topics[at].id == topic_id { not agenda.is_in_reach(at, agenda.minute_at(now)) }
  }
}

pub spec fn Agenda.has_just_on(self, topic_id: Str, now: Moment) -> Bool {
  if @lines(now) returns lines {
    every line in lines { (line.outcome is :on(_)) == (line.topic.id == topic_id) }
  }
}

// Moves an unstarted topic to just behind the last started one. Returns none if it isn't there.
pub fn Agenda.with_first_in_line(self, topic_id: Str) -> Agenda? {
  proved require not @record.has_started(topic_id)
  claim (result is none) == (not @topics.any(topic => topic.id == topic_id))
  claim if result is some(wanted) { is_permutation(wanted.topics, @topics) }
  claim if result is some(wanted) { wanted.puts_first_in_line(self, topic_id) }

  var topics = copy @topics
  from = try topics.find_where(topic => topic.id == topic_id)
  chosen = topics.remove(from)
  spec others = topics
  to = @record.first_waiting(topics.map(topic => topic.id))
  prove to == 0 or @record.has_started(others[to - 1].id)
  topics.insert(to, chosen)
  wanted = Agenda { ..self, topics }
  prove identical(wanted.topics.without(to), @topics.without(from))
  prove wanted.is_first_in_line(to)
  wanted
}

// That topic is now the first waiting one. The others are as they were, in the same order.
pub spec fn Agenda.puts_first_in_line(self, was: Agenda, topic_id: Str) -> Bool {
  self == Agenda { ..was, topics: @topics } and any from in 0..was.topics.size {
    any to in 0..@topics.size {
      was.topics[from].id == topic_id
        and identical(@topics[to], was.topics[from])
        and identical(@topics.without(to), was.topics.without(from))
        and @is_first_in_line(to)
    }
  }
}

pub spec fn Agenda.is_first_in_line(self, at: Int) -> Bool {
  @record.is_waiting(@topics.map(topic => topic.id), at)
    and (at == 0 or @record.has_started(@topics[at - 1].id))
}

// Its pin isn't still to come, and its minimum fits before every later pin and the finish.
pub spec fn Agenda.can_start(self, at: Int, minute: Int) -> Bool {
  @is_fair(at, minute, @topics[at].details.need.minimum)
}

// The first waiting topic that gets any time, if that's shared out from now.
pub fn Agenda.first_to_fit(self, now: Moment) -> Line? {
  @in_line(now).first_where(line => line.outcome is :timed(_))
}

// The topics that are in reach, with what they'd get if the time were shared out from now.
pub fn Agenda.in_line(self, now: Moment) -> List<Line> {
  minute = @minute_at(now)
  shared_lines(@topics[@first_in_reach(minute)..], minute, @details.finish_minute())
}
