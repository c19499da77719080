// Shares out an agenda's time, and gives each topic a line. Only the presses are saved. The server
// and the page both work the times out from those and the clock, so they can't be out of date.
part of agenda

// `free_before` is what a pinned topic's previous stretch leaves unused, and 0 for any other topic.
pub data Line { topic: AgendaTopic, outcome: Outcome, free_before: Int }

// This is none for a topic that has dropped off, or wasn't reached.
pub fn Line.slot(self) -> Slot? {
  match @outcome {
    :timed(slot) | :on(slot) | :done(slot) => slot
    :dropped(_) | :not_reached => none
  }
}

// The minutes that a topic gets in the sharing out, which a started one has no part in.
fn Line.share(self) -> Int {
  if @outcome is :timed(slot) { slot.minutes } else { 0 }
}

// How long after its pin a waiting topic is due.
pub fn Line.minutes_late(self) -> Int {
  if (@outcome, @topic.pin) is (:timed(slot), some(pin)) { slot.start - pin.minute() } else { 0 }
}

// Until the chair starts the meeting, this goes by the clock.
pub fn Agenda.is_on(self, line: Line, now: Moment) -> Bool {
  if @record.is_started() { return line.outcome is :on(_) }
  line.slot() is some(slot) and slot.start <= @minute_at(now) < slot.end()
}

// The topics from this position on share the time from `opens` to the finish.
data Remainder { from: Int, opens: Int }

fn Agenda.remainder(self, now: Moment) -> Remainder {
  spec minute_now = @minute_at(now)
  spec last = @details.finish_minute()
  claim 0 <= result.from <= @topics.size
  claim if not @record.is_started() {
    result == Remainder { from: 0, opens: @details.start_minute() }
  } else if minute_now >= last {
    result == Remainder { from: @topics.size, opens: last }
  } else {
    result.opens == max(minute_now, @record.planned_end() else minute_now)
      and every at in 0..@topics.size { (at >= result.from) == @is_in_reach(at, minute_now) }
  }

  if not @record.is_started() { return Remainder { from: 0, opens: @details.start_minute() } }
  (minute, finish) = (@minute_at(now), @details.finish_minute())
  if minute >= finish { return Remainder { from: @topics.size, opens: finish } }
  opens = if @record.planned_end() is some(end) { max(minute, end) } else { minute }
  Remainder { from: @first_in_reach(minute), opens }
}

pub fn Agenda.lines(self, now: Moment) -> List<Line> {
  spec rest = @remainder(now)
  claim result.map(line => line.topic) == @topics
  claim are_shared_out(result[rest.from..], rest.opens, @details.finish_minute())
  claim every i in 0..rest.from {
    result[i].free_before == 0
      and @record.bears_out(
        result[i].outcome,
        @topics[i].id,
        @minute_at(now),
        @details.finish_minute(),
      )
  }

  claim rest.opens + result.sum(span_of) <= @details.finish_minute()

  // Until Start, they're the times that a change in mid-meeting is judged by.
  claim if not @record.is_started() and @schedule().outcomes() returns outcomes {
    result.map(line => line.outcome) == outcomes
  }

  (minute, finish) = (@minute_at(now), @details.finish_minute())
  Remainder { from, opens } = @remainder(now)
  settled = @topics[..from].map(topic => {
    Line { topic, outcome: @record.outcome_of(topic.id, minute, finish), free_before: 0 }
  })

  prove if not @record.is_started() and @schedule().outcomes() returns _ {
    identical(requests_of(@topics[from..], opens), @schedule().requests())
  }

  settled + shared_lines(@topics[from..], opens, finish)
}

// A topic whose pin has passed is due as soon as the time opens.
fn requests_of(topics: [AgendaTopic], opens: Int) -> List<Request> {
  topics.map(topic => Request {
    need: topic.details.need,
    pin: topic.pin.map(pin => max(pin.minute(), opens)),
  })
}

fn shared_lines(topics: [AgendaTopic], opens: Int, finish: Int) -> List<Line> {
  claim result.map(line => line.topic) == topics
  claim result.map(line => line.outcome)
    == timetable.plan(requests_of(topics, opens), opens, finish)
  claim are_shared_out(result, opens, finish) and opens + result.sum(span_of) <= finish
  claim if topics.size > 0 and (topics[0].pin?.minute() else opens) <= opens {
    end = opens + topics[0].details.need.minimum
    fits = end <= finish and every i in 1..topics.size { end <= (topics[i].pin?.minute() else end) }
    if fits { result[0].outcome is :timed(slot) and slot.start == opens }
  }

  requests = requests_of(topics, opens)
  outcomes = timetable.plan(requests, opens, finish)
  proof if topics.size > 0 { timetable.keeps_first(requests, outcomes, opens, finish) }
  var lines = List<Line>(), clock = opens
  for i, topic in topics {
    invariant lines.size == i and every j in 0..i {
      lines[j].topic == topics[j] and lines[j].outcome == outcomes[j]
    }

    invariant clock == opens + lines.sum(span_of) and clock <= finish
    invariant runs_on(lines, opens)
    invariant every j in i..topics.size {
      if requests[j].pin is some(pin) { clock <= pin }
    }

    due = requests[i].pin else clock
    line = Line { topic, outcome: outcomes[i], free_before: due - clock }
    clock = due + line.share()
    lines.push(line)
  }

  lines
}

// What the last stretch leaves unused.
pub fn Agenda.free_at_end(self, now: Moment) -> Int {
  claim result >= 0
  claim @remainder(now).opens + @lines(now).sum(span_of) + result == @details.finish_minute()

  @minutes_to_share(now) - @lines(now).sum(line => line.free_before + line.share())
}

pub fn Agenda.free_minutes(self, now: Moment) -> Int {
  // The total agrees with the gaps that are listed.
  claim if @free_at_end(now) returns at_end {
    result == @lines(now).sum(line => line.free_before) + at_end
  }

  lines = @lines(now)
  given = lines.sum(line => line.share())
  prove lines.sum(span_of) == lines.sum(line => line.free_before) + given
  @minutes_to_share(now) - given
}

fn Agenda.minutes_to_share(self, now: Moment) -> Int {
  @details.finish_minute() - @remainder(now).opens
}

pub fn Agenda.dropped(self, now: Moment) -> List<Line> {
  claim result == @lines(now).filter(line => line.outcome is :dropped(_) | :not_reached)

  @lines(now).filter(line => line.slot() is none)
}
