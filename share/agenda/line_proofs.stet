// What's proved about the lines. None of this runs.
part of agenda

// ## What the claims in lines.stet ask

// The times come from each topic's own minutes and pin, and from the time that there is.
spec fn are_shared_out(lines: [Line], opens: Int, finish: Int) -> Bool {
  asked = lines.map(line => Request {
    need: line.topic.details.need,
    pin: line.topic.pin.map(pin => if pin.minute() < opens { opens } else { pin.minute() }),
  })

  timetable.is_timetable(asked, lines.map(line => line.outcome), opens, finish)
    and runs_on(lines, opens)
}

// Reading down from the start, the topics' minutes and the free ones add up to each time that's
// shown. Only a pin has free minutes before it.
spec fn runs_on(lines: [Line], start: Int) -> Bool {
  every i in 0..lines.size {
    line = lines[i]
    reached = start + lines[..i].sum(span_of) + line.free_before
    waits_for_pin = match line.topic.pin {
      some(pin) => line.free_before >= 0 and reached == max(pin.minute(), start)
      none => line.free_before == 0
    }

    waits_for_pin and if line.outcome is :timed(slot) { slot.start == reached and slot.minutes > 0 }
  }
}

spec fn minutes_of(line: Line) -> Int {
  if line.outcome is :timed(slot) { slot.minutes } else { 0 }
}

spec fn span_of(line: Line) -> Int { line.free_before + minutes_of(line) }

// ## What follows from those claims

// Nobody is told that they're free while a topic is on, and no unused minute goes unlisted.
pub proof fn is_free_just_if_nothing_is_on(agenda: Agenda, now: Moment, minute: Int) {
  spec finish = agenda.details.finish_minute()

  require agenda.remainder(now).opens <= minute < finish

  claim if agenda.lines(now) returns lines and agenda.free_at_end(now) returns at_end {
    (is_free_before_a_pin(lines, minute) or minute >= finish - at_end) != is_taken(lines, minute)
  }

  if agenda.lines(now) returns lines {
    rest = agenda.remainder(now)
    covers_each_minute_once(lines[rest.from..], rest.opens, minute)
    prove lines[..rest.from].sum(span_of) == 0
    prove is_taken(lines, minute) == is_taken(lines[rest.from..], minute)
    prove is_free_before_a_pin(lines, minute) == is_free_before_a_pin(lines[rest.from..], minute)
  }
}

spec fn is_free_before_a_pin(lines: [Line], minute: Int) -> Bool {
  any line in lines {
    line.topic.pin is some(pin) and pin.minute() - line.free_before <= minute < pin.minute()
  }
}

spec fn is_taken(lines: [Line], minute: Int) -> Bool {
  any line in lines {
    line.outcome is :timed(slot) and slot.start <= minute < slot.start + slot.minutes
  }
}

proof fn covers_each_minute_once(lines: [Line], start: Int, minute: Int) {
  require runs_on(lines, start) and start <= minute
  claim not (is_free_before_a_pin(lines, minute) and is_taken(lines, minute))
  claim (is_free_before_a_pin(lines, minute) or is_taken(lines, minute))
    == (minute < start + lines.sum(span_of))

  if lines.size > 0 {
    covers_each_minute_once(lines[..lines.size - 1], start, minute)
  }
}

// In a started meeting, no topic is given a minute that has gone, or one of the topic that's on.
pub proof fn gives_only_minutes_to_come(agenda: Agenda, now: Moment) {
  require agenda.record.is_started()
  claim if agenda.lines(now) returns lines {
    every line in lines {
      if line.outcome is :timed(slot) {
        minutes_in = slot.start - agenda.details.start_minute()
        now.micros() < agenda.starts_at.micros() + (minutes_in + 1) * 60_000_000
          and every other in lines {
            if other.outcome is :on(held) { held.start + held.minutes <= slot.start }
          }
      }
    }
  }
}

// Started or not, the minutes that a topic is still to get keep to its own limits and to the pins.
pub proof fn gives_only_fair_slots(agenda: Agenda, now: Moment, at: Int) {
  require 0 <= at < agenda.topics.size
  claim if agenda.lines(now) returns lines and lines[at].outcome is :timed(slot) {
    agenda.is_fair(at, slot.start, slot.minutes)
  }
}

spec fn Agenda.is_fair(self, at: Int, start: Int, minutes: Int) -> Bool {
  topic = @topics[at]
  is_early = topic.pin is some(pin) and start < pin.minute()
  yields_to_pins = every later in at + 1..@topics.size {
    if @topics[later].pin is some(pin) { start + minutes <= pin.minute() }
  }

  topic.details.need.minimum <= minutes <= topic.details.need.ideal
    and not is_early
    and yields_to_pins
    and start + minutes <= @details.finish_minute()
}
