// Cuts an agenda into stretches at its pins, and gives each topic that fits a start time.
import ./sharing { Need, share_out }

// Times here are minutes since midnight.
pub data Request { need: Need, pin: Int? = none }
pub data Slot { start: Int, minutes: Int }

pub fn Slot.end(self) -> Int { @start + @minutes }

// `plan` gives the first two. The others come from the record of a meeting that has been started.
pub type Outcome =
  | timed(Slot)
  | dropped(short_by: Int)  // How much longer the stretch would have to be for the topic to fit.
  | on(Slot)                // The minutes that it was given, which may have run out.
  | done(Slot)              // The minutes that it really took.
  | not_reached

spec fn go_up_within(pins: [Int?], start: Int, finish: Int) -> Bool {
  every i in 0..pins.size {
    if pins[i] is some(pin) {
      start <= pin < finish and every j in 0..i {
        if pins[j] is some(earlier) { earlier < pin }
      }
    }
  }
}

pub fn are_in_order(pins: [Int?], start: Int, finish: Int) -> Bool {
  claim result == (start < finish and go_up_within(pins, start, finish))

  var earliest = start
  for at, place in pins {
    invariant earliest >= start
    invariant earliest == start or any j in 0..at { pins[j] == earliest - 1 }
    invariant every j in 0..at {
      if pins[j] is some(earlier) { earlier < earliest }
    }

    invariant go_up_within(pins[..at], start, finish)

    pin = place else continue
    if pin < earliest or pin >= finish { return false }
    earliest = pin + 1
  }

  start < finish
}

// Returns an outcome for each request. In a started meeting, there may be no time left to share.
pub fn plan(requests: [Request], start: Int, finish: Int) -> List<Outcome> {
  require are_in_order(requests.map(request => request.pin), start, finish)
    or (start == finish and requests.all(request => request.pin is none))
  claim result.size == requests.size
  claim keeps_promises(requests, result, start, finish)
  claim yields_to_pins(requests, result)
  claim keeps_what_fits(requests, result, start, finish)
  claim shares_out_each_stretch(requests, result, start, finish)

  var outcomes = List<Outcome>(), from = 0
  while from < requests.size {
    invariant outcomes.size == from and 0 <= from <= requests.size
    invariant from == 0 or from == requests.size or requests[from].pin is not none
    invariant keeps_promises(requests, outcomes, start, closing_time(requests, from, finish))
    invariant yields_to_pins(requests, outcomes)
    invariant keeps_what_fits(requests, outcomes, start, finish)
    invariant shares_out_each_stretch(requests, outcomes, start, finish)

    to = next_pinned(requests, from)
    opens = requests[from].pin else start
    outcomes.append(plan_stretch(requests[from..to], opens, closing_time(requests, to, finish)))
    from = to
  }

  outcomes
}

// All that `plan` claims, for the code that passes its outcomes on.
pub spec fn is_timetable(
  requests: [Request],
  outcomes: [Outcome],
  start: Int,
  finish: Int,
) -> Bool {
  outcomes.size == requests.size
    and keeps_promises(requests, outcomes, start, finish)
    and yields_to_pins(requests, outcomes)
    and keeps_what_fits(requests, outcomes, start, finish)
    and shares_out_each_stretch(requests, outcomes, start, finish)
}

// The first topic stays if its minimum fits before every later pin and the finish.
pub proof fn keeps_first(requests: [Request], outcomes: [Outcome], start: Int, finish: Int) {
  require is_timetable(requests, outcomes, start, finish) and requests.size > 0

  spec end = (requests[0].pin else start) + requests[0].need.minimum
  claim if end <= finish and every i in 1..requests.size { end <= (requests[i].pin else end) } {
    outcomes[0] is :timed(_)
  }

  to = next_pinned(requests, 0)
  prove is_stretch(requests, 0, to)
  prove minimums(requests[0..to], 1) == requests[0].need.minimum
}

// What people rely on when they read these outcomes.
spec fn keeps_promises(requests: [Request], outcomes: [Outcome], start: Int, finish: Int) -> Bool {
  every i in 0..outcomes.size {
    if outcomes[i] is :timed(slot) {
      Request { need, pin } = requests[i]
      has_its_time = need.minimum <= slot.minutes <= need.ideal
      is_inside_hours = start <= slot.start and slot.start + slot.minutes <= finish
      is_after_the_others = every j in 0..i {
        if outcomes[j] is :timed(earlier) { earlier.start + earlier.minutes <= slot.start }
      }

      // A topic with no pin follows straight on, so it never stays if the one ahead has dropped
      // off.
      starts_on_time = match pin {
        some(minute) => slot.start == minute
        none => if i == 0 {
          slot.start == start
        } else {
          outcomes[i - 1] is :timed(ahead) and slot.start == ahead.start + ahead.minutes
        }
      }

      has_its_time and is_inside_hours and is_after_the_others and starts_on_time
    } else {
      outcomes[i] is :dropped(_)
    }
  }
}

// No topic runs past a later pin, even if the pinned topic has dropped off.
spec fn yields_to_pins(requests: [Request], outcomes: [Outcome]) -> Bool {
  every i in 0..outcomes.size {
    every j in i + 1..requests.size {
      if outcomes[i] is :timed(slot) and requests[j].pin is some(pin) {
        slot.start + slot.minutes <= pin
      }
    }
  }
}

// A topic stays just if its minimum, and those ahead of it in its stretch, fit in that stretch.
spec fn keeps_what_fits(requests: [Request], outcomes: [Outcome], start: Int, finish: Int) -> Bool {
  every from in 0..outcomes.size {
    every to in from + 1..=requests.size {
      if is_stretch(requests, from, to) {
        length = (requests.get(to)?.pin else finish) - (requests[from].pin else start)
        to <= outcomes.size and every i in from..to {
          (outcomes[i] is :timed(_)) == (minimums(requests[from..to], i - from + 1) <= length)
        }
      }
    }
  }
}

// Each stretch deals out its own spare minutes, and measures what its dropped topics lack.
spec fn shares_out_each_stretch(
  requests: [Request],
  outcomes: [Outcome],
  start: Int,
  finish: Int,
) -> Bool {
  every from in 0..outcomes.size {
    every to in from + 1..=requests.size {
      if is_stretch(requests, from, to) {
        length = (requests.get(to)?.pin else finish) - (requests[from].pin else start)
        to <= outcomes.size
          and wastes_nothing(requests[from..to], outcomes[from..to], length)
          and deals_in_turn(requests[from..to], outcomes[from..to])
          and says_how_short(requests[from..to], outcomes[from..to], length)
      }
    }
  }
}

// No minute is left free while a topic that stays could use it.
spec fn wastes_nothing(stretch: [Request], outcomes: [Outcome], length: Int) -> Bool {
  outcomes.sum(minutes_of) == length or every i in 0..outcomes.size {
    if outcomes[i] is :timed(slot) { slot.minutes == stretch[i].need.ideal }
  }
}

// A topic that wants more has as many spare minutes as any later one, and at most one fewer than
// any earlier one.
spec fn deals_in_turn(stretch: [Request], outcomes: [Outcome]) -> Bool {
  every i in 0..outcomes.size {
    every j in 0..outcomes.size {
      if outcomes[i] is :timed(own)
          and outcomes[j] is :timed(other)
          and own.minutes < stretch[i].need.ideal {
        other.minutes - stretch[j].need.minimum
          <= own.minutes - stretch[i].need.minimum + (if j < i { 1 } else { 0 })
      }
    }
  }
}

// A dropped topic is short by just the minutes that its stretch would need to hold it.
spec fn says_how_short(stretch: [Request], outcomes: [Outcome], length: Int) -> Bool {
  every i in 0..outcomes.size {
    if outcomes[i] is :dropped(short_by) { length + short_by == minimums(stretch, i + 1) }
  }
}

spec fn minutes_of(outcome: Outcome) -> Int {
  if outcome is :timed(slot) { slot.minutes } else { 0 }
}

spec fn is_stretch(requests: [Request], from: Int, to: Int) -> Bool {
  (from == 0 or requests[from].pin is not none)
    and (to == requests.size or requests[to].pin is not none)
    and every i in from + 1..to { requests[i].pin is none }
}

spec fn minimums(requests: [Request], count: Int) -> Int {
  requests.map(request => request.need)[..count].sum(need => need.minimum)
}

// Returns the position of the first pinned topic after `from`, or else the agenda's end.
fn next_pinned(requests: [Request], from: Int) -> Int {
  require 0 <= from < requests.size
  claim from < result <= requests.size
  claim result == requests.size or requests[result].pin is not none
  claim every i in from + 1..result { requests[i].pin is none }

  for at in from + 1..requests.size {
    if requests[at].pin is not none { return at }
  }

  requests.size
}

// When the stretch that comes before this position has to end.
fn closing_time(requests: [Request], position: Int, finish: Int) -> Int {
  requests.get(position)?.pin else finish
}

fn plan_stretch(requests: [Request], opens: Int, closes: Int) -> List<Outcome> {
  require opens <= closes
  proved require every i in 0..requests.size {
    requests[i].pin is none or (i == 0 and requests[i].pin == opens)
  }

  claim result.size == requests.size
  claim keeps_promises(requests, result, opens, closes)
  claim every i in 0..result.size {
    (result[i] is :timed(_)) == (minimums(requests, i + 1) <= closes - opens)
  }

  claim wastes_nothing(requests, result, closes - opens)
  claim deals_in_turn(requests, result)
  claim says_how_short(requests, result, closes - opens)

  needs = requests.map(request => request.need)
  shares = share_out(needs, closes - opens)
  outcomes = List.filled_by(needs.size, i => {
    if i < shares.size {
      Outcome.timed(Slot { start: opens + shares[..i].sum(), minutes: shares[i] })
    } else {
      :dropped(needs[..i + 1].sum(need => need.minimum) - (closes - opens))
    }
  })

  prove every n in 0..=outcomes.size {
    outcomes[..n].sum(minutes_of) == shares[..min(n, shares.size)].sum()
  }

  outcomes
}
