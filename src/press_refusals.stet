// Why a press can't start a topic, in the words that the chair is told.
import calls
import ../share/agenda { Agenda }
import ./advice { remedy_for }
import ./agendas { place_of }
import ./state { has_pins_in_order }

// ## Start and Next

const nothing_fits = "No waiting topic fits in the time that's left."

pub fn why_nothing_starts(current: Agenda, now: Moment) -> Text {
  // The chair is told to give up just if no change of order or pins could start a waiting topic.
  claim (result == nothing_fits) == every at in 0..current.topics.size {
    if current.is_waiting(at) {
      current.minute_at(now) + current.topics[at].details.need.minimum
        > current.details.finish_minute()
    }
  }

  if current.first_to_fit(now) is some(line) {
    return "“{line.topic.details.title}” is pinned, and can't start early. Press again once its time has come."
  }

  left = current.details.finish_minute() - current.minute_at(now)
  waiting = current.topics[current.first_waiting()..]
  if waiting.all(topic => topic.details.need.minimum > left) { return nothing_fits }

  first = current.lines_in_reach(now)[0]
  :dropped(short_by) = first.outcome else panic("no topic in reach fits")
  (title, minimum) = (first.topic.details.title, first.topic.details.need.minimum)
  why = "“{title}” needs {minimum} minutes and has {minimum - short_by}."
  remedy = remedy_for(current, first.topic, now) else return why
  "{why} You can {remedy.words} a shorter topic ahead of it."
}

// ## "Take now"

// `at` is the chosen topic's new position. A pin that's in the way is mentioned before any lack of
// time, since unpinning may mend both.
pub fn check_can_start(wanted: Agenda, at: Int, minute: Int) {
  require 0 <= at < wanted.topics.size
  claim succeeds
    == (has_pins_in_order(wanted.topics.map(place_of), wanted.details)
      and wanted.can_start(at, minute))

  chosen = wanted.topics[at]
  title = chosen.details.title
  if chosen.pin is some(pin) and pin.minute() > minute {
    fail calls.invalid("“{title}” is pinned, and can't start early. Unpin it first.")
  }

  var closes = wanted.details.finish_minute(), limit: Text = "the finish"
  if wanted.topics[at + 1..].first_where(topic => topic.pin is not none) is some(next)
      and next.pin is some(pin) {
    (closes, limit) = (pin.minute(), "the pin of “{next.details.title}”")
    if closes <= minute {
      fail calls.invalid(
        "“{next.details.title}” is pinned, and its time has come. Unpin it to take “{title}” first."
      )
    }
  }

  if not has_pins_in_order(wanted.topics.map(place_of), wanted.details) {
    fail calls.invalid("Pinned topics stay in the order of their times. Unpin “{title}” first.")
  }

  minimum = chosen.details.need.minimum
  if minimum > closes - minute {
    fail calls.invalid(
      "“{title}” needs {minimum} min, with only {closes - minute} left before {limit}."
    )
  }
}
