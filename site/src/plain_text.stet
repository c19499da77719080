// An agenda as text, to paste into a mail or a calendar for someone who has no account.
import locale
import ../../share/agenda { Agenda, Line }
import ./time_wording { clock_text, left_text, span_text }

pub fn agenda_text(agenda: Agenda, now: Moment) -> Text {
  details = agenda.details
  hours = span_text(details.start_minute(), details.finish_minute())
  var text = "{details.title}\n{locale.date(details.date, :full)}, {hours} ({agenda.zone})\n"
  if not details.location.is_blank() { text += "{details.location}\n" }

  text += "\n"
  for line in agenda.lines(now) {
    slot = line.slot() else continue
    share = share_text(line, agenda.minute_at(now))
    text += "{clock_text(slot.start)}  {topic_text(line)}, {share}\n"
  }

  dropped = agenda.dropped(now)
  if not dropped.is_empty() { text += "\nDropped off:\n" }
  for line in dropped { text += "{topic_text(line)}\n" }
  text
}

// As in "Audit (Cy, pinned for Dana)".
pub fn topic_text(line: Line) -> Text {
  topic = line.topic
  pinning = match topic.pin {
    none => ""
    some(pin) if pin.visitor.is_blank() => ", pinned"
    some(pin) => ", pinned for {pin.visitor}"
  }

  reach = if line.outcome is :not_reached { ", not reached" } else { "" }
  "{topic.details.title} ({topic.owner}{pinning}{reach})"
}

// What follows a topic's start time, as in "16 min, 3 min late".
pub fn share_text(line: Line, minute: Int) -> Text {
  late = line.minutes_late()
  match line.outcome {
    :timed(slot) if late > 0 => "{slot.minutes} min, {late} min late"
    :timed(slot) => "{slot.minutes} min"
    :on(slot) => "{slot.minutes} min, on now, {left_text(slot.end() - minute)}"
    :done(slot) => "done, took {slot.minutes} min"
    :dropped(_) => "Dropped off"
    :not_reached => "Not reached"
  }
}
