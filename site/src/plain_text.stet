// An agenda as text, to paste into a mail or a calendar for someone who has no account.
import locale
import ../../share/agenda { Agenda, AgendaTopic }
import ./times { clock_text, span_text }

pub fn agenda_text(agenda: Agenda, now: Moment) -> Text {
  details = agenda.details
  hours = span_text(details.start_minute(), details.finish_minute())
  var text = "{details.title}\n{locale.date(details.date, :full)}, {hours} ({agenda.zone})\n"
  if not details.location.is_blank() { text += "{details.location}\n" }

  text += "\n"
  for line in agenda.lines(now) {
    slot = line.slot() else continue
    text += "{clock_text(slot.start)}  {topic_text(line.topic)}, {slot.minutes} min\n"
  }

  dropped = agenda.dropped(now)
  if not dropped.is_empty() { text += "\nDropped off:\n" }
  for line in dropped { text += "{topic_text(line.topic)}\n" }
  text
}

// As in "Audit (Cy, pinned for Dana)".
pub fn topic_text(topic: AgendaTopic) -> Text {
  pinning = match topic.pin {
    none => ""
    some(pin) if pin.visitor.is_blank() => ", pinned"
    some(pin) => ", pinned for {pin.visitor}"
  }

  "{topic.details.title} ({topic.owner}{pinning})"
}
