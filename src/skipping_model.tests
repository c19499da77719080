// Compares the changes to a meeting that nobody has started with a plain model.
import calls { Edit, Seen }
import sim
import server/scenarios { wait }
import ../share/agenda { Agenda, AgendaTopic }
import ../share/clock { time_at }
import ../share/details { MeetingDetails, Pin }
import ../share/sharing { Need }
import ../share/timetable { Slot, model_stretch }
import ./arranging
import ./main { play }
import ./scenes { Team, draw_minutes, draw_topic, gather, refusal_of, rescheduling, would_skip }
import ./topics

fn model_slots(agenda: Agenda) -> List<Slot?> {
  var slots = List<Slot?>(), stretch = List<Need>(), opens = agenda.details.start_minute()
  for item in agenda.topics {
    if item.pin is some(pin) {
      slots.append(model_stretch(stretch, opens, pin.minute()))
      stretch.clear()
      opens = pin.minute()
    }

    stretch.push(item.details.need)
  }

  slots + model_stretch(stretch, opens, agenda.details.finish_minute())
}

// Returns the title that a refusal should name, at this minute of the meeting's day.
pub fn model_skipped(was: Agenda, wanted: Agenda, minute: Int) -> Text? {
  if minute < was.details.start_minute() { return none }
  var owed = Set<Text>()
  for i, slot in model_slots(was) {
    kept = wanted.topics.first_where(it => it.id == was.topics[i].id) else continue
    start = slot?.start else Int.max_value()
    if start > minute or minute - start < kept.details.need.minimum { owed.add(kept.id) }
  }

  for i, slot in model_slots(wanted) {
    if slot is some(given)
        and given.start + given.minutes <= minute
        and owed.has(wanted.topics[i].id) {
      return wanted.topics[i].details.title
    }
  }

  none
}

type Change = add | resize | remove | move | pin | unpin | hours

// Draws a change of this kind, makes it in `wanted`, and sends it. Returns any refusal.
fn try_change(team: Team, change: Change, edit wanted: Agenda, new_title: Str) -> Text? {
  at = Sim.below(wanted.topics.size)
  item = copy wanted.topics[at]
  match change {
    :add => {
      details = draw_topic(new_title)
      wanted.topics.push(AgendaTopic { ..item, id: "new", details, pin: none })
      refusal_of(team.bo, Server.topics.add(team.id, details))
    }
    :resize => {
      details = draw_topic(item.details.title)
      wanted.topics[at].details = details
      refusal_of(team.bo, Server.topics.update(team.id, item.id, Edit.of(item.details, details)))
    }
    :remove => {
      wanted.topics.remove(at)
      refusal_of(team.ann, Server.topics.remove(team.id, Seen.of(item.stake())))
    }
    :move => {
      to = Sim.below(wanted.topics.size)
      wanted.topics.remove(at)
      wanted.topics.insert(to, item)
      refusal_of(team.ann, Server.arranging.move(team.id, item.id, wanted.topics.get(to + 1)?.id))
    }
    :pin | :unpin => {
      pin = if change is :pin {
        some(Pin { at: time_at(draw_minutes(600, 655)), visitor: "" })
      } else {
        none
      }

      wanted.topics[at].pin = pin
      refusal_of(team.ann, Server.arranging.set_pin(team.id, item.id, Edit.of(item.pin, pin)))
    }
    :hours => {
      (start, finish) = (time_at(draw_minutes(570, 620)), time_at(draw_minutes(660, 690)))
      wanted.details = MeetingDetails { ..wanted.details, start, finish }
      refusal_of(team.ann, rescheduling(team, wanted.details))
    }
  }
}

fn has_valid_pins(agenda: Agenda) -> Bool {
  pins = agenda.topics.filter_map(it => it.pin?.minute())
  bounds = [agenda.details.start_minute() - 1] + pins + [agenda.details.finish_minute()]
  every i in 1..bounds.size { bounds[i - 1] < bounds[i] }
}

// There are three changes every five minutes, from 9:55 to 10:55.
type Changes = List<Change> where it.size == 39

test "all through a meeting, a change is refused just if a plain model says so" (changes: Changes)
    with scenarios {
  set_time_limit(5m)
  play(() => {
    team = gather()
    for title in ["A", "B", "C", "D"] {
      _ = team.bo.send(Server.topics.add(team.id, draw_topic(title)))
    }

    ten_o_clock = team.agenda().starts_at
    for step, change in changes {
      elapsed = 5 * (step / 3 - 1)
      if step % 3 == 0 { wait(ten_o_clock + 1m * elapsed - Clock.now()) }
      was = team.agenda()
      if was.topics.size == 1 and change is :remove { continue }

      var wanted = copy was
      answer = try_change(team, change, edit wanted, "Item {step}")
      if has_valid_pins(wanted) {
        expect answer == model_skipped(was, wanted, 600 + elapsed).map(title => would_skip(title))
      } else {
        expect answer is not none
      }

      (shown, expected) = (team.agenda(), if answer is none { wanted } else { was })
      expect shown.details == expected.details
      expect shown.topics.map(it => (it.details, it.pin))
        == expected.topics.map(it => (it.details, it.pin))
      expect shown.lines(Clock.now()).map(line => line.slot()) == model_slots(expected)
    }
  })
}
