import calls { Edit, Seen }
import sim
import test_tabs { css }
import server/scenarios { wait }
import ../share/agenda { Agenda, AgendaTopic }
import ../share/clock { time_at }
import ../share/details { MeetingDetails, Pin, TopicDetails }
import ../share/sharing { Need }
import ../share/timetable { Slot, model_stretch }
import ./arranging
import ./main { play }
import ./meetings
import ./scenes {
  Team, expect_refusal, fill_topic, gather, meeting_is_over, moving, on_day, pinning, race,
  refusal_of, removing, rescheduling, resizing, titled, tomorrow, topic, with_f_dropped,
}
import ./topics

// Bo's topics are A from 10:00, B from 10:20, and C from 10:30 to 10:50.
fn three_topics(elapsed: Duration) -> Team {
  team = gather()
  for (title, minutes) in [("A", 20), ("B", 10), ("C", 20)] {
    team.add(team.bo, title, minutes, minutes)
  }

  team.wait_until(elapsed)
  team
}

fn refusal(title: Str) -> Text {
  "That change would put “{title}” in the past, and it's still owed time."
}

test "a finished topic can't be removed until the next has had its minimum" with scenarios {
  play(() => {
    team = three_topics(21m)
    for person in [copy team.bo, copy team.ann] {
      expect_refusal(team, person, removing(team, "A"), refusal("B"))
    }

    team.wait_until(29m + 59s)
    expect_refusal(team, team.bo, removing(team, "A"), refusal("B"))
    team.wait_until(30m)
    expect_refusal(team, team.bo, removing(team, "A"), refusal("C"))
    team.wait_until(50m)
    team.bo.send(removing(team, "A"))
    expect team.times() == ["10:00 B 10", "10:10 C 20"]
  })
}

test "just before the meeting, its first topic can be removed and its start brought forward"
    with scenarios {
  play(() => {
    team = three_topics(-1m)
    team.bo.send(removing(team, "A"))
    expect team.times() == ["10:00 B 10", "10:10 C 20"]
    _ = team.ann.send(rescheduling(team, tomorrow("Review", start: "09:45")))
    expect team.times() == ["9:45 B 10", "9:55 C 20"]
  })
}

test "an edit has to leave the topic that's on at least a minute" with scenarios {
  play(() => {
    team = three_topics(21m + each(0s, 59s))
    expect_refusal(team, team.bo, resizing(team, "A", 11, 11), refusal("B"))
    _ = team.bo.send(resizing(team, "A", 12, 12))
    expect team.times() == ["10:00 A 12", "10:12 B 10", "10:22 C 20"]
  })
}

test "a topic is owed its new minimum, so its owner can end it early" with scenarios {
  play(() => {
    team = three_topics(21m)
    _ = team.bo.send(resizing(team, "B", 1, 1))
    expect team.times() == ["10:00 A 20", "10:20 B 1", "10:21 C 20"]
  })
}

test "the chair can't skip a topic by a move, a pin or an earlier start" with scenarios {
  play(() => {
    team = three_topics(21m)
    expect_refusal(team, team.ann, moving(team, "C", above: "A"), refusal("C"))
    expect_refusal(team, team.ann, pinning(team, "C", "10:00"), refusal("C"))
    earlier = rescheduling(team, tomorrow("Review", start: "09:45"))
    expect_refusal(team, team.ann, earlier, refusal("B"))
    team.ann.send(moving(team, "C", above: "B"))
    expect team.times() == ["10:00 A 20", "10:20 C 20", "10:40 B 10"]
  })
}

test "a pin holds a topic while the one ahead is removed, and then has to stay" with scenarios {
  play(() => {
    team = three_topics(21m)
    team.pin("B", "10:20")
    team.bo.send(removing(team, "A"))
    expect team.times() == ["10:20 B 10", "10:30 C 20"]
    expect_refusal(team, team.ann, pinning(team, "B", none), refusal("B"))
  })
}

// It's 10:30. A is on, and has had its minimum, and B starts at 10:40.
fn two_elastic_topics() -> Team {
  team = gather()
  team.add(team.bo, "A", 5, 40)
  team.add(team.bo, "B", 5, 20)
  team.wait_until(30m)
  team
}

test "a new topic can't squeeze one that's still to come into the past" with scenarios {
  play(() => {
    team = two_elastic_topics()
    expect_refusal(team, team.cy, Server.topics.add(team.id, topic("C", 50, 50)), refusal("B"))
    team.add(team.cy, "C", 10, 10)
    expect team.times() == ["10:00 A 30", "10:30 B 20", "10:50 C 10"]
  })
}

test "a dropped topic can come back, but not into the past" with scenarios {
  is_too_late = each(false, true)
  play(() => {
    team = gather()
    team.add(team.bo, "A", 20, 20)
    team.add(team.bo, "B", 15, 15)
    team.add(team.cy, "V", 30, 30)
    team.pin("V", "10:30")
    if is_too_late {
      team.wait_until(40m)
      expect_refusal(team, team.bo, resizing(team, "B", 10, 10), refusal("B"))
      expect team.times() == ["10:00 A 20", "B is 5 short", "10:30 V 30"]
    } else {
      team.wait_until(15m)
      _ = team.bo.send(resizing(team, "B", 10, 10))
      expect team.times() == ["10:00 A 20", "10:20 B 10", "10:30 V 30"]
    }
  })
}

test "a new topic may land in the past" with scenarios {
  play(() => {
    team = gather()
    team.add(team.bo, "A", 20, 20)
    team.wait_until(40m)
    team.add(team.cy, "D", 10, 10)
    expect team.times() == ["10:00 A 20", "10:20 D 10"]
  })
}

test "a topic that's owed time may be dropped or removed, or its meeting deleted" with scenarios {
  play(() => {
    team = three_topics(21m)
    _ = team.ann.send(rescheduling(team, tomorrow("Review", finish: "10:25")))
    expect team.times() == ["10:00 A 20", "B is 5 short", "C is 25 short"]
    team.bo.send(removing(team, "B"))
    team.ann.send(
      Server.meetings.delete(team.id, Seen.of(team.agenda().topics.map(it => it.stake())))
    )
  })
}

test "a meeting that's on can be put off to an earlier hour of a later day" with scenarios {
  play(() => {
    team = three_topics(21m)
    expect team.ann.send(rescheduling(team, tomorrow("Review", "08:00", "09:00"))) fails e
      and e.message == "That meeting would already be over."
    _ = team.ann.send(rescheduling(team, on_day("2027-03-03", "Review", "08:00", "09:00")))
    expect team.times() == ["8:00 A 20", "8:20 B 10", "8:30 C 20"]
  })
}

fn reopening_refusal(title: Str) -> Text { "{refusal(title)} A later start would make room." }

test "reopening has to leave a dropped topic at least a minute" with scenarios {
  is_too_late = each(false, true)
  play(() => {
    team = with_f_dropped()
    team.wait_until(if is_too_late { 65m } else { 65m - 1s })
    longer = rescheduling(team, tomorrow("Review", finish: "11:30"))
    if is_too_late {
      expect_refusal(team, team.ann, longer, reopening_refusal("F"))
    } else {
      _ = team.ann.send(longer)
      expect team.times() == ["10:00 A 30", "10:30 B 25", "10:55 F 10"]
    }
  })
}

test "if a pin holds a dropped topic in the past, the chair is sent to a later date"
    with scenarios {
  play(() => {
    team = with_f_dropped()
    team.pin("B", "10:30")
    team.wait_until(70m)
    why = "{refusal("F")} A later start would make room, but only on a later date, since a topic is pinned."
    for start in ["10:00", "10:30"] {
      expect_refusal(team, team.ann, rescheduling(team, tomorrow("Review", start, "11:30")), why)
    }

    expect_refusal(team, team.ann, pinning(team, "B", none), meeting_is_over, kind: :forbidden)
    _ = team.ann.send(rescheduling(team, on_day("2027-03-03", "Review", finish: "11:30")))
    expect titled(team, "B").pin?.minute() == 630
  })
}

test "a meeting with a dropped topic can be reopened on the next day" with scenarios {
  play(() => {
    team = with_f_dropped()
    team.wait_until(70m)
    _ = team.ann.send(rescheduling(team, on_day("2027-03-03", "Review", finish: "11:30")))
    expect team.times() == ["10:00 A 30", "10:30 B 25", "10:55 F 10"]
  })
}

test "of two trims that would only skip a topic together, just one is saved" with scenarios {
  play(() => {
    team = gather()
    team.add(team.bo, "A", 10, 10)
    team.add(team.cy, "B", 10, 10)
    team.add(team.ann, "C", 10, 10)
    team.wait_until(21m)
    (trim_a, trim_b) = (resizing(team, "A", 5, 5), resizing(team, "B", 5, 5))
    statuses = race([team.bo.new_call(trim_a), team.cy.new_call(trim_b)])
    expect statuses.sorted() == [200, 400]
    expect team.times()[2] == "10:15 C 10"
  })
}

// ## Through the page

test "each dialog shows its refusal, and keeps what was typed" with scenarios, test_tabs {
  set_time_limit(2m)
  play(() => {
    team = three_topics(21m)
    owner = team.open(team.bo)
    for label in ["Options for A", "Edit"] { owner.click(label) }
    for label in ["Minimum minutes", "Ideal minutes"] { owner.type(label, "11") }
    owner.click("Save")
    expect owner.texts(css("dialog .form-error")) == [refusal("B")]
    expect owner.value("Minimum minutes") == "11" and owner.value("Ideal minutes") == "11"

    chair = team.open(team.ann)
    for label in ["Options for C", "Pin to a time"] { chair.click(label) }
    chair.type("Starts at", "10:00")
    chair.click("Save pin")
    expect chair.texts(css("dialog .form-error")) == [refusal("C")]
    expect chair.value("Starts at") == "10:00"

    for label in ["Cancel", "Edit meeting"] { chair.click(label) }
    chair.type("Start", "09:45")
    chair.click("Save")
    expect chair.texts(css("dialog .form-error")) == [refusal("B")]
    expect chair.value("Start") == "09:45"

    for label in ["Minimum minutes", "Ideal minutes"] { owner.type(label, "12") }
    owner.click("Save")
    expect owner.texts(css(".progress p")) == ["Now: B · 1 min left", "Next: C at 10:22 AM"]
  })
}

test "a refused reopening keeps what was typed, and works with a later start"
    with scenarios, test_tabs {
  play(() => {
    team = with_f_dropped()
    team.wait_until(70m)
    chair = team.open(team.ann)
    chair.click("Edit meeting")
    chair.type("Finish", "11:30")
    chair.click("Save")
    expect chair.texts(css("dialog .form-error")) == [reopening_refusal("F")]
    expect chair.value("Finish") == "11:30" and team.agenda().stage(Clock.now()) is :over

    chair.type("Start", "10:15")
    chair.click("Save")
    expect chair.texts(css(".topic :is(.when, h3, .minutes)")).join(" ")
      == "10:15 AM A 30 min 10:45 AM B 25 min 11:10 AM F 10 min"
  })
}

test "a refused topic stays in its form, and copying one in is refused too"
    with scenarios, test_tabs {
  play(() => {
    team = two_elastic_topics()
    tab = team.open(team.cy)
    fill_topic(tab, "C", 50, 50)
    tab.click("Add topic")
    expect tab.texts(css("form .form-error")) == [refusal("B")]
    expect tab.value("Topic") == "C" and tab.value("Minimum minutes") == "50"

    other = team.bo.send(Server.meetings.create("UTC", on_day("2027-03-09", "Retro")))
    _ = team.bo.send(Server.topics.add(other, topic("C", 50, 50)))
    copier = team.bo.open_tab("/meetings/{other}")
    for label in ["Options for C", "Copy to another meeting", "Add to Review, Mar 2"] {
      copier.click(label)
    }

    expect copier.has_text(css("dialog #notices"), refusal("B"))
    expect team.times() == ["10:00 A 40", "10:40 B 20"]
  })
}

test "the page says why a topic wasn't removed or unpinned" with scenarios, test_tabs {
  play(() => {
    team = three_topics(21m)
    chair = team.open(team.ann)
    removing_a = ["Options for A", "Remove", "Remove topic"]
    for label in removing_a { chair.click(label) }
    expect chair.has_text(css("#notices"), refusal("B"))
    expect chair.texts(css(".progress .now")) == ["Now: B · 9 min left"]

    team.pin("B", "10:20")
    wait(15s)
    for label in removing_a { chair.click(label) }
    expect not chair.screen().contains(refusal("B"))
    for label in ["Options for B", "Unpin"] { chair.click(label) }
    expect chair.has_text(css("#notices"), refusal("B"))
    expect chair.texts(css(".topic :is(.when, h3)")) == ["10:20 AM", "B", "10:30 AM", "C"]
  })
}

test "a move that would skip a topic isn't shown, even while the server's answer is awaited"
    with scenarios, test_tabs {
  set_time_limit(2m)
  play(() => {
    team = three_topics(21m)
    chair = team.open(team.ann)
    chair.set_network(:late_request(5s))
    chair.press_in("Move C", "space")
    for key in ["up", "up", "space"] { chair.press(key) }
    expect chair.texts(css(".topic h3")) == ["A", "B", "C"]
    wait(10s)
    expect chair.has_text(css("#notices"), refusal("C"))

    chair.set_network(:late_request(5s))
    chair.press_in("Move C", "space")
    for key in ["up", "space"] { chair.press(key) }
    expect chair.texts(css(".topic h3")) == ["A", "C", "B"]
    wait(10s)
    expect team.times() == ["10:00 A 20", "10:20 C 20", "10:40 B 10"]
  })
}

// ## Against a plain model
// Minutes are drawn in fives, so that a topic often starts or ends at the very time of a change.

fn draw_minutes(from: Int, through: Int) -> Int { from + 5 * Sim.below((through - from) / 5 + 1) }

pub fn draw_topic(title: Str) -> TopicDetails {
  minimum = draw_minutes(5, 20)
  topic(title, minimum, minimum + draw_minutes(0, 20))
}

fn model_slots(agenda: Agenda) -> List<Slot?> {
  var slots = List<Slot?>(), stretch = List<Need>(), opens = agenda.details.start_minute()
  for item in agenda.topics {
    if item.pin is some(pin) {
      slots.append(model_stretch(stretch, opens, pin.minute()))
      stretch.clear()
      opens = pin.minute()
    }

    stretch.push(item.details.need)
  }

  slots + model_stretch(stretch, opens, agenda.details.finish_minute())
}

// Returns the title that a refusal should name, at this minute of the meeting's day.
fn model_skipped(was: Agenda, wanted: Agenda, minute: Int) -> Text? {
  if minute < was.details.start_minute() { return none }
  var owed = Set<Text>()
  for i, slot in model_slots(was) {
    kept = wanted.topics.first_where(it => it.id == was.topics[i].id) else continue
    start = slot?.start else Int.max_value()
    if start > minute or minute - start < kept.details.need.minimum { owed.add(kept.id) }
  }

  for i, slot in model_slots(wanted) {
    if slot is some(given)
        and given.start + given.minutes <= minute
        and owed.has(wanted.topics[i].id) {
      return wanted.topics[i].details.title
    }
  }

  none
}

type Change = add | resize | remove | move | pin | unpin | hours

// Draws a change of this kind, makes it in `wanted`, and sends it. Returns any refusal.
fn try_change(team: Team, change: Change, edit wanted: Agenda, new_title: Str) -> Text? {
  at = Sim.below(wanted.topics.size)
  item = copy wanted.topics[at]
  match change {
    :add => {
      details = draw_topic(new_title)
      wanted.topics.push(AgendaTopic { ..item, id: "new", details, pin: none })
      refusal_of(team.bo, Server.topics.add(team.id, details))
    }
    :resize => {
      details = draw_topic(item.details.title)
      wanted.topics[at].details = details
      refusal_of(team.bo, Server.topics.update(team.id, item.id, Edit.of(item.details, details)))
    }
    :remove => {
      wanted.topics.remove(at)
      refusal_of(team.ann, Server.topics.remove(team.id, Seen.of(item.stake())))
    }
    :move => {
      to = Sim.below(wanted.topics.size)
      wanted.topics.remove(at)
      wanted.topics.insert(to, item)
      refusal_of(team.ann, Server.arranging.move(team.id, item.id, wanted.topics.get(to + 1)?.id))
    }
    :pin | :unpin => {
      pin = if change is :pin {
        some(Pin { at: time_at(draw_minutes(600, 655)), visitor: "" })
      } else {
        none
      }

      wanted.topics[at].pin = pin
      refusal_of(team.ann, Server.arranging.set_pin(team.id, item.id, Edit.of(item.pin, pin)))
    }
    :hours => {
      (start, finish) = (time_at(draw_minutes(570, 620)), time_at(draw_minutes(660, 690)))
      wanted.details = MeetingDetails { ..wanted.details, start, finish }
      refusal_of(team.ann, rescheduling(team, wanted.details))
    }
  }
}

fn has_valid_pins(agenda: Agenda) -> Bool {
  pins = agenda.topics.filter_map(it => it.pin?.minute())
  bounds = [agenda.details.start_minute() - 1] + pins + [agenda.details.finish_minute()]
  every i in 1..bounds.size { bounds[i - 1] < bounds[i] }
}

// There are three changes every five minutes, from 9:55 to 10:55.
type Changes = List<Change> where it.size == 39

test "all through a meeting, a change is refused just if a plain model says so" (changes: Changes)
    with scenarios {
  set_time_limit(5m)
  play(() => {
    team = gather()
    for title in ["A", "B", "C", "D"] {
      _ = team.bo.send(Server.topics.add(team.id, draw_topic(title)))
    }

    ten_o_clock = team.agenda().starts_at
    for step, change in changes {
      elapsed = 5 * (step / 3 - 1)
      if step % 3 == 0 { wait(ten_o_clock + 1m * elapsed - Clock.now()) }
      was = team.agenda()
      if was.topics.size == 1 and change is :remove { continue }

      var wanted = copy was
      answer = try_change(team, change, edit wanted, "Item {step}")
      if has_valid_pins(wanted) {
        expect answer == model_skipped(was, wanted, 600 + elapsed).map(title => refusal(title))
      } else {
        expect answer is not none
      }

      (shown, expected) = (team.agenda(), if answer is none { wanted } else { was })
      expect shown.details == expected.details
      expect shown.topics.map(it => (it.details, it.pin))
        == expected.topics.map(it => (it.details, it.pin))
      expect shown.lines(Clock.now()).map(line => line.slot()) == model_slots(expected)
    }
  })
}

// Whether each keeps the meeting's start.
type Tries = List<Bool> where it.size == 6

// Each try is at a meeting that's over, since a reopening that's accepted is left to run out.
test "a reopening is refused just if the plain model says so" (tries: Tries) with scenarios {
  set_time_limit(5m)
  play(() => {
    team = gather()
    for title in ["A", "B", "C", "D", "E", "F", "G", "H"] {
      _ = team.bo.send(Server.topics.add(team.id, draw_topic(title)))
    }

    var minute = 660
    for keeps_start in tries {
      was = team.agenda()
      minute = max(minute + 5, was.details.finish_minute() + draw_minutes(0, 10))
      team.wait_until(1m * (minute - was.details.start_minute()))
      start = if keeps_start {
        was.details.start
      } else {
        time_at(draw_minutes(minute - 80, minute - 50))
      }

      details = MeetingDetails {
        ..was.details,
        start,
        finish: time_at(minute + draw_minutes(5, 20)),
      }

      expect refusal_of(team.ann, rescheduling(team, details))
        == model_skipped(was, Agenda { ..was, details }, minute)
          .map(title => reopening_refusal(title))
    }
  })
}
