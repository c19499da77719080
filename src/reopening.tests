// Giving a meeting that's over a finish that's still to come.
import calls { Edit }
import test_tabs { css }
import server/scenarios { kill, start, wait }
import ../share/agenda { Agenda }
import ../share/clock { time_at }
import ../share/details { MeetingDetails }
import ./agendas
import ./main { play }
import ./meetings
import ./scenes {
  Team, banner, draw_minutes, draw_topic, expect_refusal, expect_times, finishing,
  five_topics_pressed_at, gather, meeting_is_over, on_day, out_of_date, pinning, pressing_next,
  pressing_undo, race, refusal_of, rescheduling, rows, taking, titled, tomorrow, with_f_dropped,
  would_skip,
}
import ./skipping_model { model_skipped }
import ./topics

// ## If it was started

// B is on from 10:08 until the finish at 11:00.
fn reopened(elapsed: Duration, finish: Str) -> Team {
  team = five_topics_pressed_at([0, 8])
  team.wait_until(elapsed)
  _ = team.ann.send(finishing(team, finish))
  team
}

const b_is_done = "10:00 A took 8; 10:08 B took 52; C isn't reached"

test "a break doesn't count as time that a topic took, unless Undo puts it on again"
    with scenarios {
  (is_undone, restarts) = (each(false, true), each(false, true))
  play(() => {
    team = reopened(5h, "15:30")
    if restarts {
      kill()
      start([])
    }

    expect_times(team, "{b_is_done}; 15:00 V 18; 15:18 D 12")
    if is_undone {
      team.ann.send(pressing_undo(team))
      expect_times(team, "10:00 A took 8; 10:08 B 14, on; C isn't reached; 15:00 V 18; 15:18 D 12")
    } else {
      team.ann.send(pressing_next(team))
      expect_times(team, "{b_is_done}; 15:00 V 18, on; 15:18 D 12")
    }
  })
}

test "the finish ends the topic that's on, and a later finish puts it on again" with scenarios {
  play(() => {
    team = five_topics_pressed_at([4, 8, 33])
    ahead = "10:04 A took 4; 10:08 B took 25; C isn't reached"
    team.wait_until(1h)
    expect_times(team, "{ahead}; 10:33 V took 27; D isn't reached")
    expect_refusal(team, team.ann, pressing_undo(team), meeting_is_over, kind: :forbidden)
    kill()
    start([])
    team.wait_until(62m)
    expect_times(team, "{ahead}; 10:33 V took 27; D isn't reached")
    expect team.bo.send(Server.agendas.past(1)).items.map(it => it.dropped) == [2]

    _ = team.ann.send(finishing(team, "11:15"))
    expect_times(team, "{ahead}; 10:33 V 16, on; 11:02 D 13")
  })
}

test "reopening less than 15 minutes after the finish puts the topic on again" with scenarios {
  play(() => {
    team = reopened(74m + each(0s, 59s), "11:30")
    expect team.times()[1] == "10:08 B 14, on"
    team.ann.send(pressing_next(team))
    expect_times(
      team,
      "10:00 A took 8; 10:08 B took 66; C isn't reached; 11:14 V 11, on; 11:25 D 5",
    )
  })
}

test "reopening 15 minutes after the finish leaves the topic done" with scenarios {
  play(() => expect_times(reopened(75m, "11:30"), "{b_is_done}; 11:15 V 10; 11:25 D 5"))
}

test "a break ends a topic once, however often the meeting is changed or reopened" with scenarios {
  play(() => {
    team = reopened(5h, "15:30")
    _ = team.ann.send(finishing(team, "15:40"))
    team.wait_until(6h)
    _ = team.ann.send(finishing(team, "16:30"))
    expect_times(team, "{b_is_done}; 16:00 V 18; 16:18 D 12")
    team.ann.send(pressing_undo(team))
    expect team.times()[1] == "10:08 B 14, on"
  })
}

test "after a break, a topic that wasn't reached can be taken once the late visitor is unpinned"
    with scenarios {
  play(() => {
    team = reopened(5h, "15:30")
    why = "“V” is pinned, and its time has come. Unpin it to take “C” first."
    expect_refusal(team, team.ann, taking(team, "C"), why)
    _ = team.ann.send(pinning(team, "V", none))
    team.ann.send(taking(team, "C"))
    expect_times(team, "10:00 A took 8; 10:08 B took 52; 15:00 C 9, on; 15:09 V 13; 15:22 D 8")
  })
}

test "reopening isn't a press if nothing was on at the finish" with scenarios {
  play(() => {
    team = five_topics_pressed_at([0, 8, 51])
    team.wait_until(5h)
    _ = team.ann.send(finishing(team, "15:30"))
    expect_times(team, "10:00 A took 8; 10:08 B took 43; C isn't reached; 15:00 V 18; 15:18 D 12")
    team.ann.send(pressing_undo(team))
    expect team.times()[1] == "10:08 B 14, on"
  })
}

test "a Next from before the break is out of date, even if it races the reopening" with scenarios {
  play(() => {
    team = five_topics_pressed_at([0, 8])
    (next, reopening) = (pressing_next(team), finishing(team, "15:30"))
    team.wait_until(5h)
    statuses = race([team.ann.new_call(reopening), team.ann.new_call(next)])
    expect statuses[0] == 200
    expect_refusal(team, team.ann, next, out_of_date)
    expect_times(team, "{b_is_done}; 15:00 V 18; 15:18 D 12")
  })
}

test "the page shows the topic done after a break, with nothing on" with scenarios, test_tabs {
  play(() => {
    team = five_topics_pressed_at([0, 8])
    team.wait_until(5h)
    chair = team.open(team.ann)
    chair.click("Edit meeting")
    chair.type("Finish", "15:30")
    chair.click("Save")
    expect banner(chair) == ["Nothing is on", "Next: V at 3:00 PM, 270 min late"]
    expect rows(chair)[1] == "10:08 AM B bo Done took 52 min asked for 10–20"
    chair.click("Undo")
    expect chair.texts(css(".topic[aria-current] h3")) == ["B"]
  })
}

// ## If nobody started it

fn reopening_refusal(title: Str) -> Text { "{would_skip(title)} A later start would make room." }

test "a meeting that's over can't be rewritten, but can be put off until later" with scenarios {
  play(() => {
    team = gather()
    wait(30h)
    shorter = Edit.of(tomorrow("Review"), tomorrow("Review", finish: "10:30"))
    expect team.ann.send(Server.meetings.update(team.id, shorter)) fails e and e.kind is :invalid
    _ = team.ann.send(
      Server.meetings.update(team.id, Edit.of(tomorrow("Review"), on_day("2027-03-09", "Review")))
    )
    team.add(team.bo, "Budget", 5, 5)
  })
}

test "reopening has to leave a dropped topic at least a minute" with scenarios {
  is_too_late = each(false, true)
  play(() => {
    team = with_f_dropped()
    team.wait_until(if is_too_late { 65m } else { 65m - 1s })
    longer = rescheduling(team, tomorrow("Review", finish: "11:30"))
    if is_too_late {
      expect_refusal(team, team.ann, longer, reopening_refusal("F"))
    } else {
      _ = team.ann.send(longer)
      expect team.times() == ["10:00 A 30", "10:30 B 25", "10:55 F 10"]
    }
  })
}

test "if a pin holds a dropped topic in the past, the chair is sent to a later date"
    with scenarios {
  play(() => {
    team = with_f_dropped()
    team.pin("B", "10:30")
    team.wait_until(70m)
    why = "{would_skip("F")} A later start would make room, but only on a later date, since a topic is pinned."
    for start in ["10:00", "10:30"] {
      expect_refusal(team, team.ann, rescheduling(team, tomorrow("Review", start, "11:30")), why)
    }

    expect_refusal(team, team.ann, pinning(team, "B", none), meeting_is_over, kind: :forbidden)
    _ = team.ann.send(rescheduling(team, on_day("2027-03-03", "Review", finish: "11:30")))
    expect titled(team, "B").pin?.minute() == 630
  })
}

test "a meeting with a dropped topic can be reopened on the next day" with scenarios {
  play(() => {
    team = with_f_dropped()
    team.wait_until(70m)
    _ = team.ann.send(rescheduling(team, on_day("2027-03-03", "Review", finish: "11:30")))
    expect team.times() == ["10:00 A 30", "10:30 B 25", "10:55 F 10"]
  })
}

test "a refused reopening keeps what was typed, and works with a later start"
    with scenarios, test_tabs {
  play(() => {
    team = with_f_dropped()
    team.wait_until(70m)
    chair = team.open(team.ann)
    chair.click("Edit meeting")
    chair.type("Finish", "11:30")
    chair.click("Save")
    expect chair.texts(css("dialog .form-error")) == [reopening_refusal("F")]
    expect chair.value("Finish") == "11:30" and team.agenda().stage(Clock.now()) is :over

    chair.type("Start", "10:15")
    chair.click("Save")
    expect chair.texts(css(".topic :is(.when, h3, .minutes)")).join(" ")
      == "10:15 AM A 30 min 10:45 AM B 25 min 11:10 AM F 10 min"
  })
}

// Whether each keeps the meeting's start.
type Tries = List<Bool> where it.size == 6

// Each try is at a meeting that's over, since a reopening that's accepted is left to run out.
test "a reopening is refused just if the plain model says so" (tries: Tries) with scenarios {
  set_time_limit(5m)
  play(() => {
    team = gather()
    for title in ["A", "B", "C", "D", "E", "F", "G", "H"] {
      _ = team.bo.send(Server.topics.add(team.id, draw_topic(title)))
    }

    var minute = 660
    for keeps_start in tries {
      was = team.agenda()
      minute = max(minute + 5, was.details.finish_minute() + draw_minutes(0, 10))
      team.wait_until(1m * (minute - was.details.start_minute()))
      start = if keeps_start {
        was.details.start
      } else {
        time_at(draw_minutes(minute - 80, minute - 50))
      }

      details = MeetingDetails {
        ..was.details,
        start,
        finish: time_at(minute + draw_minutes(5, 20)),
      }

      expect refusal_of(team.ann, rescheduling(team, details))
        == model_skipped(was, Agenda { ..was, details }, minute)
          .map(title => reopening_refusal(title))
    }
  })
}
