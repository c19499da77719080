// What reopening a started meeting does to the topic that was on at its finish.
import test_tabs { css }
import server/scenarios { kill, start }
import ./main { play }
import ./scenes {
  Team, banner, expect_refusal, expect_times, finishing, five_topics_pressed_at, out_of_date,
  pinning, pressing_next, pressing_undo, race, rows, taking,
}

// B is on from 10:08 until the finish at 11:00.
fn reopened(elapsed: Duration, finish: Str) -> Team {
  team = five_topics_pressed_at([0, 8])
  team.wait_until(elapsed)
  _ = team.ann.send(finishing(team, finish))
  team
}

const b_is_done = "10:00 A took 8; 10:08 B took 52; C isn't reached"

test "a break doesn't count as time that a topic took, unless Undo puts it on again"
    with scenarios {
  (is_undone, restarts) = (each(false, true), each(false, true))
  play(() => {
    team = reopened(5h, "15:30")
    if restarts {
      kill()
      start([])
    }

    expect_times(team, "{b_is_done}; 15:00 V 18; 15:18 D 12")
    if is_undone {
      team.ann.send(pressing_undo(team))
      expect_times(team, "10:00 A took 8; 10:08 B 14, on; C isn't reached; 15:00 V 18; 15:18 D 12")
    } else {
      team.ann.send(pressing_next(team))
      expect_times(team, "{b_is_done}; 15:00 V 18, on; 15:18 D 12")
    }
  })
}

test "reopening less than 15 minutes after the finish puts the topic on again" with scenarios {
  play(() => {
    team = reopened(74m + each(0s, 59s), "11:30")
    expect team.times()[1] == "10:08 B 14, on"
    team.ann.send(pressing_next(team))
    expect_times(
      team,
      "10:00 A took 8; 10:08 B took 66; C isn't reached; 11:14 V 11, on; 11:25 D 5",
    )
  })
}

test "reopening 15 minutes after the finish leaves the topic done" with scenarios {
  play(() => expect_times(reopened(75m, "11:30"), "{b_is_done}; 11:15 V 10; 11:25 D 5"))
}

test "a break ends a topic once, however often the meeting is changed or reopened" with scenarios {
  play(() => {
    team = reopened(5h, "15:30")
    _ = team.ann.send(finishing(team, "15:40"))
    team.wait_until(6h)
    _ = team.ann.send(finishing(team, "16:30"))
    expect_times(team, "{b_is_done}; 16:00 V 18; 16:18 D 12")
    team.ann.send(pressing_undo(team))
    expect team.times()[1] == "10:08 B 14, on"
  })
}

test "after a break, a topic that wasn't reached can be taken once the late visitor is unpinned"
    with scenarios {
  play(() => {
    team = reopened(5h, "15:30")
    why = "“V” is pinned, and its time has come. Unpin it to take “C” first."
    expect_refusal(team, team.ann, taking(team, "C"), why)
    _ = team.ann.send(pinning(team, "V", none))
    team.ann.send(taking(team, "C"))
    expect_times(team, "10:00 A took 8; 10:08 B took 52; 15:00 C 9, on; 15:09 V 13; 15:22 D 8")
  })
}

test "reopening isn't a press if nothing was on at the finish" with scenarios {
  play(() => {
    team = five_topics_pressed_at([0, 8, 51])
    team.wait_until(5h)
    _ = team.ann.send(finishing(team, "15:30"))
    expect_times(team, "10:00 A took 8; 10:08 B took 43; C isn't reached; 15:00 V 18; 15:18 D 12")
    team.ann.send(pressing_undo(team))
    expect team.times()[1] == "10:08 B 14, on"
  })
}

test "a Next from before the break is out of date, even if it races the reopening" with scenarios {
  play(() => {
    team = five_topics_pressed_at([0, 8])
    (next, reopening) = (pressing_next(team), finishing(team, "15:30"))
    team.wait_until(5h)
    statuses = race([team.ann.new_call(reopening), team.ann.new_call(next)])
    expect statuses[0] == 200
    expect_refusal(team, team.ann, next, out_of_date)
    expect_times(team, "{b_is_done}; 15:00 V 18; 15:18 D 12")
  })
}

test "the page shows the topic done after a break, with nothing on" with scenarios, test_tabs {
  play(() => {
    team = five_topics_pressed_at([0, 8])
    team.wait_until(5h)
    chair = team.open(team.ann)
    chair.click("Edit meeting")
    chair.type("Finish", "15:30")
    chair.click("Save")
    expect banner(chair) == ["Nothing is on", "Next: V at 3:00 PM, 270 min late"]
    expect rows(chair)[1] == "10:08 AM B bo Done took 52 min asked for 10–20"
    chair.click("Undo")
    expect chair.texts(css(".topic[aria-current] h3")) == ["B"]
  })
}
