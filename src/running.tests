// The times of a meeting that has been started.
import server/scenarios { kill, start }
import ./agendas
import ./main { play }
import ./presses {
  expect_refusal, five_topics, five_topics_pressed_at, press_at, pressing_next, pressing_undo,
}
import ./scenes { Team }
import ./skipping { moving, removal, resizing }
import ./started { finishing, moving_last, repinning, with_b_on }

fn expect_times(team: Team, times: Str) { expect team.times().join("; ") == times }

const unstarted = "10:00 A 9; 10:09 B 13; 10:22 C 8; 10:30 V 18; 10:48 D 12"
const a_is_on = "10:04 A 7, on; 10:11 B 12; 10:23 C 7; 10:30 V 18; 10:48 D 12"

test "a late Start shares out the time from then, and the rest shrink and drop as it runs over"
    with scenarios {
  play(() => {
    team = five_topics()
    team.wait_until(4m + 40s)
    expect_times(team, unstarted)
    team.ann.send(pressing_next(team))
    expect_times(team, a_is_on)
    team.wait_until(14m)
    expect_times(team, "10:04 A 7, on; 10:14 B 11; 10:25 C 5; 10:30 V 18; 10:48 D 12")
    team.wait_until(16m)
    expect_times(team, "10:04 A 7, on; 10:16 B 14; C is 1 short; 10:30 V 18; 10:48 D 12")
  })
}

test "an early Next hands on the minutes, and Undo brings back the times before it" with scenarios {
  play(() => {
    team = five_topics_pressed_at([4, 8])
    expect_times(team, "10:04 A took 4; 10:08 B 14, on; 10:22 C 8; 10:30 V 18; 10:48 D 12")
    team.wait_until(9m)
    team.ann.send(pressing_undo(team))
    expect_times(team, a_is_on)
    team.ann.send(pressing_undo(team))
    expect_times(team, unstarted)
  })
}

test "a topic that had dropped off comes back when others end early, even at once" with scenarios {
  play(() => {
    team = five_topics_pressed_at([4, 16])
    expect_times(team, "10:04 A took 12; 10:16 B 14, on; C is 5 short; 10:30 V 18; 10:48 D 12")
    press_at(team, [16])
    expect_times(team, "10:04 A took 12; 10:16 B took 0; 10:16 C 14, on; 10:30 V 18; 10:48 D 12")
  })
}

test "the minutes before a pin are free once nothing is on, until they've gone" with scenarios {
  play(() => {
    team = five_topics_pressed_at([4, 8, 20, 26])
    done = "10:04 A took 4; 10:08 B took 12; 10:20 C took 6"
    for (elapsed, free) in [(27m - 1s, 4), (29m, 1), (30m, 0)] {
      team.wait_until(elapsed)
      expect_times(team, "{done}; 10:30 V 18; 10:48 D 12")
      expect team.agenda().free_minutes(Clock.now()) == free
    }

    press_at(team, [30])
    expect_times(team, "{done}; 10:30 V 18, on; 10:48 D 12")
  })
}

test "a pin that has come passes over the topics ahead, until the chair moves them down"
    with scenarios {
  play(() => {
    team = five_topics_pressed_at([4, 8])
    team.wait_until(29m)
    expect team.times()[2] == "C is 4 short"
    team.wait_until(30m)
    expect team.times()[2] == "C isn't reached"
    team.wait_until(33m)
    expect_times(team, "10:04 A took 4; 10:08 B 14, on; C isn't reached; 10:33 V 16; 10:49 D 11")
    press_at(team, [33])
    done = "10:04 A took 4; 10:08 B took 25"
    expect_times(team, "{done}; C isn't reached; 10:33 V 16, on; 10:49 D 11")
    team.wait_until(35m)
    team.ann.send(moving_last(team, "C"))
    expect_times(team, "{done}; 10:33 V 16, on; 10:49 D 6; 10:55 C 5")
  })
}

test "a late visitor's topic drops once its minimum no longer fits, or a later pin has come"
    with scenarios {
  play(() => {
    team = five_topics_pressed_at([4, 8])
    team.wait_until(51m)
    expect team.times()[2..] == ["C isn't reached", "V is 1 short", "D is 6 short"]
    _ = team.ann.send(repinning(team, "D", "10:50"))
    expect team.times()[2..] == ["C isn't reached", "V isn't reached", "10:51 D 9"]
  })
}

test "the topic that's on keeps its minutes, whatever changes behind it" with scenarios {
  is_removed = each(false, true)
  play(() => {
    (team, ahead) = (with_b_on(), "10:04 A took 4; 10:08 B 14, on")
    if is_removed {
      team.ann.send(removal(team, "C"))
      expect_times(team, "{ahead}; 10:30 V 18; 10:48 D 12")
    } else {
      _ = team.ann.send(repinning(team, "C", "10:22"))
      expect_times(team, "{ahead}; 10:22 C 8; 10:30 V 18; 10:48 D 12")
    }
  })
}

test "a pin can be brought forward once the topic ahead has ended early" with scenarios {
  play(() => {
    team = with_b_on()
    _ = team.cy.send(resizing(team, "C", 5, 5))
    press_at(team, [12])
    team.wait_until(13m)
    _ = team.ann.send(repinning(team, "V", "10:18"))
    expect_times(team, "10:04 A took 4; 10:08 B took 4; 10:12 C 5, on; 10:18 V 20; 10:38 D 15")
  })
}

test "if the topic that's on runs to the finish, the rest lack their whole minimums"
    with scenarios {
  play(() => {
    team = with_b_on()
    _ = team.ann.send(repinning(team, "V", none))
    _ = team.ann.send(finishing(team, "10:22"))
    expect team.times()[2..] == ["C is 5 short", "V is 15 short", "D is 20 short"]
  })
}

test "the finish ends the topic that's on, and a later finish puts it on again" with scenarios {
  play(() => {
    team = five_topics_pressed_at([4, 8, 33])
    ahead = "10:04 A took 4; 10:08 B took 25; C isn't reached"
    team.wait_until(1h)
    expect_times(team, "{ahead}; 10:33 V took 27; D isn't reached")
    why = "This meeting is over, so its agenda can't be changed."
    expect_refusal(team, team.ann, pressing_undo(team), why)
    kill()
    start([])
    team.wait_until(62m)
    expect_times(team, "{ahead}; 10:33 V took 27; D isn't reached")
    expect team.bo.send(Server.agendas.past(1)).items.map(it => it.dropped) == [2]

    _ = team.ann.send(finishing(team, "11:15"))
    expect_times(team, "{ahead}; 10:33 V 16, on; 11:02 D 13")
  })
}

test "a change isn't refused for putting a topic in the past, until Start is undone"
    with scenarios {
  play(() => {
    team = five_topics_pressed_at([4])
    team.wait_until(21m)
    _ = team.cy.send(resizing(team, "C", 1, 1))
    team.ann.send(moving(team, "C", above: "B"))
    expect team.times()[..3] == ["10:04 A 7, on", "10:21 C 1", "B is 2 short"]
    team.ann.send(pressing_undo(team))
    why = "That change would put “D” in the past, and it's still owed time."
    expect_refusal(team, team.ann, moving(team, "D", above: "A"), why)
  })
}
