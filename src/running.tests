// The times of a meeting that has been started.
import test_tabs { BrowserTab, css }
import server/scenarios { wait }
import ./main { play }
import ./scenes {
  expect_refusal, expect_times, fill_topic, finishing, five_topics, five_topics_pressed_at, moving,
  pinning, press_at, pressing_next, pressing_undo, removing, resizing, rows, with_b_on, would_skip,
}

const unstarted = "10:00 A 9; 10:09 B 13; 10:22 C 8; 10:30 V 18; 10:48 D 12"
const a_is_on = "10:04 A 7, on; 10:11 B 12; 10:23 C 7; 10:30 V 18; 10:48 D 12"

test "a late Start shares out the time from then, and the rest shrink and drop as it runs over"
    with scenarios {
  play(() => {
    team = five_topics()
    team.wait_until(4m + 40s)
    expect_times(team, unstarted)
    team.ann.send(pressing_next(team))
    expect_times(team, a_is_on)
    team.wait_until(14m)
    expect_times(team, "10:04 A 7, on; 10:14 B 11; 10:25 C 5; 10:30 V 18; 10:48 D 12")
    team.wait_until(16m)
    expect_times(team, "10:04 A 7, on; 10:16 B 14; C is 1 short; 10:30 V 18; 10:48 D 12")
  })
}

test "an early Next hands on the minutes, and Undo brings back the times before it" with scenarios {
  play(() => {
    team = five_topics_pressed_at([4, 8])
    expect_times(team, "10:04 A took 4; 10:08 B 14, on; 10:22 C 8; 10:30 V 18; 10:48 D 12")
    team.wait_until(9m)
    team.ann.send(pressing_undo(team))
    expect_times(team, a_is_on)
    team.ann.send(pressing_undo(team))
    expect_times(team, unstarted)
  })
}

test "a topic that had dropped off comes back when others end early, even at once" with scenarios {
  play(() => {
    team = five_topics_pressed_at([4, 16])
    expect_times(team, "10:04 A took 12; 10:16 B 14, on; C is 5 short; 10:30 V 18; 10:48 D 12")
    press_at(team, [16])
    expect_times(team, "10:04 A took 12; 10:16 B took 0; 10:16 C 14, on; 10:30 V 18; 10:48 D 12")
  })
}

test "the minutes before a pin are free once nothing is on, until they've gone" with scenarios {
  play(() => {
    team = five_topics_pressed_at([4, 8, 20, 26])
    done = "10:04 A took 4; 10:08 B took 12; 10:20 C took 6"
    for (elapsed, free) in [(27m - 1s, 4), (29m, 1), (30m, 0)] {
      team.wait_until(elapsed)
      expect_times(team, "{done}; 10:30 V 18; 10:48 D 12")
      expect team.agenda().free_minutes(Clock.now()) == free
    }

    press_at(team, [30])
    expect_times(team, "{done}; 10:30 V 18, on; 10:48 D 12")
  })
}

test "a pin that has come passes over the topics ahead, until the chair moves them down"
    with scenarios {
  play(() => {
    team = with_b_on(29m)
    expect team.times()[2] == "C is 4 short"
    team.wait_until(30m)
    expect team.times()[2] == "C isn't reached"
    team.wait_until(33m)
    expect_times(team, "10:04 A took 4; 10:08 B 14, on; C isn't reached; 10:33 V 16; 10:49 D 11")
    press_at(team, [33])
    done = "10:04 A took 4; 10:08 B took 25"
    expect_times(team, "{done}; C isn't reached; 10:33 V 16, on; 10:49 D 11")
    team.wait_until(35m)
    team.ann.send(moving(team, "C", above: none))
    expect_times(team, "{done}; 10:33 V 16, on; 10:49 D 6; 10:55 C 5")
  })
}

test "a late visitor's topic drops once its minimum no longer fits, or a later pin has come"
    with scenarios {
  play(() => {
    team = with_b_on(51m)
    expect team.times()[2..] == ["C isn't reached", "V is 1 short", "D is 6 short"]
    _ = team.ann.send(pinning(team, "D", "10:50"))
    expect team.times()[2..] == ["C isn't reached", "V isn't reached", "10:51 D 9"]
  })
}

test "the topic that's on keeps its minutes, whatever changes behind it" with scenarios {
  is_removed = each(false, true)
  play(() => {
    (team, ahead) = (with_b_on(12m), "10:04 A took 4; 10:08 B 14, on")
    if is_removed {
      team.ann.send(removing(team, "C"))
      expect_times(team, "{ahead}; 10:30 V 18; 10:48 D 12")
    } else {
      _ = team.ann.send(pinning(team, "C", "10:22"))
      expect_times(team, "{ahead}; 10:22 C 8; 10:30 V 18; 10:48 D 12")
    }
  })
}

test "a pin can be brought forward once the topic ahead has ended early" with scenarios {
  play(() => {
    team = with_b_on(12m)
    _ = team.cy.send(resizing(team, "C", 5, 5))
    press_at(team, [12])
    team.wait_until(13m)
    _ = team.ann.send(pinning(team, "V", "10:18"))
    expect_times(team, "10:04 A took 4; 10:08 B took 4; 10:12 C 5, on; 10:18 V 20; 10:38 D 15")
  })
}

test "if the topic that's on runs to the finish, the rest lack their whole minimums"
    with scenarios {
  play(() => {
    team = with_b_on(12m)
    _ = team.ann.send(pinning(team, "V", none))
    _ = team.ann.send(finishing(team, "10:22"))
    expect team.times()[2..] == ["C is 5 short", "V is 15 short", "D is 20 short"]
  })
}

test "a change isn't refused for putting a topic in the past, until Start is undone"
    with scenarios {
  play(() => {
    team = five_topics_pressed_at([4])
    team.wait_until(21m)
    _ = team.cy.send(resizing(team, "C", 1, 1))
    team.ann.send(moving(team, "C", above: "B"))
    expect team.times()[..3] == ["10:04 A 7, on", "10:21 C 1", "B is 2 short"]
    team.ann.send(pressing_undo(team))
    expect_refusal(team, team.ann, moving(team, "D", above: "A"), would_skip("D"))
  })
}

// ## Through the page

test "a colleague's open page follows the clock and the presses" with scenarios, test_tabs {
  set_time_limit(2m)
  play(() => {
    team = five_topics_pressed_at([4])
    tab = team.open(team.cy)
    team.wait_until(14m + 1s)
    expect rows(tab)[..3] == [
      "10:04 AM A bo On now, 3 min over 7 min asked for 5–10",
      "10:14 AM B bo 11 min asked for 10–20",
      "10:25 AM C cy (you) 5 min asked for 5–15",
    ]

    team.wait_until(16m + 1s)
    expect rows(tab)[1..3]
      == ["10:16 AM B bo 14 min asked for 10–20", "Dropped C cy (you) 1 min short asked for 5–15"]
    expect tab.texts(css("#dropped")) == ["Dropped off: C (cy)."]

    press_at(team, [16, 16, 26])
    wait(2s)
    expect rows(tab) == [
      "10:04 AM A bo Done took 12 min asked for 5–10",
      "10:16 AM B bo Done took 0 min asked for 10–20",
      "10:16 AM C cy (you) Done took 10 min asked for 5–15",
      "10:26 AM 4 min free",
      "10:30 AM Pinned",
      "10:30 AM V cy (you) 18 min asked for 10–20",
      "10:48 AM D bo 12 min asked for 5–15",
      "11:00 AM Finish",
    ]
    expect tab.texts(css(".fit")) == ["5 topics scheduled, 4 min free"]
    expect tab.count(css("#dropped, .topic[aria-current]")) == 0
  })
}

test "the timeline, the dropped list and the printed page show a meeting that's running late"
    with scenarios, test_tabs {
  play(() => {
    team = five_topics_pressed_at([6, 12])
    team.wait_until(33m)
    tab = team.open(team.ann)
    expect tab.texts(css("#dropped")) == ["Dropped off: C (cy, not reached)."]
    expect tab.texts(css(".block.done, .topic.done h3")) == ["A", "A"]
    expect tab.texts(css(".topic[aria-current] h3")) == ["B"]
    for (title, left, width) in [("A", 10, 10), ("B", 20, 35)] {
      style = tab.attribute(css(".block", text: title), "style") else ""
      expect style.ends_with("left: {left}%; width: {width}%;")
    }

    tab.set_printing(true)
    expect not tab.is_visible("Next")
    expect rows(tab) == [
      "10:06 AM A bo Done took 6 min asked for 5–10",
      "10:12 AM B bo On now, 9 min over 12 min asked for 10–20",
      "Dropped C cy not reached asked for 5–15",
      "10:30 AM Pinned",
      "10:33 AM V cy 3 min late 16 min asked for 10–20",
      "10:49 AM D bo 11 min asked for 5–15",
      "11:00 AM Finish",
    ]
  })
}

test "the copied text and the lists of meetings agree with the page" with scenarios, test_tabs {
  play(() => {
    team = with_b_on(33m)
    tab = team.open(team.cy)
    for label in ["More", "Copy as text"] { tab.click(label) }
    expected = """
      10:04 AM  A (bo), done, took 4 min
      10:08 AM  B (bo), 14 min, on now, 11 min over
      10:33 AM  V (cy, pinned), 16 min, 3 min late
      10:49 AM  D (bo), 11 min

      Dropped off:
      C (cy, not reached)
      """
    expect tab.copied()?.ends_with("Room 2\n\n{expected}\n") == true

    tab.visit("/")
    expect tab.texts(css(".mine li")) == ["C Not reached", "V 10:33 AM, 16 min, 3 min late"]
    expect tab.is_visible("4 of 5 topics scheduled")
    press_at(team, [33])
    team.wait_until(1h + 1s)
    tab.visit("/meetings/{team.id}")
    expect tab.texts(css(".minutes"))
      == ["took 4 min", "took 25 min", "not reached", "took 27 min", "not reached"]
    tab.visit("/")
    expect tab.texts(css("tbody tr")) == ["Review Mar 2, 2027 ann 5 2"]
  })
}

fn forecast_for(tab: BrowserTab, title: Str) -> List<Text> {
  for label in ["Options for {title}", "Edit"] { tab.click(label) }
  forecast = tab.texts(css("dialog .forecast"))
  tab.click("Cancel")
  forecast
}

test "a forecast goes by the time that's left" with scenarios, test_tabs {
  set_time_limit(2m)
  play(() => {
    team = with_b_on(33m)
    (bo, cy) = (team.open(team.bo), team.open(team.cy))
    expect forecast_for(bo, "B") == ["It has already started, so only its words can change."]
    expect forecast_for(cy, "C") == ["It wouldn't be reached, unless the chair moves it down."]
    fill_topic(cy, "E", 12, 12)
    expect cy.texts(css(".forecast")) == ["It would get 12 min, from 10:48 AM."]
    team.wait_until(35m + 1s)
    expect cy.texts(css(".forecast"))
      == ["It would be 2 min short and drop off, unless the chair makes room."]
  })
}
