import calls { Edit, Seen }
import test_tabs { css }
import server/scenarios { wait }
import ./main { play }
import ./meetings
import ./scenes {
  Team, expect_refusal, fill_topic, gather, moving, on_day, pinning, race, removing, rescheduling,
  resizing, tomorrow, topic, would_skip,
}
import ./topics

// Bo's topics are A from 10:00, B from 10:20, and C from 10:30 to 10:50.
fn three_topics(elapsed: Duration) -> Team {
  team = gather()
  for (title, minutes) in [("A", 20), ("B", 10), ("C", 20)] {
    team.add(team.bo, title, minutes, minutes)
  }

  team.wait_until(elapsed)
  team
}

test "a finished topic can't be removed until the next has had its minimum" with scenarios {
  play(() => {
    team = three_topics(21m)
    for person in [copy team.bo, copy team.ann] {
      expect_refusal(team, person, removing(team, "A"), would_skip("B"))
    }

    team.wait_until(29m + 59s)
    expect_refusal(team, team.bo, removing(team, "A"), would_skip("B"))
    team.wait_until(30m)
    expect_refusal(team, team.bo, removing(team, "A"), would_skip("C"))
    team.wait_until(50m)
    team.bo.send(removing(team, "A"))
    expect team.times() == ["10:00 B 10", "10:10 C 20"]
  })
}

test "just before the meeting, its first topic can be removed and its start brought forward"
    with scenarios {
  play(() => {
    team = three_topics(-1m)
    team.bo.send(removing(team, "A"))
    expect team.times() == ["10:00 B 10", "10:10 C 20"]
    _ = team.ann.send(rescheduling(team, tomorrow("Review", start: "09:45")))
    expect team.times() == ["9:45 B 10", "9:55 C 20"]
  })
}

test "an edit has to leave the topic that's on at least a minute" with scenarios {
  play(() => {
    team = three_topics(21m + each(0s, 59s))
    expect_refusal(team, team.bo, resizing(team, "A", 11, 11), would_skip("B"))
    _ = team.bo.send(resizing(team, "A", 12, 12))
    expect team.times() == ["10:00 A 12", "10:12 B 10", "10:22 C 20"]
  })
}

test "a topic is owed its new minimum, so its owner can end it early" with scenarios {
  play(() => {
    team = three_topics(21m)
    _ = team.bo.send(resizing(team, "B", 1, 1))
    expect team.times() == ["10:00 A 20", "10:20 B 1", "10:21 C 20"]
  })
}

test "the chair can't skip a topic by a move, a pin or an earlier start" with scenarios {
  play(() => {
    team = three_topics(21m)
    expect_refusal(team, team.ann, moving(team, "C", above: "A"), would_skip("C"))
    expect_refusal(team, team.ann, pinning(team, "C", "10:00"), would_skip("C"))
    earlier = rescheduling(team, tomorrow("Review", start: "09:45"))
    expect_refusal(team, team.ann, earlier, would_skip("B"))
    team.ann.send(moving(team, "C", above: "B"))
    expect team.times() == ["10:00 A 20", "10:20 C 20", "10:40 B 10"]
  })
}

test "a pin holds a topic while the one ahead is removed, and then has to stay" with scenarios {
  play(() => {
    team = three_topics(21m)
    team.pin("B", "10:20")
    team.bo.send(removing(team, "A"))
    expect team.times() == ["10:20 B 10", "10:30 C 20"]
    expect_refusal(team, team.ann, pinning(team, "B", none), would_skip("B"))
  })
}

// It's 10:30. A is on, and has had its minimum, and B starts at 10:40.
fn two_elastic_topics() -> Team {
  team = gather()
  team.add(team.bo, "A", 5, 40)
  team.add(team.bo, "B", 5, 20)
  team.wait_until(30m)
  team
}

test "a new topic can't squeeze one that's still to come into the past" with scenarios {
  play(() => {
    team = two_elastic_topics()
    expect_refusal(team, team.cy, Server.topics.add(team.id, topic("C", 50, 50)), would_skip("B"))
    team.add(team.cy, "C", 10, 10)
    expect team.times() == ["10:00 A 30", "10:30 B 20", "10:50 C 10"]
  })
}

test "a dropped topic can come back, but not into the past" with scenarios {
  is_too_late = each(false, true)
  play(() => {
    team = gather()
    team.add(team.bo, "A", 20, 20)
    team.add(team.bo, "B", 15, 15)
    team.add(team.cy, "V", 30, 30)
    team.pin("V", "10:30")
    if is_too_late {
      team.wait_until(40m)
      expect_refusal(team, team.bo, resizing(team, "B", 10, 10), would_skip("B"))
      expect team.times() == ["10:00 A 20", "B is 5 short", "10:30 V 30"]
    } else {
      team.wait_until(15m)
      _ = team.bo.send(resizing(team, "B", 10, 10))
      expect team.times() == ["10:00 A 20", "10:20 B 10", "10:30 V 30"]
    }
  })
}

test "a new topic may land in the past" with scenarios {
  play(() => {
    team = gather()
    team.add(team.bo, "A", 20, 20)
    team.wait_until(40m)
    team.add(team.cy, "D", 10, 10)
    expect team.times() == ["10:00 A 20", "10:20 D 10"]
  })
}

test "a topic that's owed time may be dropped or removed, or its meeting deleted" with scenarios {
  play(() => {
    team = three_topics(21m)
    _ = team.ann.send(rescheduling(team, tomorrow("Review", finish: "10:25")))
    expect team.times() == ["10:00 A 20", "B is 5 short", "C is 25 short"]
    team.bo.send(removing(team, "B"))
    team.ann.send(
      Server.meetings.delete(team.id, Seen.of(team.agenda().topics.map(it => it.stake())))
    )
  })
}

test "a meeting that's on can be put off to an earlier hour of a later day" with scenarios {
  play(() => {
    team = three_topics(21m)
    expect team.ann.send(rescheduling(team, tomorrow("Review", "08:00", "09:00"))) fails e
      and e.message == "That meeting would already be over."
    _ = team.ann.send(rescheduling(team, on_day("2027-03-03", "Review", "08:00", "09:00")))
    expect team.times() == ["8:00 A 20", "8:20 B 10", "8:30 C 20"]
  })
}

test "of two trims that would only skip a topic together, just one is saved" with scenarios {
  play(() => {
    team = gather()
    team.add(team.bo, "A", 10, 10)
    team.add(team.cy, "B", 10, 10)
    team.add(team.ann, "C", 10, 10)
    team.wait_until(21m)
    (trim_a, trim_b) = (resizing(team, "A", 5, 5), resizing(team, "B", 5, 5))
    statuses = race([team.bo.new_call(trim_a), team.cy.new_call(trim_b)])
    expect statuses.sorted() == [200, 400]
    expect team.times()[2] == "10:15 C 10"
  })
}

// ## Through the page

test "each dialog shows its refusal, and keeps what was typed" with scenarios, test_tabs {
  set_time_limit(2m)
  play(() => {
    team = three_topics(21m)
    owner = team.open(team.bo)
    for label in ["Options for A", "Edit"] { owner.click(label) }
    for label in ["Minimum minutes", "Ideal minutes"] { owner.type(label, "11") }
    owner.click("Save")
    expect owner.texts(css("dialog .form-error")) == [would_skip("B")]
    expect owner.value("Minimum minutes") == "11" and owner.value("Ideal minutes") == "11"

    chair = team.open(team.ann)
    for label in ["Options for C", "Pin to a time"] { chair.click(label) }
    chair.type("Starts at", "10:00")
    chair.click("Save pin")
    expect chair.texts(css("dialog .form-error")) == [would_skip("C")]
    expect chair.value("Starts at") == "10:00"

    for label in ["Cancel", "Edit meeting"] { chair.click(label) }
    chair.type("Start", "09:45")
    chair.click("Save")
    expect chair.texts(css("dialog .form-error")) == [would_skip("B")]
    expect chair.value("Start") == "09:45"

    for label in ["Minimum minutes", "Ideal minutes"] { owner.type(label, "12") }
    owner.click("Save")
    expect owner.texts(css(".progress p")) == ["Now: B · 1 min left", "Next: C at 10:22 AM"]
  })
}

test "a refused topic stays in its form, and copying one in is refused too"
    with scenarios, test_tabs {
  play(() => {
    team = two_elastic_topics()
    tab = team.open(team.cy)
    fill_topic(tab, "C", 50, 50)
    tab.click("Add topic")
    expect tab.texts(css("form .form-error")) == [would_skip("B")]
    expect tab.value("Topic") == "C" and tab.value("Minimum minutes") == "50"

    other = team.bo.send(Server.meetings.create("UTC", on_day("2027-03-09", "Retro")))
    _ = team.bo.send(Server.topics.add(other, topic("C", 50, 50)))
    copier = team.bo.open_tab("/meetings/{other}")
    for label in ["Options for C", "Copy to another meeting", "Add to Review, Mar 2"] {
      copier.click(label)
    }

    expect copier.has_text(css("dialog #notices"), would_skip("B"))
    expect team.times() == ["10:00 A 40", "10:40 B 20"]
  })
}

test "the page says why a topic wasn't removed or unpinned" with scenarios, test_tabs {
  play(() => {
    team = three_topics(21m)
    chair = team.open(team.ann)
    removing_a = ["Options for A", "Remove", "Remove topic"]
    for label in removing_a { chair.click(label) }
    expect chair.has_text(css("#notices"), would_skip("B"))
    expect chair.texts(css(".progress .now")) == ["Now: B · 9 min left"]

    team.pin("B", "10:20")
    wait(15s)
    for label in removing_a { chair.click(label) }
    expect not chair.screen().contains(would_skip("B"))
    for label in ["Options for B", "Unpin"] { chair.click(label) }
    expect chair.has_text(css("#notices"), would_skip("B"))
    expect chair.texts(css(".topic :is(.when, h3)")) == ["10:20 AM", "B", "10:30 AM", "C"]
  })
}

test "a move that would skip a topic isn't shown, even while the server's answer is awaited"
    with scenarios, test_tabs {
  set_time_limit(2m)
  play(() => {
    team = three_topics(21m)
    chair = team.open(team.ann)
    chair.set_network(:late_request(5s))
    chair.press_in("Move C", "space")
    for key in ["up", "up", "space"] { chair.press(key) }
    expect chair.texts(css(".topic h3")) == ["A", "B", "C"]
    wait(10s)
    expect chair.has_text(css("#notices"), would_skip("C"))

    chair.set_network(:late_request(5s))
    chair.press_in("Move C", "space")
    for key in ["up", "space"] { chair.press(key) }
    expect chair.texts(css(".topic h3")) == ["A", "C", "B"]
    wait(10s)
    expect team.times() == ["10:00 A 20", "10:20 C 20", "10:40 B 10"]
  })
}
