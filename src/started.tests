import calls { Edit, Seen }
import test_tabs { css }
import server/scenarios { wait }
import ../share/details { Pin, TopicDetails }
import ./main { play }
import ./meetings
import ./scenes {
  expect_refusal, finishing, five_topics_pressed_at, moving, on_day, pinning, press_at,
  pressing_next, pressing_undo, race, removing, rescheduling, resizing, titled, tomorrow, with_b_on,
}
import ./topics

fn before_b_ends(what: Str) -> Text {
  "That would leave {what} before 10:22, when “B” is planned to end."
}

test "a started topic, on or done, keeps its place, its pin and its minutes" with scenarios {
  title = each("A", "B")
  play(() => {
    (team, why) = (with_b_on(12m), "“{title}” has already started, so")
    for person in [copy team.ann, copy team.bo] {
      expect_refusal(team, person, removing(team, title), "{why} it can't be removed.")
    }

    need = titled(team, title).details.need
    for (minimum, ideal) in [(need.minimum, 30), (1, need.ideal)] {
      resize = resizing(team, title, minimum, ideal)
      expect_refusal(team, team.bo, resize, "{why} only its words can change.")
    }

    expect_refusal(team, team.ann, moving(team, title, above: none), "{why} it can't be moved.")
    expect_refusal(
      team,
      team.ann,
      moving(team, "C", above: title),
      "{why} nothing can move ahead of it.",
    )
    pin = pinning(team, title, "10:45")
    expect_refusal(team, team.ann, pin, "{why} it can't be pinned or unpinned.")
  })
}

test "a topic that wasn't reached only moves behind the started ones" with scenarios {
  play(() => {
    team = five_topics_pressed_at([4, 8, 33, 40])
    expect_refusal(
      team,
      team.ann,
      pinning(team, "V", none),
      "“V” has already started, so it can't be pinned or unpinned.",
    )

    why = "“D” has already started, so nothing can move ahead of it."
    expect_refusal(team, team.ann, moving(team, "C", above: "D"), why)
    team.ann.send(moving(team, "C", above: none))
    expect team.agenda().topics.map(it => it.details.title) == ["A", "B", "V", "D", "C"]
  })
}

test "a started topic can be reworded or copied, and its meeting renamed or deleted"
    with scenarios {
  play(() => {
    team = with_b_on(12m)
    (a, was) = (titled(team, "A"), team.agenda().record)
    reworded = TopicDetails { ..a.details, title: "Apologies", note: "None" }
    _ = team.bo.send(Server.topics.update(team.id, a.id, Edit.of(a.details, reworded)))
    other = team.bo.send(Server.meetings.create("UTC", on_day("2027-03-09", "Retro")))
    _ = team.bo.send(Server.topics.add(other, reworded))
    _ = team.ann.send(rescheduling(team, tomorrow("Renamed")))
    expect team.agenda().topics[0].details == reworded and team.agenda().record == was
    team.ann.send(
      Server.meetings.delete(team.id, Seen.of(team.agenda().topics.map(it => it.stake())))
    )
  })
}

test "a started meeting's date and start are fixed, until Start is undone" with scenarios {
  play(() => {
    team = five_topics_pressed_at([4])
    why = "This meeting has been started, so its date and start are fixed."
    put_off = on_day("2027-03-09", "Review")
    for details in [
      tomorrow("Review", start: "09:55"),
      tomorrow("Review", start: "10:35"),
      copy put_off,
    ] {
      expect_refusal(team, team.ann, rescheduling(team, details), why)
    }

    team.ann.send(pressing_undo(team))
    _ = team.ann.send(rescheduling(team, put_off))
  })
}

test "no pin, and not the finish, may come before the planned end of what's on" with scenarios {
  play(() => {
    team = with_b_on(12m)
    expect_refusal(team, team.ann, pinning(team, "C", "10:21"), before_b_ends("“C” pinned"))
    expect_refusal(team, team.ann, pinning(team, "V", "10:00"), before_b_ends("“V” pinned"))
    _ = team.ann.send(pinning(team, "V", "10:22"))
    _ = team.ann.send(pinning(team, "V", none))
    expect_refusal(team, team.ann, finishing(team, "10:21"), before_b_ends("the finish"))
    expect_refusal(team, team.ann, finishing(team, "10:12"), "That meeting would already be over.")
    _ = team.ann.send(finishing(team, "10:22"))
  })
}

test "Undo is refused while a pin or the finish is in the minutes that it would give back"
    with scenarios {
  play(() => {
    team = with_b_on(12m)
    _ = team.cy.send(resizing(team, "C", 5, 5))
    press_at(team, [12])
    team.wait_until(13m)
    _ = team.ann.send(pinning(team, "V", "10:18"))
    expect_refusal(team, team.ann, pressing_undo(team), before_b_ends("“V” pinned"))

    _ = team.ann.send(pinning(team, "V", none))
    _ = team.ann.send(finishing(team, "10:21"))
    expect_refusal(team, team.ann, pressing_undo(team), before_b_ends("the finish"))
    _ = team.ann.send(finishing(team, "10:22"))
    team.ann.send(pressing_undo(team))
  })
}

test "a pin that was removed with its topic doesn't stop an Undo" with scenarios {
  play(() => {
    team = with_b_on(12m)
    _ = team.cy.send(resizing(team, "C", 5, 5))
    press_at(team, [12])
    _ = team.ann.send(pinning(team, "V", "10:18"))
    team.cy.send(removing(team, "V"))
    team.ann.send(pressing_undo(team))
  })
}

test "a topic that's removed as Next is pressed is either gone or started" with scenarios {
  play(() => {
    team = with_b_on(12m)
    c = titled(team, "C").id
    statuses = race([team.ann.new_call(pressing_next(team)), team.cy.new_call(removing(team, "C"))])
    shown = team.agenda()
    is_removed = statuses[1] == 200
    expect statuses[0] == 200 and shown.record.presses.size == 3
    expect shown.topics.any(it => it.id == c) != is_removed
    expect shown.record.has_started(c) != is_removed
  })
}

// ## Through the page

test "a started topic's row only offers what's still allowed" with scenarios, test_tabs {
  play(() => {
    team = with_b_on(12m)
    (chair, bo) = (team.open(team.ann), team.open(team.bo))
    for (title, is_waiting) in [("A", false), ("B", false), ("C", true)] {
      expect chair.is_visible("Move {title}") == is_waiting
      expect chair.is_visible("Options for {title}") == is_waiting
    }

    bo.click("Options for A")
    expect bo.texts(css("[role=menuitem]")) == ["Edit", "Copy to another meeting"]
  })
}

test "each dialog says why it's refused, and keeps what was typed, even as its topic starts"
    with scenarios, test_tabs {
  set_time_limit(2m)
  play(() => {
    team = with_b_on(12m)
    chair = team.open(team.ann)
    for label in ["Options for C", "Pin to a time"] { chair.click(label) }
    chair.type("Starts at", "10:21")
    chair.click("Save pin")
    expect chair.texts(css("dialog .form-error")) == [before_b_ends("“C” pinned")]
    expect chair.value("Starts at") == "10:21"

    for label in ["Cancel", "Edit meeting"] { chair.click(label) }
    chair.type("Start", "09:55")
    chair.click("Save")
    expect chair.texts(css("dialog .form-error"))
      == ["This meeting has been started, so its date and start are fixed."]
    expect chair.value("Start") == "09:55"
    chair.type("Start", "10:00")
    chair.type("Finish", "10:10")
    chair.click("Save")
    expect chair.is_visible("That meeting would already be over.")
    expect chair.value("Finish") == "10:10"

    owner = team.open(team.cy)
    for label in ["Options for C", "Edit"] { owner.click(label) }
    owner.type("Ideal minutes", "20")
    press_at(team, [12])
    wait(2s)
    owner.click("Save")
    expect owner.texts(css("dialog .form-error"))
      == ["“C” has already started, so only its words can change."]
    expect owner.value("Ideal minutes") == "20"
  })
}

test "a drag is previewed with the time that's left, unless it would be refused"
    with scenarios, test_tabs {
  set_time_limit(2m)
  play(() => {
    team = five_topics_pressed_at([4, 8, 33])
    chair = team.open(team.ann)
    chair.set_network(:late_request(5s))
    chair.press_in("Move D", "space")
    for key in ["up", "space"] { chair.press(key) }
    expect chair.texts(css(".topic h3")) == ["A", "B", "C", "V", "D"]
    wait(10s)
    expect chair.has_text(
      css("#notices"),
      "“V” has already started, so nothing can move ahead of it.",
    )

    team.wait_until(35m - 1s)
    chair.set_network(:late_request(5s))
    chair.press_in("Move C", "space")
    wait(2s)  // The turn of the minute mustn't take a row out of the chair's hand.
    for key in ["down", "down", "space"] { chair.press(key) }
    expect chair.texts(css(".topic :is(.when, h3, .minutes)"))[9..]
      == ["10:49 AM", "D", "6 min", "10:55 AM", "C", "5 min"]
    expect team.times()[2] == "C isn't reached"
    wait(10s)
    expect team.times()[3..] == ["10:49 D 6", "10:55 C 5"]
  })
}
