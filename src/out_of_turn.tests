// The chair's "Take now".
import test_tabs { BrowserTab, css }
import server/scenarios { becomes_true, kill, start, wait }
import ./account { joined, signed_in }
import ./main { play }
import ./scenes {
  Team, banner, expect_refusal, expect_times, five_topics, five_topics_pressed_at, gather,
  meeting_is_over, moving, only_the_chair, out_of_date, pinning, press_at, pressing_next,
  pressing_undo, race, removing, rows, taking, titled, with_b_on,
}

// They're all Bo's.
fn six_topics() -> Team {
  team = gather()
  needs = [("A", 5, 10), ("B", 10, 20), ("C", 15, 20), ("D", 10, 15), ("E", 15, 20), ("F", 10, 10)]
  for (title, minimum, ideal) in needs { team.add(team.bo, title, minimum, ideal) }
  team
}

// Ann pressed Start at 10:00.
fn with_a_on(elapsed: Duration) -> Team {
  team = six_topics()
  press_at(team, [0])
  team.wait_until(elapsed)
  team
}

const a_is_on = "10:00 A 6, on; 10:06 B 11; 10:17 C 16; 10:33 D 11; 10:44 E 16; F is 6 short"
const d_is_on = "10:00 A took 4; 10:04 D 12, on; 10:16 B 12; 10:28 C 16; 10:44 E 16; F is 6 short"

test "a topic that's taken is on from this minute, and those that it passed still wait"
    with scenarios {
  play(() => {
    team = with_a_on(4m + 30s)
    expect_times(team, a_is_on)
    team.ann.send(taking(team, "D"))
    expect_times(team, d_is_on)
    press_at(team, [14])
    expect team.times()[1..5] == ["10:04 D took 10", "10:14 B 12, on", "10:26 C 17", "10:43 E 17"]
  })
}

test "a topic that has dropped off can be taken, and another then drops" with scenarios {
  play(() => {
    team = with_a_on(7m)
    team.ann.send(taking(team, "F"))
    expect_times(
      team,
      "10:00 A took 7; 10:07 F 10, on; 10:17 B 13; 10:30 C 18; 10:48 D 12; E is 7 short",
    )
  })
}

test "taking the first waiting topic gives just what Next would" with scenarios {
  is_taken = each(false, true)
  play(() => {
    team = with_a_on(4m)
    team.ann.send(if is_taken { taking(team, "B") } else { pressing_next(team) })
    expect_times(
      team,
      "10:00 A took 4; 10:04 B 12, on; 10:16 C 17; 10:33 D 11; 10:44 E 16; F is 6 short",
    )
  })
}

test "Undo leaves the topic in its new place, and the chair can drag it back" with scenarios {
  play(() => {
    team = with_a_on(4m)
    team.ann.send(taking(team, "D"))
    team.wait_until(5m)
    team.ann.send(pressing_undo(team))
    expect_times(
      team,
      "10:00 A 6, on; 10:06 D 11; 10:17 B 11; 10:28 C 16; 10:44 E 16; F is 6 short",
    )
    team.ann.send(moving(team, "D", above: "E"))
    expect_times(team, a_is_on)
  })
}

test "a “Take now” that arrives again, or from a screen that missed a press, changes nothing"
    with scenarios {
  play(() => {
    team = with_a_on(4m)
    (taking_d, stale) = (taking(team, "D"), [taking(team, "C"), pressing_next(team)])
    team.ann.send(taking_d)
    expect_refusal(team, team.ann, taking_d, out_of_date)
    for press in stale { expect_refusal(team, team.ann, press, out_of_date) }

    team.ann.send(taking(team, "C"))
    expect_times(
      team,
      "10:00 A took 4; 10:04 D took 0; 10:04 C 17, on; 10:21 B 12; 10:33 E 17; 10:50 F 10",
    )

    for _ in 0..2 { team.ann.send(pressing_undo(team)) }
    expect_refusal(team, team.ann, taking_d, out_of_date)
  })
}

test "only the chair takes a topic, from Start until the finish" with scenarios {
  play(() => {
    team = six_topics()
    expect_refusal(team, team.ann, taking(team, "D"), "It isn't time for this meeting yet.")
    team.wait_until(0s)
    expect_refusal(team, team.ann, taking(team, "D"), "This meeting hasn't been started yet.")
    press_at(team, [0])
    expect_refusal(team, team.bo, taking(team, "D"), only_the_chair, kind: :forbidden)
    for outsider in [joined("mal"), signed_in("admin")] {
      expect outsider.send(taking(team, "D")) fails e and e.kind is :not_found
    }

    team.wait_until(1h)
    expect_refusal(team, team.ann, taking(team, "D"), meeting_is_over, kind: :forbidden)
  })
}

test "a topic that's on, done or removed can't be taken" with scenarios {
  play(() => {
    (team, why) = (with_a_on(4m), "“A” has already started, so it can't be taken again.")
    expect_refusal(team, team.ann, taking(team, "A"), why)
    press_at(team, [4])
    expect_refusal(team, team.ann, taking(team, "A"), why)

    taking_d = taking(team, "D")
    team.bo.send(removing(team, "D"))
    expect_refusal(team, team.ann, taking_d, "That topic has been removed.", kind: :not_found)
  })
}

test "a topic that wasn't reached goes behind the last started one, even after a restart"
    with scenarios {
  play(() => {
    team = five_topics_pressed_at([4, 8, 33])
    team.wait_until(45m)
    team.ann.send(taking(team, "C"))
    ahead = "10:04 A took 4; 10:08 B took 25"
    expect_times(team, "{ahead}; 10:33 V took 12; 10:45 C 8, on; 10:53 D 7")
    kill()
    start([])
    expect_times(team, "{ahead}; 10:33 V took 12; 10:45 C 8, on; 10:53 D 7")

    team.ann.send(pressing_undo(team))
    expect_times(team, "{ahead}; 10:33 V 16, on; 10:49 C 6; 10:55 D 5")
    why = "“V” has already started, so nothing can move ahead of it."
    expect_refusal(team, team.ann, moving(team, "C", above: "V"), why)
  })
}

test "a topic is only taken if its minimum fits before the finish" with scenarios {
  play(() => {
    team = with_a_on(46m)
    why = "“E” needs 15 min, with only 14 left before the finish."
    expect_refusal(team, team.ann, taking(team, "E"), why)
    team.wait_until(51m - 1s)
    team.ann.send(taking(team, "F"))
    expect team.times()[..3] == ["10:00 A took 50", "10:50 F 10, on", "B is 10 short"]
  })
}

test "a topic can be taken while nothing is on, and Undo leaves nothing on" with scenarios {
  play(() => {
    team = five_topics_pressed_at([4, 8, 20, 24])
    team.ann.send(taking(team, "D"))
    expect team.times()[2..] == ["10:20 C took 4", "10:24 D 6, on", "10:30 V 20"]
    team.ann.send(pressing_undo(team))
    expect team.times()[2..] == ["10:20 C took 4", "10:24 D 6", "10:30 V 20"]
  })
}

// ## Races and faults

fn order_of(team: Team) -> Text { team.agenda().topics.map(it => it.details.title).join("") }

test "of three presses at once, just one counts, and only its topic moves" with scenarios {
  play(() => {
    team = with_a_on(4m)
    presses = [taking(team, "D"), taking(team, "F"), pressing_next(team)]
    statuses = race(presses.map(press => team.ann.new_call(press)))
    expect statuses.sorted() == [200, 400, 400]
    winner = statuses.find(200) else never
    shown = team.agenda()
    expect order_of(team) == ["ADBCEF", "AFBCDE", "ABCDEF"][winner]
    expect shown.record.presses.size == 2 and shown.record.current()?.topic_id == shown.topics[1].id
  })
}

test "a topic that's removed as it's taken is either gone or on" with scenarios {
  play(() => {
    team = with_a_on(4m)
    statuses = race([team.ann.new_call(taking(team, "D")), team.bo.new_call(removing(team, "D"))])
    if statuses[0] == 200 {
      expect statuses[1] == 400
      expect_times(team, d_is_on)
    } else {
      expect statuses == [404, 200]
      expect order_of(team) == "ABCEF" and team.times()[0] == "10:00 A 6, on"
    }
  })
}

test "the move and the press are saved together and once, even if the server or its disk fails"
    with scenarios {
  play(() => {
    team = with_a_on(4m)
    (call, was) = (taking(team, "D"), team.agenda())
    _ = simulate(() => team.ann.post_call(call))
    shown = team.agenda()
    expect shown == was or (order_of(team) == "ADBCEF" and shown.record.presses.size == 2)
    _ = team.ann.post_call(call)
    expect order_of(team) == "ADBCEF" and team.agenda().record.presses.size == 2
  })
}

// ## Pins. In each of these, V is pinned at 10:30.

test "a topic can be taken from behind a pin, if its minimum fits before that" with scenarios {
  play(() => {
    team = with_b_on(25m)
    team.ann.send(taking(team, "D"))
    expect team.times()[2..] == ["10:25 D 5, on", "C is 5 short", "10:30 V 20"]
    team.wait_until(26m)
    why = "“C” needs 5 min, with only 4 left before the pin of “V”."
    expect_refusal(team, team.ann, taking(team, "C"), why)
  })
}

test "a pinned topic isn't taken early, but then brings back those that it passes" with scenarios {
  play(() => {
    team = with_b_on(30m - 1s)
    why = "“V” is pinned, and can't start early. Unpin it first."
    expect_refusal(team, team.ann, taking(team, "V"), why)
    team.wait_until(30m)
    team.ann.send(taking(team, "V"))
    expect team.times()[2..] == ["10:30 V 14, on", "10:44 C 8", "10:52 D 8"]
    expect titled(team, "V").pin?.minute() == 630
  })
}

test "nothing is taken ahead of a pin that has come, until that's unpinned" with scenarios {
  title = each("C", "D")
  play(() => {
    team = with_b_on(30m)
    why = "“V” is pinned, and its time has come. Unpin it to take “{title}” first."
    expect_refusal(team, team.ann, taking(team, title), why)
    _ = team.ann.send(pinning(team, "V", none))
    team.ann.send(taking(team, title))
    expect team.times()[2] == "10:30 {title} 9, on"
  })
}

test "of two pins that have come, neither topic is taken ahead of the other" with scenarios {
  play(() => {
    team = five_topics_pressed_at([4, 8])
    _ = team.ann.send(pinning(team, "C", "10:25"))
    team.wait_until(33m)
    for (title, other) in [("C", "V"), ("V", "C")] {
      why = "“{other}” is pinned, and its time has come. Unpin it to take “{title}” first."
      expect_refusal(team, team.ann, taking(team, title), why)
    }
  })
}

test "a topic that wasn't reached has to be unpinned to go behind a started one's later pin"
    with scenarios {
  play(() => {
    team = five_topics_pressed_at([4, 8])
    _ = team.ann.send(pinning(team, "C", "10:25"))
    press_at(team, [33])
    why = "Pinned topics stay in the order of their times."
    expect_refusal(team, team.ann, taking(team, "C"), "{why} Unpin “C” first.")
    expect_refusal(team, team.ann, moving(team, "C", above: "D"), "{why} Unpin one of them first.")
    _ = team.ann.send(pinning(team, "C", none))
    team.ann.send(taking(team, "C"))
    expect team.times()[2..] == ["10:33 V took 0", "10:33 C 14, on", "10:47 D 13"]
  })
}

// ## Through the page

fn take_now(tab: BrowserTab, title: Str) {
  for label in ["Options for {title}", "Take now"] { tab.click(label) }
}

fn is_offered(tab: BrowserTab, title: Str) -> Bool {
  if not tab.is_visible("Options for {title}") { return false }
  tab.click("Options for {title}")
  items = tab.texts(css("[role=menuitem]"))
  tab.press("escape")
  items.has("Take now")
}

test "the chair takes a topic from its menu, and a colleague's open page follows"
    with scenarios, test_tabs {
  set_time_limit(2m)
  play(() => {
    team = with_a_on(4m + 30s)
    (chair, cy) = (team.open(team.ann), team.open(team.cy))
    take_now(chair, "D")
    wait(2s)
    for tab in [copy chair, copy cy] {
      expect banner(tab) == ["Now: D · 12 min left", "Next: B at 10:16 AM"]
      expect rows(tab) == [
        "10:00 AM A bo Done took 4 min asked for 5–10",
        "10:04 AM D bo On now, 12 min left 12 min asked for 10–15",
        "10:16 AM B bo 12 min asked for 10–20",
        "10:28 AM C bo 16 min asked for 15–20",
        "10:44 AM E bo 16 min asked for 15–20",
        "Dropped F bo 6 min short asked for 10",
        "11:00 AM Finish",
      ]
    }

    take_now(chair, "C")
    expect banner(chair) == ["Now: C · 17 min left", "Next: B at 10:21 AM"]
  })
}

test "only the chair is offered “Take now”, for unstarted topics, from Start until the finish"
    with scenarios, test_tabs {
  set_time_limit(2m)
  play(() => {
    team = five_topics()
    team.add(team.ann, "E", 60, 60)
    team.ann.send(moving(team, "E", above: "D"))
    team.wait_until(4m)
    (chair, bo) = (team.open(team.ann), team.open(team.bo))
    titles: List<Text> = ["A", "B", "C", "V", "E", "D"]
    expect not titles.any(title => is_offered(chair, title))

    press_at(team, [4, 8, 33])
    wait(2s)
    expect team.times()[2..]
      == ["C isn't reached", "10:33 V 20, on", "E is 53 short", "D is 58 short"]
    expect titles.filter(title => is_offered(chair, title)) == ["C", "E", "D"]
    expect not titles.any(title => is_offered(bo, title))

    team.wait_until(1h + 1s)
    expect not titles.any(title => is_offered(chair, title))
  })
}

test "the chair's own topic doesn't offer “Take now” once it's on or done"
    with scenarios, test_tabs {
  play(() => {
    team = with_a_on(4m)
    team.add(team.ann, "G", 1, 1)
    chair = team.open(team.ann)
    take_now(chair, "G")
    expect chair.is_visible("Options for G") and not is_offered(chair, "G")
    chair.click("Next")
    expect chair.is_visible("Options for G") and not is_offered(chair, "G")
  })
}

test "the page says why a topic can't be taken" with scenarios, test_tabs {
  play(() => {
    team = five_topics_pressed_at([4])
    (chair, was) = (team.open(team.ann), team.agenda())
    take_now(chair, "V")
    expect chair.has_text(css("#notices"), "“V” is pinned, and can't start early. Unpin it first.")
    expect team.agenda() == was
  })
}

test "a choice that's overtaken by another press says so, even if its own menu has gone"
    with scenarios, test_tabs {
  overtaking = each("C", "D")
  play(() => {
    team = with_a_on(4m)
    chair = team.open(team.ann)
    chair.set_network(:late_request(5s))
    take_now(chair, "D")
    team.ann.send(taking(team, overtaking))
    was = team.agenda()
    wait(10s)
    expect chair.has_text(css("#notices"), out_of_date) and team.agenda() == was
  })
}

test "a double click, or a choice whose reply is lost, moves on once" with scenarios, test_tabs {
  is_lost = each(false, true)
  play(() => {
    team = with_a_on(4m)
    chair = team.open(team.ann)
    chair.click("Options for D")
    if is_lost {
      chair.set_network(:lost_reply(1))
      chair.click("Take now")
    } else {
      chair.double_click("Take now")
    }

    wait(20s)
    expect_times(team, d_is_on)
    expect chair.count(css("#notices"), showing: out_of_date) == 0
  })
}

test "on a phone, the chair takes a topic that has dropped off, and another then drops"
    with scenarios, test_tabs {
  set_time_limit(2m)
  play(() => {
    team = with_a_on(7m)
    phone = team.open(team.ann)
    phone.resize(360, 700)
    phone.tap("Options for F")
    box = phone.bounding_box("Take now")
    expect box.x >= 0.0 and box.x + box.width <= 360.0 and box.y + box.height <= 700.0
    phone.tap("Take now")
    expect becomes_true(5s, () => banner(phone)[0] == "Now: F · 10 min left")
    expect phone.texts(css(".minutes"))
      == ["took 7 min", "10 min", "13 min", "18 min", "12 min", "7 min short"]
  })
}
