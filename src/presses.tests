import test_tabs { css }
import server/scenarios { becomes_true, kill, move_clock, start, wait }
import ./account { joined, signed_in }
import ./arranging
import ./attendees
import ./main { play }
import ./scenes {
  banner, buttons, expect_refusal, five_topics, five_topics_pressed_at, gather, meeting_is_over,
  nothing_fits, only_the_chair, out_of_date, press_at, pressing_next, pressing_undo, race, recorded,
  titled,
}

const too_early = "“V” is pinned, and can't start early. Press again once its time has come."

test "only the chair presses, from the meeting's start until its finish" with scenarios {
  play(() => {
    team = five_topics()
    team.wait_until(-1s)
    expect_refusal(team, team.ann, pressing_next(team), "It isn't time for this meeting yet.")
    expect_refusal(team, team.bo, pressing_next(team), only_the_chair, kind: :forbidden)

    team.wait_until(4m + 40s)
    expect_refusal(team, team.bo, pressing_next(team), only_the_chair, kind: :forbidden)
    team.ann.send(pressing_next(team))
    expect recorded(team) == ["10:04 A 7"]

    presses = [pressing_next(team), pressing_undo(team)]
    for press in presses {
      expect_refusal(team, team.bo, press, only_the_chair, kind: :forbidden)
    }

    for outsider in [joined("mal"), signed_in("admin")] {
      for press in presses { expect outsider.send(press) fails e and e.kind is :not_found }
    }

    team.wait_until(1h)
    for press in presses {
      expect_refusal(team, team.ann, press, meeting_is_over, kind: :forbidden)
    }
  })
}

test "Next only ends the topic that's on while the next one's pin is still to come" with scenarios {
  play(() => {
    team = five_topics_pressed_at([4, 8, 20, 26])
    team.wait_until(29m + 59s)
    expect_refusal(team, team.ann, pressing_next(team), too_early)
    press_at(team, [30])
    expect recorded(team) == ["10:04 A 7", "10:08 B 14", "10:20 C 10", "10:26", "10:30 V 18"]
  })
}

test "a late Start goes to the pin that has come, or is refused if nothing can start"
    with scenarios {
  play(() => {
    team = five_topics()
    team.wait_until(26m)
    expect_refusal(team, team.ann, pressing_next(team), too_early)
    press_at(team, [33])
    expect recorded(team) == ["10:33 V 16"]
    team.ann.send(pressing_undo(team))
    team.wait_until(51m)
    expect_refusal(team, team.ann, pressing_next(team), "“V” needs 10 minutes and has 9.")
  })
}

test "an empty agenda can't be started, and the last topic is ended once" with scenarios {
  play(() => {
    team = gather()
    team.wait_until(0s)
    expect_refusal(team, team.ann, pressing_next(team), nothing_fits)
    team.add(team.bo, "A", 5, 90)
    press_at(team, [0, 0])
    expect_refusal(team, team.ann, pressing_next(team), nothing_fits)
    expect recorded(team) == ["10:00 A 60", "10:00"]
  })
}

test "Undo takes back one press at a time, even two of the same minute" with scenarios {
  play(() => {
    team = five_topics_pressed_at([4, 8, 20, 26])
    team.add(team.bo, "E", 1, 1)
    team.ann.send(Server.arranging.move(team.id, titled(team, "E").id, titled(team, "V").id))
    press_at(team, [26])
    all: List<Text> = ["10:04 A 7", "10:08 B 14", "10:20 C 10", "10:26", "10:26 E 1"]
    for count in reverse 1..=all.size {
      expect recorded(team) == all[..count]
      team.ann.send(pressing_undo(team))
    }

    expect not team.agenda().record.is_started()
    expect_refusal(team, team.ann, pressing_undo(team), "There's no press to take back.")
  })
}

test "a press that arrives again changes nothing, even once it has been undone" with scenarios {
  play(() => {
    team = five_topics_pressed_at([4])
    next = pressing_next(team)
    team.ann.send(next)
    expect_refusal(team, team.ann, next, out_of_date)
    undo = pressing_undo(team)
    team.ann.send(undo)
    for press in [next, undo] { expect_refusal(team, team.ann, press, out_of_date) }
    expect recorded(team) == ["10:04 A 7"]
  })
}

test "of three presses at once, just one counts" with scenarios {
  play(() => {
    team = five_topics_pressed_at([4, 8])
    presses = [pressing_next(team), pressing_next(team), pressing_undo(team)]
    statuses = race(presses.map(press => team.ann.new_call(press)))
    expect statuses.sorted() == [200, 400, 400]
    expect recorded(team).size == if statuses[2] == 200 { 1 } else { 3 }
  })
}

test "a press is recorded once, even if the server crashes or its disk fails" with scenarios {
  play(() => {
    team = five_topics_pressed_at([4])
    next = pressing_next(team)
    _ = simulate(() => team.ann.post_call(next))
    _ = team.ann.post_call(next)
    expect team.agenda().record.presses.size == 2
  })
}

test "the record survives a restart and a change of chair" with scenarios {
  play(() => {
    team = five_topics_pressed_at([4, 8])
    team.ann.send(Server.attendees.hand_over(team.id, team.agenda().attendees[1].id))
    kill()
    start([])
    expect recorded(team) == ["10:04 A 7", "10:08 B 14"]
    expect_refusal(team, team.ann, pressing_undo(team), only_the_chair, kind: :forbidden)
    team.bo.send(pressing_undo(team))
    expect recorded(team) == ["10:04 A 7"]
  })
}

test "a clock that's set back doesn't end a topic before it started" with scenarios {
  play(() => {
    team = five_topics_pressed_at([4])
    move_clock(-2m)
    team.ann.send(pressing_next(team))
    expect recorded(team) == ["10:04 A 7", "10:04 B 16"]
  })
}

// ## Through the page

test "the chair has the buttons while the meeting is on, and everyone's banner follows them"
    with scenarios, test_tabs {
  set_time_limit(2m)
  play(() => {
    team = five_topics()
    team.wait_until(-1m)
    (chair, bo) = (team.open(team.ann), team.open(team.bo))
    expect buttons(chair).is_empty()
    team.wait_until(4m + 40s)
    expect buttons(chair) == ["Start"] and buttons(bo).is_empty()
    expect banner(bo) == ["Now: A · 5 min left", "Next: B at 10:09 AM"]

    chair.click("Start")
    wait(2s)
    expect buttons(chair) == ["Undo", "Next"] and buttons(bo).is_empty()
    expect banner(bo) == ["Now: A · 7 min left", "Next: B at 10:11 AM"]
    team.wait_until(11m + 1s)
    expect banner(bo) == ["Now: A · 0 min left", "Next: B at 10:11 AM"]
    team.wait_until(14m + 1s)
    expect banner(bo) == ["Now: A · 3 min over", "Next: B at 10:14 AM"]

    chair.click("Next")
    expect banner(chair) == ["Now: B · 11 min left", "Next: C at 10:25 AM"]
    for _ in 0..2 { chair.click("Undo") }
    wait(2s)
    expect buttons(chair) == ["Start"]
    expect banner(bo) == ["Now: B · 8 min left", "Next: C at 10:22 AM"]

    team.wait_until(1h + 1s)
    expect buttons(chair).is_empty()
  })
}

test "the banner counts down to a pin and then says it's late, and Next says why it has to wait"
    with scenarios, test_tabs {
  play(() => {
    team = five_topics_pressed_at([4, 8, 20, 26])
    chair = team.open(team.ann)
    expect banner(chair) == ["Nothing is on · 4 min free", "Next: V at 10:30 AM"]
    chair.click("Next")
    expect chair.has_text(css("#notices"), too_early)
    team.wait_until(33m + 1s)
    expect banner(chair) == ["Nothing is on", "Next: V at 10:33 AM, 3 min late"]
    for _ in 0..3 { chair.click("Next") }
    expect banner(chair) == ["Nothing is on · 27 min free", "Finish at 11:00 AM"]
  })
}

test "a double click, or a press whose reply is lost, moves on once" with scenarios, test_tabs {
  play(() => {
    team = five_topics_pressed_at([4])
    chair = team.open(team.ann)
    chair.double_click("Next")
    expect recorded(team).size == 2
    chair.set_network(:lost_reply(1))
    chair.click("Next")
    wait(20s)
    expect recorded(team).size == 3
    chair.double_click("Undo")
    expect recorded(team).size == 2
  })
}

test "a press from a screen that missed another changes nothing, and says so"
    with scenarios, test_tabs {
  play(() => {
    team = five_topics_pressed_at([4])
    chair = team.open(team.ann)
    chair.set_network(:late_request(5s))
    chair.click("Next")
    team.ann.send(pressing_next(team))
    wait(10s)
    expect chair.has_text(css("#notices"), out_of_date) and recorded(team).size == 2
    chair.set_network(:ok)
    chair.click("Next")
    expect recorded(team).size == 3
  })
}

test "on a phone, the buttons are on the first screen, and big enough for a finger"
    with scenarios, test_tabs {
  play(() => {
    team = five_topics_pressed_at([4])
    phone = team.open(team.ann)
    phone.resize(360, 700)
    for label in ["Undo", "Next"] {
      box = phone.bounding_box(label)
      expect box.height >= 40.0 and box.width >= 100.0 and box.y + box.height < 640.0
    }

    expect not phone.overflows_horizontally(css("html"))
    phone.tap("Next")
    expect becomes_true(5s, () => recorded(team).size == 2)
  })
}
