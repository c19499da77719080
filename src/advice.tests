// What a refused Start or Next tells the chair to do, which has to work.
import sim
import test_tabs { css, role }
import server/scenarios
import ../share/clock { time_at }
import ../share/details { MeetingDetails }
import ./main { play }
import ./scenes {
  Team, banner, buttons, expect_refusal, five_topics, five_topics_pressed_at, gather, moving,
  nothing_fits, pressing_next, recorded, refusal_of, rescheduling, time_text, tomorrow,
  with_f_dropped, would_skip,
}

const v_is_too_long =
  "“V” needs 10 minutes and has 9. You can unpin it, and then move a shorter topic ahead of it."

const move_ahead = "You can move a shorter topic ahead of it."

const move_start_first =
  "You can move the meeting's start to now, and then move a shorter topic ahead of it."

test "Next names a visitor's topic that holds up a shorter one, until that wouldn't fit either"
    with scenarios {
  play(() => {
    team = five_topics_pressed_at([0, 8, 51])
    expect recorded(team) == ["10:00 A 9", "10:08 B 14", "10:51"]
    expect_refusal(team, team.ann, pressing_next(team), v_is_too_long)
    team.wait_until(56m)
    expect_refusal(team, team.ann, pressing_next(team), nothing_fits)
  })
}

test "Start names a long topic that holds up a shorter one, until that wouldn't fit either"
    with scenarios {
  play(() => {
    team = with_f_dropped()
    for left in [15, 10] {
      team.wait_until(1h - 1m * left)
      why = "“A” needs 30 minutes and has {left}. {move_start_first}"
      expect_refusal(team, team.ann, pressing_next(team), why)
    }

    team.wait_until(51m)
    expect_refusal(team, team.ann, pressing_next(team), nothing_fits)
  })
}

test "before Start, a shorter topic only moves ahead if that doesn't put it in the past"
    with scenarios {
  play(() => {
    team = with_f_dropped()
    team.wait_until(45m)
    expect_refusal(team, team.ann, moving(team, "F", above: "A"), would_skip("F"))
    _ = team.ann.send(rescheduling(team, tomorrow("Review", start: "10:45")))
    team.ann.send(moving(team, "F", above: "A"))
    team.ann.send(pressing_next(team))
    expect recorded(team) == ["10:45 F 10"]
  })
}

test "a late Start says to move the start and then a topic, and doing as it says works"
    with scenarios {
  play(() => {
    team = with_f_dropped()
    team.wait_until(45m)
    too_long = "“A” needs 30 minutes and has 15."
    expect_refusal(team, team.ann, pressing_next(team), "{too_long} {move_start_first}")
    _ = team.ann.send(rescheduling(team, tomorrow("Review", start: "10:45")))
    team.wait_until(59s)
    expect_refusal(team, team.ann, pressing_next(team), "{too_long} {move_ahead}")
    team.ann.send(moving(team, "F", above: "A"))
    team.ann.send(pressing_next(team))
    expect team.times() == ["10:45 F 10, on", "A is 25 short", "B is 50 short"]
  })
}

test "Start gives no advice if a later topic is pinned" with scenarios {
  play(() => {
    team = gather()
    team.add(team.bo, "A", 20, 20)
    team.add(team.cy, "V", 40, 40)
    team.pin("V", "10:30")
    team.add(team.bo, "D", 5, 5)
    team.wait_until(15m)
    expect_refusal(team, team.ann, pressing_next(team), "“A” needs 20 minutes and has 15.")
  })
}

test "Start gives no advice if the topic that's too long is pinned itself" with scenarios {
  play(() => {
    team = five_topics()
    team.wait_until(51m)
    expect_refusal(team, team.ann, pressing_next(team), "“V” needs 10 minutes and has 9.")
    team.wait_until(56m)
    expect_refusal(team, team.ann, pressing_next(team), nothing_fits)
  })
}

// ## Through the page

test "the page says what holds up Next, and doing as it says works" with scenarios, test_tabs {
  play(() => {
    team = five_topics_pressed_at([0, 8, 51])
    chair = team.open(team.ann)
    chair.click("Next")
    expect chair.has_text(css("#notices"), v_is_too_long)
    for label in ["Options for V", "Unpin"] { chair.click(label) }
    chair.click("Next")
    expect banner(chair) == ["Now: C · 9 min left", "Finish at 11:00 AM"]
  })
}

test "the page says what holds up Start, and doing as it says works" with scenarios, test_tabs {
  play(() => {
    team = with_f_dropped()
    team.wait_until(45m)
    chair = team.open(team.ann)
    chair.click("Start")
    expect chair.has_text(css("#notices"), "“A” needs 30 minutes and has 15. {move_start_first}")
    chair.click("Edit meeting")
    chair.type(role(:field, "Start"), "10:45")
    chair.click("Save")
    chair.press_in("Move F", "space")
    for key in ["up", "up", "space"] { chair.press(key) }
    chair.click("Start")
    expect banner(chair) == ["Now: F · 10 min left", "Finish at 11:00 AM"]
    expect buttons(chair) == ["Undo", "Next"]
  })
}

// ## On generated meetings
// This goes by the advice's words alone.

// `shorter` is the title of a topic that fits in the time that's left.
fn follow(team: Team, advice: Str, minute: Int, shorter: Str) {
  if advice.contains("move the meeting's start to now") {
    details = MeetingDetails { ..team.agenda().details, start: time_at(minute) }
    expect refusal_of(team.ann, rescheduling(team, details)) is none
  }

  expect advice.ends_with("move a shorter topic ahead of it.")
  expect refusal_of(team.ann, moving(team, shorter, above: "Long")) is none
}

type Minimum = Int where 1 <= it <= 60
type Minimums = List<Minimum> where it.size <= 4

test "if a refused Start says what to move, that can be done in the same minute, and Start works" (
  others: Minimums,
) with scenarios {
  set_time_limit(2m)
  play(() => {
    // The first topic is too long for the time that will be left, and at least one other isn't.
    (team, elapsed) = (gather(), sim.one_of([0, 1, 59, Sim.below(60), Sim.below(60)]))
    (minute, left) = (600 + elapsed, 60 - elapsed)
    long = left + 1 + Sim.below(30)
    team.add(team.bo, "Long", long, long)
    minimums = others + [1 + Sim.below(left)]
    for number, minimum in minimums {
      team.add(team.bo, "Item {number}", minimum, minimum + Sim.below(20))
    }

    has_pin = Sim.below(3) == 0
    if has_pin {
      team.pin(sim.one_of(team.agenda().topics).details.title, time_text(600 + Sim.below(60)))
    }

    team.wait_until(1m * elapsed + sim.one_of([0s, 58s]))

    why = refusal_of(team.ann, pressing_next(team)) else ""
    advice = why.cut_text("You can ").1 else {
      expect has_pin
      return
    }

    fitting = team.agenda().topics.filter(it => it.details.need.minimum <= left)
    shorter = sim.one_of(fitting)
    follow(team, advice, minute, shorter.details.title)
    team.ann.send(pressing_next(team))
    expect team.agenda().record.current()?.topic_id == shorter.id
  })
}
