import calls { Seen }
import test_tabs { css }
import server/scenarios { wait }
import ./agendas { rows }
import ./main { play }
import ./scenes { gather, pinning, topic }
import ./topics

test "the chair saves a dropped topic by moving it up, and a new one still goes last"
    with scenarios {
  play(() => {
    team = gather()
    roadmap = team.add(team.cy, "Roadmap", 30, 30)
    team.add(team.bo, "Budget", 25, 25)
    hiring = team.add(team.bo, "Hiring", 10, 10)
    team.ann.send(Server.arranging.move(team.id, hiring, roadmap))
    team.add(team.cy, "Party", 5, 5)
    expect team.times()
      == ["10:00 Hiring 10", "10:10 Roadmap 30", "Budget is 5 short", "Party is 10 short"]
  })
}

test "only the chair changes the order, and only until the meeting is over" with scenarios {
  play(() => {
    team = gather()
    (roadmap, budget) = (team.add(team.cy, "Roadmap", 5, 5), team.add(team.bo, "Budget", 5, 5))
    to_the_top = Server.arranging.move(team.id, budget, roadmap)
    expect team.bo.send(to_the_top) fails e and e.message == "Only the chair can do that."
    wait(26h)
    expect team.ann.send(to_the_top) fails e and e.message.starts_with("This meeting is over")
  })
}

test "a removed topic leaves no gap, and a move that names it is refused" with scenarios {
  play(() => {
    team = gather()
    (roadmap, budget) = (team.add(team.cy, "Roadmap", 5, 5), team.add(team.bo, "Budget", 5, 5))
    team.ann.send(Server.arranging.move(team.id, roadmap, none))
    team.bo.send(Server.topics.remove(team.id, budget, Seen.of(topic("Budget", 5, 5))))
    expect team.times() == ["10:00 Roadmap 5"]
    expect team.ann.send(Server.arranging.move(team.id, roadmap, budget)) fails e
      and e.message.starts_with("A topic has just been removed")
  })
}

test "only the chair pins a topic, even if it's someone's own" with scenarios {
  play(() => {
    team = gather()
    budget = team.add(team.bo, "Budget", 5, 5)
    expect team.bo.send(pinning(team.id, budget, "10:30")) fails e and e.kind is :forbidden
    team.pin(budget, "10:30")
    unpinning =
      Server.arranging.set_pin(team.id, budget, Edit.of(team.agenda().topics[0].pin, none))
    expect team.bo.send(unpinning) fails e and e.kind is :forbidden
    expect team.pin(budget, "10:40") fails e and e.code == "changed_elsewhere"
    expect team.times() == ["10:30 Budget 5"]
  })
}

test "pins stay inside the meeting and in order, and a refusal says why" with scenarios {
  play(() => {
    team = gather()
    [first, audit, last] =
      ["First", "Audit", "Last"].map(title => team.add(team.bo, title, 1, 60)) else never
    team.pin(audit, "10:30")
    expect team.pin(first, "09:59") fails e and e.message == "That's before the meeting starts."
    expect team.pin(last, "11:00") fails e and e.message == "The meeting has finished by then."
    expect team.pin(first, "10:30") fails e and e.message.starts_with("“Audit” is pinned after")
    expect team.pin(last, "10:30") fails e and e.message.starts_with("“Audit” is pinned ahead")

    team.pin(first, "10:00")
    team.pin(last, "10:59")
    expect team.ann.send(Server.arranging.move(team.id, last, audit)) fails e
      and e.message.starts_with("Pinned topics stay in the order of their times.")
    expect team.agenda().after_move(last, audit) is none
    expect team.times() == ["10:00 First 30", "10:30 Audit 29", "10:59 Last 1"]
  })
}

// ## Through the page

test "a move shows its new times at once, and then reaches everyone" with scenarios, test_tabs {
  play(() => {
    team = gather()
    team.add(team.cy, "Roadmap", 20, 20)
    team.add(team.bo, "Budget", 15, 15)
    (chair, bo) = (team.open(team.ann), team.open(team.bo))
    expect not bo.is_visible("Move Budget")

    chair.set_network(:late_request(5s))
    chair.press_in("Move Budget", "space")
    chair.press("up")
    chair.press("space")
    expect chair.texts(css(".topic :is(.when, h3)"))
      == ["10:00 AM", "Budget", "10:15 AM", "Roadmap"]
    expect bo.texts(css(".topic h3")) == ["Roadmap", "Budget"]
    wait(10s)
    expect bo.texts(css(".topic h3")) == ["Budget", "Roadmap"]
  })
}

test "the chair pins a topic for a visitor, changes the time, and unpins it"
    with scenarios, test_tabs {
  play(() => {
    team = gather()
    team.add(team.cy, "Roadmap", 20, 30)
    team.add(team.bo, "Audit", 10, 15)
    chair = team.open(team.ann)
    chair.click("Options for Audit")
    chair.click("Pin to a time")
    chair.type("Starts at", "10:38")
    chair.type("Visitor (optional)", "Dana")
    chair.click("Save pin")
    expect rows(chair) == [
      "10:00 AM Roadmap cy 30 min asked for 20–30",
      "10:30 AM 8 min free",
      "10:38 AM Pinned for Dana",
      "10:38 AM Audit bo 15 min asked for 10–15",
      "10:53 AM 7 min free",
      "11:00 AM Finish",
    ]

    chair.click("Options for Audit")
    chair.click("Change pin")
    chair.type("Starts at", "10:15")
    chair.click("Save pin")
    expect rows(chair)[..3] == [
      "Dropped Roadmap cy 5 min short asked for 20–30",
      "10:00 AM 15 min free",
      "10:15 AM Pinned for Dana",
    ]

    chair.click("Options for Audit")
    chair.click("Unpin")
    expect team.times() == ["10:00 Roadmap 30", "10:30 Audit 15"]
  })
}
