// Scenes run the real main on a simulated network, disk and clock.
import calls { Edit }
import test_tabs { open_tab }
import server/scenarios { kill, move_clock, start, wait }
import ./account { join_by_form, joined }  // `joined` is here so that stet eval has it.
import ./agendas
import ./arranging
import ./scenes {
  deleting_empty, fill_topic, finishing, gather, moving, pinning, race, rows, topic,
}
import ./topics

// Starts the server and runs a scene. Put any settings that the server needs here, as in "LIMIT=5".
pub fn play(scene: fn()) {
  settings: [Str] = [
    "ADMIN_EMAIL=admin@example.com",
    "ADMIN_PASSWORD=a-password",
    "SMTP={scenarios.mail_relay_address("smtp")}",
    "MAIL_FROM=app@example.com",
    "SITE_URL=https://app.example",
  ]

  scenarios.run(main, settings: settings, scene)
}

// ## What happens between people

test "topics that are added while the chair reorders are all kept, behind the chair's order"
    with scenarios {
  play(() => {
    team = gather()
    team.add(team.bo, "First", 5, 5)
    team.add(team.cy, "Second", 5, 5)
    (move, adding) =
      (moving(team, "Second", above: "First"), Server.topics.add(team.id, topic("Late", 10, 10)))
    statuses = race([team.ann.new_call(move), team.bo.new_call(adding), team.cy.new_call(adding)])
    expect statuses == [200, 200, 200]
    expect team.times() == ["10:00 Second 5", "10:05 First 5", "10:10 Late 10", "10:20 Late 10"]
  })
}

test "of a late pin and an early finish that are sent at once, just one is saved" with scenarios {
  play(() => {
    team = gather()
    team.add(team.bo, "Audit", 5, 60)
    (pin, shorten) = (pinning(team, "Audit", "10:45"), finishing(team, "10:30"))
    statuses = race([team.ann.new_call(pin), team.ann.new_call(shorten)])
    expect statuses.count(status => status == 200) == 1
    expect team.times() == [if statuses[0] == 200 { "10:45 Audit 15" } else { "10:00 Audit 30" }]
  })
}

test "a topic that's added as its meeting is deleted either saves the meeting or is refused"
    with scenarios {
  play(() => {
    team = gather()
    adding = Server.topics.add(team.id, topic("Budget", 5, 5))
    statuses = race([team.bo.new_call(adding), team.ann.new_call(deleting_empty(team.id))])
    expect statuses.count(status => status == 200) == 1
    expect team.bo.send(Server.agendas.coming(1)).items.is_empty() == (statuses[1] == 200)
  })
}

test "an agenda comes back after a crash, with its order and its pins" with scenarios {
  play(() => {
    team = gather()
    audit = team.add(team.bo, "Audit", 5, 10)
    team.add(team.cy, "Roadmap", 5, 60)
    team.ann.send(Server.arranging.move(team.id, audit, none))
    team.pin("Audit", "10:20")
    kill()
    start([])
    team.add(team.cy, "Party", 5, 5)
    expect team.times() == ["10:00 Roadmap 20", "10:20 Audit 10", "10:30 Party 5"]
  })
}

test "a new topic comes last, even after a crash that sets the clock back" with scenarios {
  play(() => {
    team = gather()
    wait(2h)
    team.add(team.bo, "First", 5, 5)
    kill()
    move_clock(-1h)
    start([])
    team.add(team.cy, "Second", 5, 5)
    expect team.times() == ["10:00 First 5", "10:05 Second 5"]
  })
}

test "a topic is saved once, even if the server crashes or its disk fails" with scenarios {
  play(() => {
    team = gather()
    same_call = team.bo.with_header("idempotency-key", "first-topic")
    adding = Server.topics.add(team.id, topic("Budget", 5, 5))
    _ = simulate(() => same_call.post_call(adding))
    _ = same_call.send(adding)
    expect team.times() == ["10:00 Budget 5"]
  })
}

// ## What happens while someone decides

type News = reworded | lengthened | pinned

test "a topic that changes during the question is only removed or deleted at the second asking"
    with scenarios, test_tabs {
  set_time_limit(5m)
  news = each(News.reworded, News.lengthened, News.pinned)
  clicks = each(
    ["Options for Budget", "Remove", "Remove topic"],
    ["More", "Delete meeting", "Delete for everyone"],
  )
  play(() => {
    (team, details) = (gather(), topic("Budget", 5, 5))
    budget = team.add(team.bo, "Budget", 5, 5)
    tab = team.open(team.ann)
    for label in clicks[..2] { tab.click(label) }

    var changed = copy details
    match news {
      :reworded => changed.note = "This is urgent now."
      :lengthened => changed.need.ideal = 9
      :pinned => team.pin("Budget", "10:30")
    }

    _ = team.bo.send(Server.topics.update(team.id, budget, Edit.of(details, changed)))
    tab.click(clicks[2])
    expect team.bo.send(Server.agendas.coming(1)).items.sum(it => it.topics.size) == 1
    for label in clicks { tab.click(label) }
    expect team.bo.send(Server.agendas.coming(1)).items.sum(it => it.topics.size) == 0
  })
}

// ## README.md's example

test "a newcomer who follows README.md's example gets the times that it shows"
    with scenarios, test_tabs {
  set_time_limit(2m)
  play(() => {
    tab = open_tab("/")
    join_by_form(tab, "ann")
    tab.click("New meeting")
    tab.type("Title", "Planning")
    tab.type("Date", "2027-03-02")
    tab.type("Start", "10:00")
    tab.type("Finish", "11:00")
    tab.click("Create meeting")
    needs = [("Roadmap", 15, 25), ("Budget", 10, 20), ("Hiring", 10, 15), ("Audit", 15, 20)]
    for (title, minimum, ideal) in needs {
      fill_topic(tab, title, minimum, ideal)
      tab.click("Add topic")
    }

    for label in ["Options for Audit", "Pin to a time"] { tab.click(label) }
    tab.type("Starts at", "10:30")
    tab.type("Visitor (optional)", "Dana")
    tab.click("Save pin")
    expect rows(tab) == [
      "10:00 AM Roadmap ann (you) 18 min asked for 15–25",
      "10:18 AM Budget ann (you) 12 min asked for 10–20",
      "Dropped Hiring ann (you) 5 min short asked for 10–15",
      "10:30 AM Pinned for Dana",
      "10:30 AM Audit ann (you) 20 min asked for 15–20",
      "10:50 AM 10 min free",
      "11:00 AM Finish",
    ]

    tab.press_in("Move Hiring", "space")
    for key in ["down", "space"] { tab.press(key) }
    expect rows(tab)[4] == "10:48 AM Hiring ann (you) 12 min asked for 10–15"
  })
}
