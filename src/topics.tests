import test_tabs { css, role }
import server/scenarios { wait }
import ./account { joined }
import ./main { play }
import ./meetings
import ./scenes { expect_times, fill_topic, five_topics, gather, on_day, removing, rows, topic }

test "topics line up as they're added, and the last drops off when they don't fit" with scenarios {
  play(() => {
    team = gather()
    team.add(team.cy, "Roadmap", 20, 40)
    team.add(team.bo, "Budget", 25, 30)
    team.add(team.ann, "Hiring", 20, 20)
    expect team.times() == ["10:00 Roadmap 30", "10:30 Budget 30", "Hiring is 5 short"]
  })
}

test "only its owner changes a topic's minutes, and not from a screen that's behind"
    with scenarios {
  play(() => {
    team = gather()
    budget = team.add(team.bo, "Budget", 10, 20)
    change =
      Server.topics.update(team.id, budget, Edit.of(topic("Budget", 10, 20), topic("Budget", 5, 8)))
    for other in [copy team.ann, copy team.cy] {
      expect other.send(change) fails e and e.message == "Only a topic's owner can change it."
    }

    _ = team.bo.send(change)
    late = Edit.of(topic("Budget", 10, 20), topic("Costs", 10, 20))
    expect team.bo.send(Server.topics.update(team.id, budget, late)) fails e
      and e.code == "changed_elsewhere"
    expect team.times() == ["10:00 Budget 8"]
  })
}

test "its owner or the chair removes a topic, if it's as they saw it" with scenarios {
  play(() => {
    team = gather()
    for remover in [copy team.ann, copy team.bo] {
      budget = team.add(team.bo, "Budget", 10, 20)
      misread = Stake { topic_id: budget, details: topic("Budget", 15, 20), pin: none }
      stale = Server.topics.remove(team.id, Seen.of(misread))
      expect remover.send(stale) fails e and e.code == "changed_elsewhere"

      removal = removing(team, "Budget")
      expect team.cy.send(removal) fails e and e.kind is :forbidden
      remover.send(removal)
      expect team.times().is_empty()
      expect remover.send(removal) fails e and e.message == "That topic has been removed."
    }
  })
}

test "a stranger can't add, change or remove a topic" with scenarios {
  play(() => {
    (team, mal, details) = (gather(), joined("mal"), topic("Budget", 10, 20))
    budget = team.add(team.bo, "Budget", 10, 20)
    expect mal.send(Server.topics.add(team.id, details)) fails e and e.kind is :not_found
    expect mal.send(Server.topics.update(team.id, budget, Edit.of(details, details))) fails e
      and e.kind is :not_found
    expect mal.send(removing(team, "Budget")) fails e and e.kind is :not_found
  })
}

test "the server refuses minutes that the form wouldn't send" with scenarios {
  play(() => {
    team = gather()
    call = Server.topics.add(team.id, topic("Budget", 10, 20))
    for minimum in [-5, 0, 21] {
      forged = call.body.replace(`"minimum":10`, "\"minimum\":{minimum}")
      expect team.bo.send(calls.ExportCall { ..call, body: forged }) fails e and e.kind is :invalid
    }

    expect team.times().is_empty()
  })
}

test "topics can change while a meeting is on, but not once it's over" with scenarios {
  play(() => {
    (team, details) = (gather(), topic("Budget", 10, 20))
    wait(25h + 50m)
    budget = team.add(team.bo, "Budget", 10, 20)
    wait(10m)
    over = "This meeting is over, so its agenda can't be changed."
    expect team.bo.send(Server.topics.add(team.id, details)) fails e and e.message == over
    expect team.bo.send(Server.topics.update(team.id, budget, Edit.of(details, details))) fails e
      and e.message == over
    expect team.ann.send(removing(team, "Budget")) fails e and e.message == over
  })
}

test "removing a finished topic in mid-meeting can't skip the one that's on" with scenarios {
  play(() => {
    team = gather()
    team.add(team.bo, "A", 20, 20)
    team.add(team.cy, "B", 10, 10)
    team.add(team.cy, "C", 20, 20)
    team.wait_until(21m)
    for remover in [copy team.bo, copy team.ann] {
      reply = remover.post_call(removing(team, "A"))
      expect team.times() == ["10:00 A 20", "10:20 B 10", "10:30 C 20"]
      expect reply.status() == 400
    }
  })
}

test "an agenda holds a hundred topics" with scenarios {
  play(() => {
    team = gather()
    for number in 1..=100 { team.add(team.bo, "Item {number}", 1, 1_440) }
    expect team.add(team.cy, "One more", 1, 1) fails e and "{e}".contains("This agenda is full")
    expect team.times()[59..61] == ["10:59 Item 60 1", "Item 61 is 1 short"]
  })
}

// ## Through the page

test "its owner trims a topic so that it fits, and then removes it" with scenarios, test_tabs {
  play(() => {
    team = gather()
    team.add(team.ann, "Roadmap", 45, 60)
    team.add(team.bo, "Budget", 20, 30)
    tab = team.open(team.bo)
    tab.click("Options for Budget")
    tab.click("Edit")
    tab.type("Minimum minutes", "10")
    tab.click("Save")
    expect tab.texts(css(".minutes")) == ["48 min", "12 min"]

    tab.click("Options for Budget")
    tab.click("Remove")
    tab.click("Remove topic")
    expect tab.texts(css(".minutes")) == ["60 min"]
  })
}

test "a topic isn't removed with a pin that its owner hasn't seen" with scenarios, test_tabs {
  play(() => {
    team = gather()
    team.add(team.bo, "Audit", 5, 5)
    tab = team.open(team.bo)
    tab.click("Options for Audit")
    tab.click("Remove")
    team.pin("Audit", "10:30", "Dana")
    tab.click("Remove topic")
    expect team.times() == ["10:30 Audit 5"]
  })
}

test "the chair may remove someone's topic but not edit it, and a colleague neither"
    with scenarios, test_tabs {
  play(() => {
    team = gather()
    team.add(team.bo, "Budget", 20, 30)
    expect not team.open(team.cy).is_visible("Options for Budget")
    chair = team.open(team.ann)
    chair.click("Options for Budget")
    expect chair.is_visible(role(:menuitem, "Remove"))
      and not chair.is_visible(role(:menuitem, "Edit"))
  })
}

test "a topic is added once, whatever the network does" with scenarios, test_tabs {
  play(() => {
    team = gather()
    tab = team.open(team.bo)
    fill_topic(tab, "Budget", 10, 20)
    tab.set_network(each(:lost_request(1), :lost_reply(1), :repeat(5s)))
    tab.click("Add topic")
    wait(45s)
    expect team.times() == ["10:00 Budget 20"] and tab.value("Topic") == ""
  })
}

test "a topic that's being typed as the meeting ends can still be read" with scenarios, test_tabs {
  play(() => {
    team = gather()
    wait(25h + 58m)
    tab = team.open(team.bo)
    fill_topic(tab, "Parking", 5, 10)
    tab.type("Note (optional)", "Who gets the new spaces?")
    wait(3m)
    expect not tab.is_visible("Add topic")
    expect tab.screen().contains("Parking") and tab.screen().contains("Who gets the new spaces?")
  })
}

test "the form says what a new topic would get, before it's added" with scenarios, test_tabs {
  play(() => {
    team = gather()
    team.add(team.ann, "Roadmap", 45, 60)
    tab = team.open(team.bo)
    fill_topic(tab, "Budget", 10, 30)
    expect tab.texts(css(".forecast")) == ["It would get 12 min, from 10:48 AM."]
    fill_topic(tab, "Budget", 19, 30)
    expect tab.has_text(css(".forecast"), "It would be 4 min short and drop off")
    fill_topic(tab, "Budget", 19, 3)
    expect tab.has_text(css(".forecast"), "Give the least time")
  })
}

test "the editor says whose topics a change would push off or bring back"
    with scenarios, test_tabs {
  play(() => {
    team = gather()
    team.add(team.bo, "Budget", 30, 60)
    team.add(team.ann, "Roadmap", 20, 20)
    team.add(team.cy, "Hiring", 15, 15)
    tab = team.open(team.bo)
    tab.click("Options for Budget")
    tab.click("Edit")
    tab.type("Minimum minutes", "41")
    expect tab.texts(css("dialog .forecast"))
      == ["It would get 60 min, from 10:00 AM. “Roadmap” would drop off."]
    tab.type("Minimum minutes", "25")
    expect tab.texts(css("dialog .forecast"))
      == ["It would get 25 min, from 10:00 AM. “Hiring” would fit again."]
  })
}

test "after the meeting, its owner takes a dropped topic to the next one"
    with scenarios, test_tabs {
  play(() => {
    team = gather()
    team.add(team.bo, "Budget", 70, 80)
    next =
      team.bo.send(Server.meetings.create("UTC", on_day("2027-03-09", "Retro", "14:00", "15:15")))
    wait(27h)
    tab = team.open(team.bo)
    tab.click("Options for Budget")
    expect tab.texts(role(:menuitem)) == ["Copy to another meeting"]
    tab.click("Copy to another meeting")
    expect tab.is_visible("It would get 75 min, from 2:00 PM.")
    tab.click("Add to Retro, Mar 9")
    expect tab.address() == "/meetings/{next}" and tab.texts(css(".minutes")) == ["75 min"]
    expect team.times() == ["Budget is 10 short"]
  })
}

test "a pinned topic is copied without its pin, and its own meeting stays as it was"
    with scenarios, test_tabs {
  play(() => {
    team = five_topics()
    _ = team.cy.send(Server.meetings.create("UTC", on_day("2027-03-09", "Retro")))
    tab = team.open(team.cy)
    for label in ["Options for V", "Copy to another meeting", "Add to Retro, Mar 9"] {
      tab.click(label)
    }

    expect rows(tab)
      == ["10:00 AM V cy (you) 20 min asked for 10–20", "10:20 AM 40 min free", "11:00 AM Finish"]
    expect_times(team, "10:00 A 9; 10:09 B 13; 10:22 C 8; 10:30 V 18; 10:48 D 12")
  })
}

test "the form refuses a title, an ideal or a note that's past its limit, and takes one that's at it"
    with scenarios, test_tabs {
  set_time_limit(2m)
  play(() => {
    team = gather()
    tab = team.open(team.bo)
    (title, note) = ("T".repeat(100), "N".repeat(500))
    past_limits: List<(Text, Text, Text)> = [
      ("Topic", "   ", "Enter a title of up to 100 characters."),
      ("Topic", "{title}T", "Enter a title of up to 100 characters."),
      ("Ideal minutes", "1441", "Enter from 1 to 1,440 minutes."),
      ("Note (optional)", "{note}N", "Keep the note to 500 characters."),
    ]
    for (field, typed, why) in past_limits {
      fill_topic(tab, title, 5, 1_440)
      expect not tab.is_visible(why)
      tab.type(field, typed)
      tab.click("Add topic")
      expect tab.is_visible(why) and team.times().is_empty()
    }

    tab.type("Note (optional)", note)
    tab.click("Add topic")
    expect team.times() == ["10:00 {title} 60"]
    expect team.agenda().topics[0].details == TopicDetails { ..topic(title, 5, 1_440), note }
  })
}
