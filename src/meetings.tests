import test_tabs { css, open_blank_tab, open_tab }
import server/scenarios { anonymous, becomes_true }
import ./account { join_by_form, joined, sign_in_by_form }
import ./main { play }
import ./scenes { deleting_empty, gather, on_day, removing, tomorrow }

test "someone's meetings are listed by when they start, and nobody else's are" with scenarios {
  play(() => {
    (ann, bo) = (joined("ann"), joined("bo"))
    _ = ann.send(Server.meetings.create("America/New_York", tomorrow("Later", start: "09:00")))
    _ = ann.send(Server.meetings.create("Europe/Berlin", tomorrow("Sooner")))
    expect ann.send(Server.agendas.coming(1)).items.map(it => it.details.title)
      == ["Sooner", "Later"]
    expect bo.send(Server.agendas.coming(1)).items.is_empty()
    expect anonymous().send(Server.agendas.coming(1)) fails e and e.kind is :signed_out
  })
}

test "a meeting can be set up once it has started, but not once it's over in its own zone"
    with scenarios {
  play(() => {
    (ann, today) = (joined("ann"), on_day("2027-03-01", "Stand-up", "08:30", "09:30"))
    _ = ann.send(Server.meetings.create("Europe/London", today))
    expect ann.send(Server.meetings.create("Europe/Berlin", today)) fails e
      and e.message == "That meeting would already be over."
  })
}

test "hours in which the clocks change are refused, and so is an unknown zone" with scenarios {
  play(() => {
    ann = joined("ann")
    for night in [
      on_day("2027-03-28", "Across the gap", "01:30", "03:30"),
      on_day("2027-03-28", "In the gap", "02:10", "02:40"),
      on_day("2027-10-31", "Twice", "02:10", "02:40"),
    ] {
      expect ann.send(Server.meetings.create("Europe/Berlin", night)) fails e
        and e.message.starts_with("The clocks change")
    }

    expect ann.send(Server.meetings.create("Mars/Olympus", tomorrow("Review"))) fails e
      and e.message.contains("time zone")
  })
}

test "only the chair changes the hours or deletes the meeting" with scenarios {
  play(() => {
    team = gather()
    longer = Edit.of(tomorrow("Review"), tomorrow("Review", finish: "12:00"))
    expect team.bo.send(Server.meetings.update(team.id, longer)) fails e and e.kind is :forbidden
    expect team.bo.send(deleting_empty(team.id)) fails e and e.kind is :forbidden
  })
}

test "new hours can't leave a pin outside them, unless its topic has been removed" with scenarios {
  play(() => {
    team = gather()
    team.add(team.bo, "Audit", 5, 5)
    team.pin("Audit", "10:30")
    hours = each(tomorrow("Review", finish: "10:30"), tomorrow("Review", start: "10:31"))
    change = Server.meetings.update(team.id, Edit.of(tomorrow("Review"), hours))
    expect team.ann.send(change) fails e
      and e.message == "“Audit” is pinned outside those hours. Unpin it first."

    team.bo.send(removing(team, "Audit"))
    expect team.ann.send(change) == hours
  })
}

test "a meeting isn't deleted with a topic that the chair hasn't seen" with scenarios {
  play(() => {
    team = gather()
    team.add(team.bo, "Budget", 5, 5)
    expect team.ann.send(deleting_empty(team.id)) fails e and e.code == "changed_elsewhere"
  })
}

// ## Through the page

test "someone joins and sets up a meeting, after putting its hours right"
    with scenarios, test_tabs {
  play(() => {
    tab = open_tab("/")
    join_by_form(tab, "ann")
    tab.click("New meeting")
    tab.type("Title", "Planning")
    tab.type("Date", "2027-03-02")
    tab.type("Start", "14:00")
    tab.type("Finish", "14:00")
    tab.click("Create meeting")
    expect tab.is_visible("A meeting has to finish after it starts.")

    tab.type("Finish", "15:15")
    tab.click("Create meeting")
    expect tab.texts(css("h1")) == ["Planning"]
    expect tab.texts(css("hgroup .facts > span"))
      == ["Tuesday, March 2, 2027", "2:00 PM – 3:15 PM", "Chaired by ann"]
    expect not tab.is_visible(css("#zone"))
  })
}

test "someone in another time zone is told when it starts for them" with scenarios, test_tabs {
  play(() => {
    id = joined("ann").send(Server.meetings.create("Europe/Berlin", tomorrow("Review")))
    tab = open_blank_tab()
    tab.set_time_zone("America/New_York")
    tab.visit("/meetings/{id}")
    sign_in_by_form(tab, "ann", "a-password")
    expect tab.is_visible("10:00 AM – 11:00 AM")
    expect tab.has_text(css("#zone"), "it starts on Mar 2, 2027, 4:00 AM.")
    tab.click("Meetings")
    expect tab.texts(css(".meeting .facts > span"))
      == ["10:00 AM – 11:00 AM", "Europe/Berlin time", "You chair"]
  })
}

test "a later finish brings a dropped topic back" with scenarios, test_tabs {
  play(() => {
    team = gather()
    team.add(team.bo, "Roadmap", 50, 90)
    team.add(team.cy, "Budget", 15, 30)
    chair = team.open(team.ann)
    expect chair.texts(css(".minutes")) == ["60 min", "5 min short"]
    chair.click("Edit meeting")
    chair.type("Finish", "11:05")
    chair.click("Save")
    expect chair.texts(css(".minutes")) == ["50 min", "15 min"]
  })
}

test "the chair deletes a meeting, and someone who has it open is told" with scenarios, test_tabs {
  play(() => {
    team = gather()
    team.add(team.bo, "Budget", 5, 5)
    (chair, bo) = (team.open(team.ann), team.open(team.bo))
    chair.click("More")
    chair.click("Delete meeting")
    chair.click("Delete for everyone")
    expect chair.address() == "/" and team.bo.send(Server.agendas.coming(1)).items.is_empty()
    expect becomes_true(
      15s,
      () => bo.is_visible("That meeting has been deleted, or you aren't in it."),
    )
  })
}
