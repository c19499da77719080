import test_tabs { css, role }
import server/scenarios { becomes_true }
import ./account { signed_in }
import ./agendas
import ./arranging
import ./invitations
import ./main { play }
import ./meetings
import ./people { invited }
import ./scenes { Team, gather, race, tomorrow }

fn id_of(team: Team, name: Str) -> Text {
  team.agenda().attendees.first_where(person => person.name == name)?.id
    else panic("they aren't in it")
}

test "a colleague can't add or remove people, or take the chair" with scenarios {
  play(() => {
    team = gather()
    (bo, cy) = (id_of(team, "bo"), id_of(team, "cy"))
    for call in [
      Server.attendees.add(team.id, [cy]),
      Server.attendees.remove(team.id, cy),
      Server.attendees.hand_over(team.id, bo),
    ] {
      expect team.bo.send(call) fails e and e.message == "Only the chair can do that."
    }
  })
}

test "the chair can't find, add or hand over to a stranger" with scenarios {
  play(() => {
    (team, (_, stranger)) = (gather(), invited("di"))
    expect team.ann.send(Server.attendees.colleagues()).map(it => it.name) == ["bo", "cy"]
    expect team.ann.send(Server.attendees.add(team.id, [stranger])) fails e and e.kind is :invalid
    expect team.ann.send(Server.attendees.hand_over(team.id, stranger)) fails e
      and e.kind is :not_found
  })
}

test "the chair can't hand over to someone whose account is disabled" with scenarios {
  play(() => {
    (team, admin) = (gather(), signed_in("admin"))
    bo = id_of(team, "bo")
    admin.send(Server.people.set_disabled(bo, true))
    expect team.ann.send(Server.attendees.hand_over(team.id, bo)) fails e
      and e.message == "Their account is disabled, so they can't chair. Choose someone else."

    admin.send(Server.people.set_disabled(bo, false))
    team.ann.send(Server.attendees.hand_over(team.id, bo))
    expect team.agenda().chair == "bo"
  })
}

test "a chair whose account is disabled can't hand over" with scenarios {
  play(() => {
    team = gather()
    handing_over = Server.attendees.hand_over(team.id, id_of(team, "bo"))
    signed_in("admin").send(Server.people.set_disabled(id_of(team, "ann"), true))
    expect team.ann.send(handing_over) fails e and e.kind is :signed_out
  })
}

test "someone who leaves can come back by the link, but only while it's the current one"
    with scenarios {
  play(() => {
    team = gather()
    coming_back = Server.invitations.accept(team.id, team.code())
    team.bo.send(Server.attendees.leave(team.id))
    team.bo.send(coming_back)
    expect team.bo.send(Server.agendas.coming(1)).items.size == 1

    team.bo.send(Server.attendees.leave(team.id))
    team.ann.send(Server.invitations.renew(team.id))
    expect team.bo.send(coming_back) fails e and e.kind is :not_found
  })
}

test "someone who opens the link just as they're removed ends up outside" with scenarios {
  play(() => {
    team = gather()
    removal = Server.attendees.remove(team.id, id_of(team, "bo"))
    joining = Server.invitations.accept(team.id, team.code())
    statuses = race([team.ann.new_call(removal), team.bo.new_call(joining)])
    expect statuses[0] == 200
    expect team.agenda().attendees.map(person => person.name) == ["ann", "cy"]
  })
}

// ## Through the page

test "the chair adds someone from another meeting by name" with scenarios, test_tabs {
  play(() => {
    team = gather()
    next = team.bo.send(Server.meetings.create("UTC", tomorrow("Retro")))
    tab = team.bo.open_tab("/meetings/{next}")
    tab.click("Invite")
    tab.type("People from your other meetings", "c")
    tab.click(role(:option, "cy"))
    tab.click("Add to meeting")
    expect tab.texts(css(".attendees .name")) == ["bo (you)", "cy"]
  })
}

test "someone who is removed can't come back by the old link, and their topics stay"
    with scenarios, test_tabs {
  play(() => {
    team = gather()
    team.add(team.bo, "Budget", 5, 5)
    (old_code, chair, bo) = (team.code(), team.open(team.ann), team.open(team.bo))
    chair.click("Options for bo")
    chair.click("Remove from meeting")
    chair.click("Remove")
    expect becomes_true(15s, () => not bo.has_text(css("body"), "Budget"))
    expect team.bo.send(Server.invitations.accept(team.id, old_code)) fails e
      and e.kind is :not_found
    expect team.times() == ["10:00 Budget 5"]
  })
}

test "the chair has to hand over before leaving, and the order is then the new chair's"
    with scenarios, test_tabs {
  play(() => {
    team = gather()
    move = Server.arranging.move(team.id, team.add(team.cy, "Budget", 5, 5), none)
    expect team.ann.send(Server.attendees.leave(team.id)) fails e
      and e.message.starts_with("A meeting needs its chair.")

    tab = team.open(team.ann)
    tab.click("Options for bo")
    tab.click("Make chair")
    tab.click("Hand over")
    expect tab.is_visible("Chaired by bo") and not tab.is_visible("Edit meeting")
    expect tab.texts(css(".attendees :is(.name, .badge)")) == ["bo", "Chair", "ann (you)", "cy"]
    expect team.ann.send(move) fails e and e.kind is :forbidden
    team.bo.send(move)

    tab.click("More")
    tab.click("Leave meeting")
    tab.click("Leave")
    expect tab.address() == "/" and team.ann.send(Server.agendas.coming(1)).items.is_empty()
  })
}
