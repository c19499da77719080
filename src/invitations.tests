import test_tabs { css, open_tab }
import server/scenarios { anonymous, becomes_true }
import ./account { join_by_form, joined, signed_in }
import ./main { play }
import ./meetings { tomorrow }
import ./scenes { gather }
import ./agendas

test "a newcomer follows the chair's link, creates an account and joins" with scenarios, test_tabs {
  play(() => {
    team = gather()
    chair = team.open(team.ann)
    chair.click("Invite")
    chair.click("Copy link")
    path = "/join/{team.id}#{team.code()}"
    expect chair.copied() is some(link) and link.starts_with("http") and link.ends_with(path)
    chair.click("Done")

    newcomer = open_tab(path, browser: "di")
    join_by_form(newcomer, "di")
    expect newcomer.is_visible("ann invites you to")
    expect newcomer.is_visible("Tuesday, March 2, 2027, 10:00 AM – 11:00 AM (UTC)")
    newcomer.click("Join the meeting")
    expect newcomer.texts(css(".attendees .name")) == ["ann", "bo", "cy", "di (you)"]
    expect not newcomer.is_visible("Invite")
    expect becomes_true(15s, () => chair.count(css(".attendees li")) == 4)

    newcomer.visit(path)
    newcomer.click("Open the agenda")
    expect newcomer.address() == "/meetings/{team.id}"
  })
}

test "the address that a link asks the server for doesn't have its code" with scenarios, test_tabs {
  play(() => {
    team = gather()
    chair = team.open(team.ann)
    chair.click("Invite")
    link = chair.value("Invitation link")
    expect link.contains(team.code()) and not link.cut('#').0.contains(team.code())
  })
}

test "a link of either form works until it's replaced, and then says so" with scenarios, test_tabs {
  separator = each("#", "/")
  play(() => {
    (team, di) = (gather(), joined("di"))
    path = "/join/{team.id}{separator}{team.code()}"
    tab = di.open_tab(path)
    tab.click("Join the meeting")
    expect tab.address() == "/meetings/{team.id}"

    team.ann.send(Server.invitations.renew(team.id))
    tab.visit(path)
    expect tab.texts(css("h1")) == ["That link no longer works. Ask the chair for a new one."]
  })
}

test "without the link, nobody sees a meeting or gets in, not even an admin" with scenarios {
  play(() => {
    team = gather()
    expect anonymous().send(Server.invitations.show(team.id, team.code())) fails e
      and e.kind is :signed_out
    for outsider in [joined("mal"), signed_in("admin")] {
      own = outsider.send(Server.meetings.create("UTC", tomorrow("Decoy")))
      own_code = outsider.send(Server.agendas.get(own)).invitation_code else panic("they chair it")
      for code in [own_code, "", copy team.id] {
        expect outsider.send(Server.invitations.show(team.id, code)) fails e
          and e.kind is :not_found
        expect outsider.send(Server.invitations.accept(team.id, code)) fails e
          and e.kind is :not_found
      }

      expect outsider.send(Server.agendas.get(team.id)) fails e and e.kind is :not_found
    }
  })
}

test "only the chair sees the link, and can replace it" with scenarios {
  play(() => {
    (team, di) = (gather(), joined("di"))
    old_code = team.code()
    expect team.bo.send(Server.agendas.get(team.id)).invitation_code is none
    expect team.bo.send(Server.invitations.renew(team.id)) fails e and e.kind is :forbidden

    team.ann.send(Server.invitations.renew(team.id))
    expect di.send(Server.invitations.accept(team.id, old_code)) fails e
      and e.message == "That link no longer works. Ask the chair for a new one."
    di.send(Server.invitations.accept(team.id, team.code()))
    expect team.agenda().attendees.size == 4
  })
}
