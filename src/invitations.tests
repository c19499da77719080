import sim
import test_tabs { BrowserTab, css, open_tab }
import server/scenarios { anonymous, becomes_true, wait }
import ./account { join_by_form, joined, signed_in }
import ./agendas
import ./attendees
import ./main { play }
import ./meetings
import ./scenes { Team, gather, tomorrow }

const dead_link = "That link no longer works. Ask the chair for a new one."

fn link_to(team: Team, separator: Str = "#") -> Text { "/join/{team.id}{separator}{team.code()}" }

test "a newcomer follows the chair's link, creates an account and joins" with scenarios, test_tabs {
  play(() => {
    team = gather()
    chair = team.open(team.ann)
    chair.click("Invite")
    chair.click("Copy link")
    path = "/join/{team.id}#{team.code()}"
    expect chair.copied() is some(link) and link.starts_with("http") and link.ends_with(path)
    chair.click("Done")

    newcomer = open_tab(path, browser: "di")
    join_by_form(newcomer, "di")
    expect newcomer.is_visible("ann invites you to")
    expect newcomer.is_visible("Tuesday, March 2, 2027, 10:00 AM – 11:00 AM (UTC)")
    newcomer.click("Join the meeting")
    expect newcomer.texts(css(".attendees .name")) == ["ann", "bo", "cy", "di (you)"]
    expect not newcomer.is_visible("Invite")
    expect becomes_true(15s, () => chair.count(css(".attendees li")) == 4)

    newcomer.visit(path)
    newcomer.click("Open the agenda")
    expect newcomer.address() == "/meetings/{team.id}"
  })
}

test "the address that a link asks the server for doesn't have its code" with scenarios, test_tabs {
  play(() => {
    team = gather()
    chair = team.open(team.ann)
    chair.click("Invite")
    link = chair.value("Invitation link")
    expect link.contains(team.code()) and not link.cut('#').0.contains(team.code())
  })
}

test "a link of either form works until it's replaced, and then says so" with scenarios, test_tabs {
  separator = each("#", "/")
  play(() => {
    (team, di) = (gather(), joined("di"))
    path = link_to(team, separator)
    tab = di.open_tab(path)
    tab.click("Join the meeting")
    expect tab.address() == "/meetings/{team.id}"

    team.ann.send(Server.invitations.renew(team.id))
    tab.visit(path)
    expect tab.texts(css("h1")) == [dead_link]
  })
}

test "without the link, nobody sees a meeting or gets in, not even an admin" with scenarios {
  play(() => {
    team = gather()
    expect anonymous().send(Server.invitations.show(team.id, team.code())) fails e
      and e.kind is :signed_out
    for outsider in [joined("mal"), signed_in("admin")] {
      own = outsider.send(Server.meetings.create("UTC", tomorrow("Decoy")))
      own_code = outsider.send(Server.agendas.get(own)).invitation_code else panic("they chair it")
      for code in [own_code, "", copy team.id] {
        expect outsider.send(Server.invitations.show(team.id, code)) fails e
          and e.kind is :not_found
        expect outsider.send(Server.invitations.accept(team.id, code)) fails e
          and e.kind is :not_found
      }

      expect outsider.send(Server.agendas.get(team.id)) fails e and e.kind is :not_found
    }
  })
}

test "only the chair sees the link, and can replace it" with scenarios {
  play(() => {
    (team, di) = (gather(), joined("di"))
    old_code = team.code()
    expect team.bo.send(Server.agendas.get(team.id)).invitation_code is none
    expect team.bo.send(Server.invitations.renew(team.id)) fails e and e.kind is :forbidden

    team.ann.send(Server.invitations.renew(team.id))
    expect di.send(Server.invitations.accept(team.id, old_code)) fails e and e.message == dead_link
    di.send(Server.invitations.accept(team.id, team.code()))
    expect team.agenda().attendees.size == 4
  })
}

test "an earlier chair's link names the present one, and lets a newcomer read a meeting that's over"
    with scenarios, test_tabs {
  play(() => {
    team = gather()
    team.add(team.cy, "Budget", 5, 5)
    link = link_to(team)
    team.ann.send(Server.attendees.hand_over(team.id, team.agenda().attendees[1].id))
    team.wait_until(1h)
    tab = joined("di").open_tab(link)
    expect tab.is_visible("bo invites you to")
    tab.click("Join the meeting")
    expect tab.texts(css(".topic h3")) == ["Budget"] and not tab.is_visible("Add topic")
    expect tab.is_visible("This meeting is over, so its agenda stays as it was.")
  })
}

// ## Saying that a link no longer works

// Presses something in an invitation, and watches the page while the next screen's data is late.
fn leave_slowly(tab: BrowserTab, label: Str, late_query: Str) {
  tab.set_network(:late_reply(5s), only: late_query)
  tab.click(label)
  for tick in 0..9 {
    expect not tab.screen().contains(dead_link) and tab.is_visible("ann invites you to")

    // The page may ask again meanwhile, and that reply mustn't come any sooner.
    tab.set_network(:late_reply(5s - 500ms * tick), only: late_query, optional: true)
    wait(500ms)
  }

  wait(1s)
  expect not tab.is_visible("ann invites you to") and not tab.received_text().contains(dead_link)
}

test "a newcomer who joins sees the invitation until a slow agenda has come"
    with scenarios, test_tabs {
  separator = each("#", "/")
  play(() => {
    tab = joined("di").open_tab(link_to(gather(), separator))
    leave_slowly(tab, "Join the meeting", late_query: "agendas/get")
    expect tab.texts(css(".attendees .name")) == ["ann", "bo", "cy", "di (you)"]
  })
}

test "someone who is already in the meeting sees the invitation until a slow agenda has come"
    with scenarios, test_tabs {
  play(() => {
    team = gather()
    tab = team.bo.open_tab(link_to(team))
    leave_slowly(tab, "Open the agenda", late_query: "agendas/get")
    expect tab.texts(css(".attendees .name")) == ["ann", "bo (you)", "cy"]
  })
}

test "someone who goes to their own meetings sees the invitation until those come, and stays out"
    with scenarios, test_tabs {
  play(() => {
    team = gather()
    tab = joined("di").open_tab(link_to(team))
    leave_slowly(tab, "Meetings", late_query: "agendas/coming")
    expect tab.address() == "/" and team.agenda().attendees.size == 3
  })
}

test "a link with no code or a replaced one says so, until the current one is opened in that tab"
    with scenarios, test_tabs {
  play(() => {
    team = gather()
    tab = joined("di").open_tab("/join/{team.id}")
    for _ in 0..2 {
      expect becomes_true(15s, () => tab.texts(css("h1")) == [dead_link])
      tab.set_network(:late_reply(5s), only: "invitations/show")
      tab.visit(link_to(team))
      expect not tab.screen().contains(dead_link)
      wait(6s)
      expect tab.is_visible("Join the meeting") and not tab.screen().contains(dead_link)
      team.ann.send(Server.invitations.renew(team.id))
    }
  })
}

test "a press that arrives after its link was replaced says so, and lets nobody in"
    with scenarios, test_tabs {
  play(() => {
    team = gather()
    tab = joined("di").open_tab(link_to(team))
    tab.set_network(:late_request(5s))
    tab.click("Join the meeting")
    team.ann.send(Server.invitations.renew(team.id))
    wait(10s)
    expect tab.texts(css("h1")) == [dead_link] and team.agenda().attendees.size == 3

    tab.visit(link_to(team))
    expect tab.is_visible("Join the meeting") and not tab.screen().contains(dead_link)
  })
}

test "an old link's late refusal isn't shown with the new link, but is on any other screen"
    with scenarios, test_tabs {
  opens_new_link = each(true, false)
  play(() => {
    team = gather()
    tab = joined("di").open_tab(link_to(team))
    tab.set_network(:late_request(5s))
    tab.click("Join the meeting")
    team.ann.send(Server.invitations.renew(team.id))
    if opens_new_link { tab.visit(link_to(team)) } else { tab.click("Meetings") }
    wait(10s)
    expect tab.is_visible("Join the meeting") == opens_new_link
    expect tab.screen().contains(dead_link) != opens_new_link and team.agenda().attendees.size == 3
  })
}

test "a link still works if a mail program has escaped its code" with scenarios, test_tabs {
  play(() => {
    team = gather()
    escaped = team.code().bytes.map(byte => "%{Int(byte).hex(2)}").join("")
    expect joined("di").open_tab("/join/{team.id}#{escaped}").is_visible("Join the meeting")
  })
}

// A visit takes these in order, and may stop after any of them.
type Move = open_link | press | back | forward
type LastMoves = List<Move> where it.size == 2

test "wherever someone goes with good links, and whatever is slow, none is said not to work" (
  last_moves: LastMoves,
) with scenarios, test_tabs {
  set_time_limit(5m)
  play(() => {
    team = gather()
    other = Team { ..team, id: team.ann.send(Server.meetings.create("UTC", tomorrow("Other"))) }
    tab = signed_in("admin").open_tab("/")
    for move in last_moves.flat_map(last => Move.all[..Int(last) + 1]) {
      late_query = sim.one_of(["agendas/", "people/", "account/", "invitations/"])
      tab.set_network(:late_reply(5s), only: late_query, optional: true)
      match move {
        :open_link => tab.visit(link_to(sim.one_of([team, other]), sim.one_of(["#", "/"])))
        :press => {
          expect becomes_true(30s, () => tab.is_visible("ann invites you to"))
          tab.click(sim.one_of(tab.texts(css("header a, main .primary"))))
        }
        :back => tab.back()
        :forward => tab.forward()
      }

      wait(sim.one_of([0s, 1s, 6s]))
      expect not tab.screen().contains(dead_link) and not tab.received_text().contains(dead_link)
    }

    wait(30s)
    if [team, other].first_where(it => tab.address().starts_with("/join/{it.id}")) is some(last) {
      expect tab.texts(css("h1")) == [last.agenda().details.title]
    }
  })
}
