// What becomes of unsaved typing when a session ends.
import test_tabs { BrowserTab, open_tab }
import server/scenarios { TestClient, wait }
import ./account { sign_in_by_form }
import ./agendas { fill_topic }
import ./main { play }
import ./meetings { on_day }
import ./scenes { Team, gather }
import ./skipping { rescheduling }

// The meeting is far enough off to outlast a session.
fn gather_for_june() -> Team {
  team = gather()
  _ = team.ann.send(rescheduling(team, on_day("2027-06-01", "Review")))
  team
}

fn sign_in_on_laptop(team: Team, name: Str, password: Str = "a-password") -> BrowserTab {
  tab = open_tab("/meetings/{team.id}", browser: "laptop")
  sign_in_by_form(tab, name, password)
  tab
}

type Lapse = new_password | expiry

// Ends someone's session on the laptop from afar, and returns the password that they then have.
fn lapse(person: TestClient, how: Lapse) -> Text {
  match how {
    :new_password => {
      person.send(Server.account.change_password("a-password", "another-password"))
      "another-password"
    }
    :expiry => {
      wait(24h * 31)
      "a-password"
    }
  }
}

test "a topic that was being typed is back in its form after a session has ended by itself"
    with scenarios, test_tabs {
  how = each(Lapse.new_password, Lapse.expiry)
  play(() => {
    team = gather_for_june()
    tab = sign_in_on_laptop(team, "bo")
    fill_topic(tab, "Budget", 5, 9)
    tab.type("Note (optional)", "Bring figures")
    tab.close()
    later = sign_in_on_laptop(team, "bo", lapse(team.bo, how))
    expect ["Topic", "Minimum minutes", "Ideal minutes", "Note (optional)"].map(
      it => later.value(it)
    ) == ["Budget", "5", "9", "Bring figures"]
  })
}
