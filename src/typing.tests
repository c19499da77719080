// What becomes of unsaved typing.
import calls { Seen }
import test_tabs { BrowserTab, TabStorageArea, open_tab }
import server/scenarios { TestClient, becomes_true, checkpoint, wait }
import ./account { mailed_code, sign_in_by_form }
import ./attendees
import ./main { play }
import ./meetings
import ./scenes { Team, fill_topic, gather, on_day, removing, rescheduling }

type Form = new_topic | topic_editor | pin | meeting_editor

fn start_typing(tab: BrowserTab, form: Form, text: Str) { tab.type(open_form(tab, form), text) }

// Returns the label of a field that takes any words.
fn open_form(tab: BrowserTab, form: Form) -> Text {
  match form {
    :new_topic => "Note (optional)"
    :topic_editor => {
      tab.click("Options for Budget")
      tab.click("Edit")
      "Note (optional)"
    }
    :pin => {
      tab.click("Options for Budget")
      tab.click("Pin to a time")
      "Visitor (optional)"
    }
    :meeting_editor => {
      tab.click("Edit meeting")
      "Title"
    }
  }
}

// ## When a form goes away

type Upset = meeting_ends | chair_changes | topic_removed | meeting_deleted

test "what's typed in any form can still be read, whatever takes the form away"
    with scenarios, test_tabs {
  set_time_limit(5m)
  (form, upset) = (Form.all[each(0..4)], Upset.all[each(0..4)])
  play(() => {
    team = gather()
    team.add(team.ann, "Budget", 5, 5)
    wait(25h + 58m)
    tab = team.open(team.ann)
    start_typing(tab, form, "Unsaved words")
    match upset {
      :meeting_ends => wait(2m)
      :chair_changes =>
        team.ann.send(Server.attendees.hand_over(team.id, team.agenda().attendees[1].id))
      :topic_removed => team.ann.send(removing(team, "Budget"))
      :meeting_deleted => team.ann.send(
        Server.meetings.delete(team.id, Seen.of(team.agenda().topics.map(it => it.stake())))
      )
    }

    wait(15s)
    expect tab.screen().contains("Unsaved words")
  })
}

test "Cancel throws away what was typed" with scenarios, test_tabs {
  set_time_limit(2m)
  form = each(Form.topic_editor, Form.pin, Form.meeting_editor)
  play(() => {
    team = gather()
    team.add(team.ann, "Budget", 5, 5)
    tab = team.open(team.ann)
    start_typing(tab, form, "Unsaved words")
    tab.click("Cancel")
    wait(15s)
    expect not tab.screen().contains("Unsaved words")
  })
}

// ## When a session ends

// The meeting is far enough off to outlast a session.
fn gather_for_june() -> Team {
  team = gather()
  team.add(team.ann, "Budget", 5, 5)
  _ = team.ann.send(rescheduling(team, on_day("2027-06-01", "Review")))
  team
}

fn sign_in_on_laptop(team: Team, name: Str, password: Str = "a-password") -> BrowserTab {
  tab = open_tab("/meetings/{team.id}", browser: "laptop")
  sign_in_by_form(tab, name, password)
  tab
}

type Lapse = new_password | expiry

// Ends someone's session on the laptop from afar, and returns the password that they then have.
fn lapse(person: TestClient, how: Lapse) -> Text {
  match how {
    :new_password => {
      person.send(Server.account.change_password("a-password", "another-password"))
      "another-password"
    }
    :expiry => {
      wait(24h * 31)
      "a-password"
    }
  }
}

test "a topic that was being typed is back in its form after a session has ended by itself"
    with scenarios, test_tabs {
  how = each(Lapse.new_password, Lapse.expiry)
  play(() => {
    team = gather_for_june()
    tab = sign_in_on_laptop(team, "bo")
    fill_topic(tab, "Budget", 5, 9)
    tab.type("Note (optional)", "Bring figures")
    tab.close()
    later = sign_in_on_laptop(team, "bo", lapse(team.bo, how))
    expect ["Topic", "Minimum minutes", "Ideal minutes", "Note (optional)"].map(
      it => later.value(it)
    ) == ["Budget", "5", "9", "Bring figures"]
  })
}

test "a topic that was being typed is back after a forgotten password is replaced"
    with scenarios, test_tabs {
  play(() => {
    team = gather_for_june()
    tab = sign_in_on_laptop(team, "bo")
    tab.type("Topic", "Hiring")
    tab.close()
    _ = lapse(team.bo, :expiry)
    (later, since) = (open_tab("/", browser: "laptop"), checkpoint())
    later.click("Forgot your password?")
    later.type("Email", "bo@example.com")
    later.click("Send a link")
    later.visit("/reset#{mailed_code("bo", since)}")
    later.type("Password", "another-password")
    for label in ["Set password", "Sign in with it"] { later.click(label) }
    expect sign_in_on_laptop(team, "bo", "another-password").value("Topic") == "Hiring"
  })
}

// ## Any form, and any end to a session

const words = "Unsaved words"

// Whether the page shows the words, or its account has them on the device.
fn has_words(tab: BrowserTab) -> Bool {
  tab.screen().contains(words)
    or [TabStorageArea.unsent, :local, :session, :device, :tab].any(area => {
      tab.stored_keys(area).any(key => tab.stored(area, key)?.contains(words) == true)
    })
}

fn each_kept_form() -> Form { each(Form.new_topic, Form.topic_editor, Form.pin) }

test "after a lapse, any typing is back for whoever typed it, and nobody else is shown it"
    with scenarios, test_tabs {
  set_time_limit(5m)
  (form, how, is_lent) =
    (each_kept_form(), each(Lapse.new_password, Lapse.expiry), each(false, true))
  play(() => {
    team = gather_for_june()
    tab = sign_in_on_laptop(team, "ann")
    start_typing(tab, form, words)
    tab.close()
    password = lapse(team.ann, how)
    if is_lent {
      borrowed = open_tab("/meetings/{team.id}", browser: "laptop")
      expect not has_words(borrowed)
      sign_in_by_form(borrowed, "bo", "a-password")
      expect borrowed.value("Note (optional)") == "" and not has_words(borrowed)
      borrowed.click("Sign out")
      borrowed.close()
    }

    later = sign_in_on_laptop(team, "ann", password)
    expect later.screen().contains(words)
    expect later.value(open_form(later, form)) == words
  })
}

test "someone who signs in over a page whose session has ended isn't shown its typing"
    with scenarios, test_tabs {
  set_time_limit(2m)
  form = each_kept_form()
  play(() => {
    team = gather_for_june()
    tab = sign_in_on_laptop(team, "ann")
    start_typing(tab, form, words)
    _ = lapse(team.ann, :new_password)
    expect becomes_true(15s, () => tab.is_visible("Your session has ended."))
    expect not tab.screen().contains(words)
    sign_in_by_form(tab, "bo", "a-password")
    expect tab.is_visible("bo (you)") and not has_words(tab)
  })
}

test "signing out erases any typing, even that of another tab" with scenarios, test_tabs {
  set_time_limit(5m)
  (form, is_closed) = (Form.all[each(0..4)], each(false, true))
  play(() => {
    team = gather_for_june()
    tab = sign_in_on_laptop(team, "ann")
    start_typing(tab, form, words)
    expect has_words(tab)
    if is_closed { tab.close() }
    other = open_tab("/account", browser: "laptop")
    other.click("Sign out")
    expect not has_words(other) and not has_words(sign_in_on_laptop(team, "ann"))
  })
}

test "signing out erases a topic that's in its form, or whose save is still failing"
    with scenarios, test_tabs {
  set_time_limit(2m)
  is_sent = each(false, true)
  play(() => {
    team = gather_for_june()
    tab = sign_in_on_laptop(team, "ann")
    fill_topic(tab, words, 5, 9)
    if is_sent {
      tab.set_network(:offline)
      tab.click("Add topic")
    }

    tab.click("Sign out")
    wait(1m)
    tab.set_network(:ok)
    tab.close()
    expect not has_words(sign_in_on_laptop(team, "ann"))
  })
}
