// A scene starts on Monday 2027-03-01, just after 09:00 UTC.
import test_tabs { css, open_blank_tab, open_tab }
import time
import server/scenarios { anonymous }
import ../share/clock { ClockTime }
import ./account { join_by_form, joined, sign_in_by_form }
import ./main { play }

pub fn clock(text: Str) -> ClockTime { time.TimeOfDay.parse(text) else panic("that isn't a time") }

pub fn on_day(day: Str, title: Str, start: Str = "10:00", finish: Str = "11:00") -> MeetingDetails {
  date = time.Date.parse(day) else panic("that isn't a date")
  MeetingDetails { title, location: "Room 2", date, start: clock(start), finish: clock(finish) }
}

pub fn tomorrow(title: Str, start: Str = "10:00", finish: Str = "11:00") -> MeetingDetails {
  on_day("2027-03-02", title, start, finish)
}

test "someone's meetings are listed by when they start, and nobody else's are" with scenarios {
  play(() => {
    (ann, bo) = (joined("ann"), joined("bo"))
    _ = ann.send(Server.meetings.create("America/New_York", tomorrow("Later", start: "09:00")))
    _ = ann.send(Server.meetings.create("Europe/Berlin", tomorrow("Sooner")))
    expect ann.send(Server.meetings.list()).map(it => it.details.title) == ["Sooner", "Later"]
    expect bo.send(Server.meetings.list()).is_empty()
    expect anonymous().send(Server.meetings.list()) fails e and e.kind is :signed_out
  })
}

test "a meeting can be set up once it has started, but not once it's over in its own zone"
    with scenarios {
  play(() => {
    (ann, today) = (joined("ann"), on_day("2027-03-01", "Stand-up", "08:30", "09:30"))
    _ = ann.send(Server.meetings.create("Europe/London", today))
    expect ann.send(Server.meetings.create("Europe/Berlin", today)) fails e
      and e.message == "That meeting would already be over."
  })
}

test "hours in which the clocks change are refused, and so is an unknown zone" with scenarios {
  play(() => {
    ann = joined("ann")
    for night in [
      on_day("2027-03-28", "Across the gap", "01:30", "03:30"),
      on_day("2027-03-28", "In the gap", "02:10", "02:40"),
      on_day("2027-10-31", "Twice", "02:10", "02:40"),
    ] {
      expect ann.send(Server.meetings.create("Europe/Berlin", night)) fails e
        and e.message.starts_with("The clocks change")
    }

    expect ann.send(Server.meetings.create("Mars/Olympus", tomorrow("Review"))) fails e
      and e.message.contains("time zone")
  })
}

// ## Through the page

test "someone joins and sets up a meeting, after putting its hours right"
    with scenarios, test_tabs {
  play(() => {
    tab = open_tab("/")
    join_by_form(tab, "ann")
    tab.click("New meeting")
    tab.type("Title", "Planning")
    tab.type("Date", "2027-03-02")
    tab.type("Start", "14:00")
    tab.type("Finish", "14:00")
    tab.click("Create meeting")
    expect tab.is_visible("A meeting has to finish after it starts.")

    tab.type("Finish", "15:15")
    tab.click("Create meeting")
    expect tab.texts(css("h1")) == ["Planning"]
    expect tab.texts(css("hgroup .facts > span"))
      == ["Tuesday, March 2, 2027", "2:00 PM – 3:15 PM", "Chaired by ann"]
    expect not tab.is_visible(css("#zone"))
  })
}

test "someone in another time zone is told when it starts for them" with scenarios, test_tabs {
  play(() => {
    id = joined("ann").send(Server.meetings.create("Europe/Berlin", tomorrow("Review")))
    tab = open_blank_tab()
    tab.set_time_zone("America/New_York")
    tab.visit("/meetings/{id}")
    sign_in_by_form(tab, "ann", "a-password")
    expect tab.is_visible("10:00 AM – 11:00 AM")
    expect tab.has_text(css("#zone"), "it starts on Mar 2, 2027, 4:00 AM.")
  })
}
