// A scene starts on Monday 2027-03-01, just after 09:00 UTC.
import time
import server/scenarios { anonymous }
import ../share/clock { ClockTime }
import ./account { joined }
import ./main { play }

pub fn clock(text: Str) -> ClockTime { time.TimeOfDay.parse(text) else panic("that isn't a time") }

pub fn on_day(day: Str, title: Str, start: Str = "10:00", finish: Str = "11:00") -> MeetingDetails {
  date = time.Date.parse(day) else panic("that isn't a date")
  MeetingDetails { title, location: "Room 2", date, start: clock(start), finish: clock(finish) }
}

pub fn tomorrow(title: Str, start: Str = "10:00", finish: Str = "11:00") -> MeetingDetails {
  on_day("2027-03-02", title, start, finish)
}

test "someone's meetings are listed by when they start, and nobody else's are" with scenarios {
  play(() => {
    (ann, bo) = (joined("ann"), joined("bo"))
    _ = ann.send(Server.meetings.create("America/New_York", tomorrow("Later", start: "09:00")))
    _ = ann.send(Server.meetings.create("Europe/Berlin", tomorrow("Sooner")))
    expect ann.send(Server.meetings.list()).map(it => it.details.title) == ["Sooner", "Later"]
    expect bo.send(Server.meetings.list()).is_empty()
    expect anonymous().send(Server.meetings.list()) fails e and e.kind is :signed_out
  })
}

test "a meeting can be set up once it has started, but not once it's over in its own zone"
    with scenarios {
  play(() => {
    (ann, today) = (joined("ann"), on_day("2027-03-01", "Stand-up", "08:30", "09:30"))
    _ = ann.send(Server.meetings.create("Europe/London", today))
    expect ann.send(Server.meetings.create("Europe/Berlin", today)) fails e
      and e.message == "That meeting would already be over."
  })
}

test "hours in which the clocks change are refused, and so is an unknown zone" with scenarios {
  play(() => {
    ann = joined("ann")
    for night in [
      on_day("2027-03-28", "Across the gap", "01:30", "03:30"),
      on_day("2027-03-28", "In the gap", "02:10", "02:40"),
      on_day("2027-10-31", "Twice", "02:10", "02:40"),
    ] {
      expect ann.send(Server.meetings.create("Europe/Berlin", night)) fails e
        and e.message.starts_with("The clocks change")
    }

    expect ann.send(Server.meetings.create("Mars/Olympus", tomorrow("Review"))) fails e
      and e.message.contains("time zone")
  })
}
