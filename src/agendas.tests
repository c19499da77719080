// These read back what the agenda's screen shows.
import calls { Edit }
import test_tabs { css }
import server/scenarios { becomes_true, wait }
import ../share/details { Pin }
import ../share/sharing { Need }
import ../share/timetable { Drawn, model_stretch }
import ./account { joined }
import ./arranging
import ./attendees
import ./main { play }
import ./meetings
import ./scenes { Team, fill_topic, gather, on_day, pin_at, rows, tomorrow, topic }
import ./topics

test "a colleague adds a topic, and the others see its time without reloading"
    with scenarios, test_tabs {
  play(() => {
    team = gather()
    (bo, cy) = (team.open(team.bo), team.open(team.cy))
    expect bo.is_visible("All 60 minutes are free")
    fill_topic(bo, "Budget", 25, 10)
    bo.click("Add topic")
    expect bo.is_visible("The ideal can't be less than the minimum.")

    fill_topic(bo, "Budget", 10, 25)
    bo.type("Note (optional)", "Bring figures")
    bo.click("Add topic")
    expected: List<Text> = [
      "10:00 AM Budget bo Bring figures 25 min asked for 10–25",
      "10:25 AM 35 min free",
      "11:00 AM Finish",
    ]
    _ = becomes_true(15s, () => rows(cy).size == 3)
    expect rows(cy) == expected
    expect cy.is_visible("1 topic scheduled, 35 min free") and not cy.is_visible(css("#dropped"))
    expect bo.value("Topic") == "" and bo.texts(css(".owner")) == ["bo (you)"]
  })
}

test "each topic shows its share, and a dropped one how far it is from fitting"
    with scenarios, test_tabs {
  play(() => {
    team = gather()
    team.add(team.ann, "Welcome", 5, 5)
    team.add(team.bo, "Roadmap", 20, 50)
    team.add(team.ann, "Budget", 20, 30)
    team.add(team.bo, "Hiring", 18, 20)
    tab = team.open(team.cy)
    expect rows(tab) == [
      "10:00 AM Welcome ann 5 min asked for 5",
      "10:05 AM Roadmap bo 28 min asked for 20–50",
      "10:33 AM Budget ann 27 min asked for 20–30",
      "Dropped Hiring bo 3 min short asked for 18–20",
      "11:00 AM Finish",
    ]
    expect tab.attribute(css("li:nth-child(2) .minimum"), "style") == "width: 40%;"
    expect tab.attribute(css("li:nth-child(2) .granted"), "style") == "width: 56%;"
  })
}

test "a page that's left open stops offering changes when the meeting is over"
    with scenarios, test_tabs {
  play(() => {
    team = gather()
    team.add(team.bo, "Budget", 10, 20)
    wait(25h + 58m)
    tab = team.open(team.ann)
    expect tab.is_visible("Add topic") and tab.is_visible("Move Budget")
    wait(3m)
    expect tab.is_visible("This meeting is over, so its agenda stays as it was.")
    expect not tab.is_visible("Add topic") and not tab.is_visible("Options for Budget")
    expect not tab.is_visible("Move Budget")
  })
}

// Roadmap is from 10:00 to 10:15, Hiring drops off, and Audit is pinned from 10:30 to 10:36.
fn crowded() -> Team {
  team = gather()
  team.add(team.ann, "Roadmap", 10, 15)
  team.add(team.bo, "Hiring", 25, 30)
  team.add(team.cy, "Audit", 5, 6)
  team.pin("Audit", "10:30", "Dana")
  team
}

test "the overview draws the meeting to scale, and names what dropped off"
    with scenarios, test_tabs {
  play(() => {
    team = crowded()
    tab = team.open(team.bo)
    expect tab.texts(css(".scale")) == ["10:00 AM 2 of 3 topics scheduled, 39 min free 11:00 AM"]
    expect tab.texts(css("#dropped")) == ["Dropped off: Hiring (bo)."]
    expect tab.texts(css(".block")) == ["Roadmap", "Audit"]
    expect tab.attribute(css(".block", text: "Roadmap"), "style")
        ?.ends_with("left: 0%; width: 25%;")
      == true
    expect tab.attribute(css(".block", text: "Audit"), "style")?.ends_with("left: 50%; width: 10%;")
      == true
    expect tab.attribute(css(".tack"), "style") == "left: 50%;"
  })
}

test "a visitor's topic that drops off is named, and its stretch is shown as free"
    with scenarios, test_tabs {
  play(() => {
    team = gather()
    team.add(team.cy, "Audit", 25, 30)
    team.pin("Audit", "10:10", "Dana")
    team.add(team.ann, "Budget", 5, 40)
    team.pin("Budget", "10:30")
    tab = team.open(team.bo)
    expect tab.texts(css("#dropped")) == ["Dropped off: Audit (cy, pinned for Dana)."]
    expect rows(tab) == [
      "10:00 AM 10 min free",
      "10:10 AM Pinned for Dana",
      "Dropped Audit cy 5 min short asked for 25–30",
      "10:10 AM 20 min free",
      "10:30 AM Pinned",
      "10:30 AM Budget ann 30 min asked for 5–40",
      "11:00 AM Finish",
    ]
  })
}

test "during the meeting, the page follows the clock" with scenarios, test_tabs {
  play(() => {
    team = crowded()
    wait(1h + 5m)  // It's the right time, but a day early.
    early = team.open(team.cy)
    expect early.count(css(".progress, .needle, .topic[aria-current]")) == 0
    early.close()

    wait(24h + 7m)
    tab = team.open(team.bo)
    expect tab.texts(css(".progress p")) == ["Now: Roadmap · 3 min left", "Next: Audit at 10:30 AM"]
    expect tab.attribute(css(".needle"), "style") == "left: 20%;"
    wait(3m + 10s)
    expect tab.texts(css(".progress p")) == ["Now: free time", "Next: Audit at 10:30 AM"]
    wait(15m)
    expect tab.texts(css(".progress p")) == ["Now: Audit · 6 min left", "Finish at 11:00 AM"]
    expect tab.texts(css(".topic[aria-current] h3")) == ["Audit"]
  })
}

test "the first screen shows how someone's own topics are doing" with scenarios, test_tabs {
  play(() => {
    team = crowded()
    team.add(team.bo, "Party", 5, 9)
    _ = team.bo.send(
      Server.meetings.create("UTC", on_day("2027-03-01", "Stand-up", "09:00", "09:15"))
    )
    tab = team.bo.open_tab("/")
    expect tab.texts(css(".meeting")) == [
      "Monday, March 1, 2027 On now Stand-up 9:00 AM – 9:15 AM You chair No topics yet",
      "Tuesday, March 2, 2027 Review 10:00 AM – 11:00 AM ann chairs 3 of 4 topics scheduled, 30 min free Hiring Dropped off Party 10:36 AM, 9 min",
    ]
  })
}

test "meetings that are over move to a table, with the latest first" with scenarios, test_tabs {
  play(() => {
    team = crowded()
    _ = team.bo.send(Server.meetings.create("UTC", on_day("2027-03-01", "Stand-up")))
    wait(27h)
    tab = team.bo.open_tab("/")
    expect tab.has_text(css(".empty"), "Nothing is coming up.")
    expect tab.texts(css("tbody tr"))
      == ["Review Mar 2, 2027 ann 3 1", "Stand-up Mar 1, 2027 bo 0 0"]
  })
}

test "an agenda can be copied as text" with scenarios, test_tabs {
  play(() => {
    team = crowded()
    tab = team.open(team.bo)
    tab.click("More")
    tab.click("Copy as text")
    expected = """
      Review
      Tuesday, March 2, 2027, 10:00 AM – 11:00 AM (UTC)
      Room 2

      10:00 AM  Roadmap (ann), 15 min
      10:30 AM  Audit (cy, pinned for Dana), 6 min

      Dropped off:
      Hiring (bo)
      """
    expect tab.copied() == "{expected}\n"
  })
}

test "a meeting on the last day of the calendar, with the longest words, still fits on a phone"
    with scenarios, test_tabs {
  play(() => {
    (ann, word) = (joined("ann"), "W".repeat(100))
    id = ann.send(
      Server.meetings.create("Pacific/Honolulu", on_day("9999-12-31", word, "20:00", "23:59"))
    )
    topic_id = ann.send(Server.topics.add(id, topic(word, 100, 1_440)))
    _ = ann.send(Server.topics.add(id, topic(word, 1_000, 1_440)))
    _ = ann.send(Server.arranging.set_pin(id, topic_id, Edit<Pin?>.of(none, pin_at("20:00", word))))

    tab = ann.open_tab("/")
    tab.resize(390, 800)
    expect tab.is_visible("8:00 PM, 239 min") and not tab.overflows_horizontally(css("html"))
    tab.visit("/meetings/{id}")
    expect tab.texts(css(".minutes")) == ["239 min", "861 min short"]
    expect not tab.overflows_horizontally(css("html, .topic, .marker"))
    tab.click("New topic")
    expect tab.is_focused("Topic")
  })
}

// ## With many meetings

test "a colleague can't swell someone's first screen by adding them to ever more meetings"
    with scenarios {
  play(() => {
    team = gather()
    ann_id = team.agenda().attendees[0].id
    var sizes = List<Int>()
    for _ in 0..2 {
      for _ in 0..20 {
        id = team.bo.send(Server.meetings.create("UTC", tomorrow("Filler")))
        team.bo.send(Server.attendees.add(id, [ann_id]))
      }

      sizes.push(team.ann.post_call(Server.agendas.coming(1)).bytes().size)
    }

    expect sizes[0] > 1_000 and sizes[1] == sizes[0]
  })
}

test "a thirteenth meeting is on the next page, and a topic can be copied to it"
    with scenarios, test_tabs {
  play(() => {
    team = gather()
    team.add(team.bo, "Budget", 5, 5)
    for day in reverse 10..22 {
      _ = team.bo.send(Server.meetings.create("UTC", on_day("2027-03-{day}", "Day {day}")))
    }

    tab = team.bo.open_tab("/")
    expect tab.texts(css(".meeting h2")) == ["Review"] + List.filled_by(11, i => "Day {10 + i}")
    tab.click("Next coming meetings")
    expect tab.texts(css(".meeting h2")) == ["Day 21"] and tab.is_visible("Page 2 of 2")
    tab.click("Previous coming meetings")

    tab.click("Review")
    tab.click("Options for Budget")
    tab.click("Copy to another meeting")
    tab.click("Next meetings")
    tab.click("Add to Day 21, Mar 21")
    expect tab.texts(css("h1, .topic h3")) == ["Day 21", "Budget"]
  })
}

test "the oldest of 501 past meetings is on the next page" with scenarios, test_tabs {
  set_time_limit(5m)
  play(() => {
    ann = joined("ann")
    for _ in 0..500 {
      _ = ann.send(Server.meetings.create("UTC", tomorrow("Stand-up")))
    }

    _ = ann.send(Server.meetings.create("UTC", on_day("2027-03-01", "Kick-off")))
    wait(27h)
    tab = ann.open_tab("/")
    expect not tab.is_visible("Kick-off")
    tab.click("Next past meetings")
    expect tab.texts(css("tbody tr")) == ["Kick-off Mar 1, 2027 ann 0 0"]
  })
}

// ## Against a plain model
// Minutes here count from the meeting's start at 10:00.

type DrawnAgenda = List<Drawn> where 1 <= it.size <= 7

// Returns the rows of a stretch of Bo's topics, and how many of its minutes are free.
fn model_rows(needs: [Need], opens: Int, closes: Int) -> (List<Text>, Int) {
  var expected = List<Text>(), free_from = opens
  for i, slot in model_stretch(needs, opens, closes) {
    Need { minimum, ideal } = needs[i]
    asked = if minimum == ideal { "asked for {ideal}" } else { "asked for {minimum}–{ideal}" }
    if slot is some(given) {
      expected.push("10:{given.start.zero_pad(2)} AM Item bo {given.minutes} min {asked}")
      free_from += given.minutes
    } else {
      short_by = opens + needs[..i + 1].sum(it => it.minimum) - closes
      expected.push("Dropped Item bo {short_by} min short {asked}")
    }
  }

  free = closes - free_from
  if free > 0 {
    expected.push("10:{free_from.zero_pad(2)} AM {free} min free")
  }

  (expected, free)
}

test "the page shows any agenda's times and free minutes as a plain model does" (drawn: DrawnAgenda)
    with scenarios, test_tabs {
  set_time_limit(5m)
  play(() => {
    team = gather()
    var stretches: List<List<Need>> = [[]], bounds: List<Int> = [0], earliest_pin = 0
    for item in drawn {
      topic_id = team.add(team.bo, "Item", item.need().minimum, item.need().ideal)
      if item.pin_gap is some(gap) and earliest_pin + gap < 60 {
        pin = earliest_pin + gap
        change = Edit<Pin?>.of(none, pin_at("10:{pin.zero_pad(2)}"))
        _ = team.ann.send(Server.arranging.set_pin(team.id, topic_id, change))
        stretches.push([])
        bounds.push(pin)
        earliest_pin = pin + 1
      }

      stretches[stretches.size - 1].push(item.need())
    }

    bounds.push(60)
    var expected = List<Text>(), total_free = 0
    for i, needs in stretches {
      if i > 0 { expected.push("10:{bounds[i].zero_pad(2)} AM Pinned") }
      (stretch_rows, free) = model_rows(needs, bounds[i], bounds[i + 1])
      expected.append(stretch_rows)
      total_free += free
    }

    expected.push("11:00 AM Finish")
    tab = team.open(team.cy)
    expect rows(tab) == expected
    summary = if total_free == 0 { "scheduled" } else { "scheduled, {total_free} min free" }
    expect tab.texts(css(".fit"))[0].ends_with(summary)
  })
}
