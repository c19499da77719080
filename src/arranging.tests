import calls { ExportCall, Seen }
import test_tabs { BrowserTab, css }
import server/scenarios { TestClient, wait }
import ../share/agenda { Stake }
import ../share/clock { time_at }
import ../share/details { TopicDetails }
import ./agendas
import ./main { play }
import ./meetings
import ./scenes { Team, gather, pinning, removing, rows, tomorrow, topic }
import ./topics

test "the chair saves a dropped topic by moving it up, and a new one still goes last"
    with scenarios {
  play(() => {
    team = gather()
    roadmap = team.add(team.cy, "Roadmap", 30, 30)
    team.add(team.bo, "Budget", 25, 25)
    hiring = team.add(team.bo, "Hiring", 10, 10)
    team.ann.send(Server.arranging.move(team.id, hiring, roadmap))
    team.add(team.cy, "Party", 5, 5)
    expect team.times()
      == ["10:00 Hiring 10", "10:10 Roadmap 30", "Budget is 5 short", "Party is 10 short"]
  })
}

test "only the chair changes the order, and only until the meeting is over" with scenarios {
  play(() => {
    team = gather()
    (roadmap, budget) = (team.add(team.cy, "Roadmap", 5, 5), team.add(team.bo, "Budget", 5, 5))
    to_the_top = Server.arranging.move(team.id, budget, roadmap)
    expect team.bo.send(to_the_top) fails e and e.message == "Only the chair can do that."
    wait(26h)
    expect team.ann.send(to_the_top) fails e and e.message.starts_with("This meeting is over")
  })
}

test "a removed topic leaves no gap, and a move that names it is refused" with scenarios {
  play(() => {
    team = gather()
    (roadmap, budget) = (team.add(team.cy, "Roadmap", 5, 5), team.add(team.bo, "Budget", 5, 5))
    team.ann.send(Server.arranging.move(team.id, roadmap, none))
    team.bo.send(removing(team, "Budget"))
    expect team.times() == ["10:00 Roadmap 5"]
    expect team.ann.send(Server.arranging.move(team.id, roadmap, budget)) fails e
      and e.message.starts_with("A topic has just been removed")
  })
}

test "only the chair pins a topic, even if it's someone's own" with scenarios {
  play(() => {
    team = gather()
    team.add(team.bo, "Budget", 5, 5)
    expect team.bo.send(pinning(team, "Budget", "10:30")) fails e and e.kind is :forbidden
    stale = pinning(team, "Budget", "10:40")
    team.pin("Budget", "10:30")
    expect team.bo.send(pinning(team, "Budget", none)) fails e and e.kind is :forbidden
    expect team.ann.send(stale) fails e and e.code == "changed_elsewhere"
    expect team.times() == ["10:30 Budget 5"]
  })
}

test "pins stay inside the meeting and in order, and a refusal says why" with scenarios {
  play(() => {
    team = gather()
    [_, audit, last] =
      ["First", "Audit", "Last"].map(title => team.add(team.bo, title, 1, 60)) else never
    team.pin("Audit", "10:30")
    expect team.pin("First", "09:59") fails e and e.message == "That's before the meeting starts."
    expect team.pin("Last", "11:00") fails e and e.message == "The meeting has finished by then."
    expect team.pin("First", "10:30") fails e and e.message.starts_with("“Audit” is pinned after")
    expect team.pin("Last", "10:30") fails e and e.message.starts_with("“Audit” is pinned ahead")

    team.pin("First", "10:00")
    team.pin("Last", "10:59")
    expect team.ann.send(Server.arranging.move(team.id, last, audit)) fails e
      and e.message.starts_with("Pinned topics stay in the order of their times.")
    expect team.agenda().after_move(last, audit, Clock.now()) is none
    expect team.times() == ["10:00 First 30", "10:30 Audit 29", "10:59 Last 1"]
  })
}

// ## Through the page

test "a move shows its new times at once, and then reaches everyone" with scenarios, test_tabs {
  play(() => {
    team = gather()
    team.add(team.cy, "Roadmap", 20, 20)
    team.add(team.bo, "Budget", 15, 15)
    (chair, bo) = (team.open(team.ann), team.open(team.bo))
    expect not bo.is_visible("Move Budget")

    chair.set_network(:late_request(5s))
    chair.press_in("Move Budget", "space")
    chair.press("up")
    chair.press("space")
    expect chair.texts(css(".topic :is(.when, h3)"))
      == ["10:00 AM", "Budget", "10:15 AM", "Roadmap"]
    expect bo.texts(css(".topic h3")) == ["Roadmap", "Budget"]
    wait(10s)
    expect bo.texts(css(".topic h3")) == ["Budget", "Roadmap"]
  })
}

fn hue_on_timeline(tab: BrowserTab, title: Str) -> Text {
  style = tab.attribute(css(".block", text: title), "style") else panic("a block has a style")
  style.split(';').list().first_where(it => it.contains("--hue")) else panic("a block has a hue")
}

test "on the timeline, each topic keeps its own color when one is moved" with scenarios, test_tabs {
  play(() => {
    team = gather()
    team.add(team.bo, "A", 5, 10)
    team.add(team.bo, "B", 10, 20)
    team.add(team.cy, "C", 5, 15)
    chair = team.open(team.ann)
    titles: List<Text> = ["A", "B", "C"]
    hues = titles.map(title => hue_on_timeline(chair, title))
    expect Set.of(hues).size == 3

    chair.press_in("Move C", "space")
    for key in ["up", "up", "space"] { chair.press(key) }
    expect chair.texts(css(".block")) == ["C", "A", "B"]
    expect titles.map(title => hue_on_timeline(chair, title)) == hues
  })
}

test "the chair pins a topic for a visitor, changes the time, and unpins it"
    with scenarios, test_tabs {
  play(() => {
    team = gather()
    team.add(team.cy, "Roadmap", 20, 30)
    team.add(team.bo, "Audit", 10, 15)
    chair = team.open(team.ann)
    chair.click("Options for Audit")
    chair.click("Pin to a time")
    chair.type("Starts at", "10:38")
    chair.type("Visitor (optional)", "Dana")
    chair.click("Save pin")
    expect rows(chair) == [
      "10:00 AM Roadmap cy 30 min asked for 20–30",
      "10:30 AM 8 min free",
      "10:38 AM Pinned for Dana",
      "10:38 AM Audit bo 15 min asked for 10–15",
      "10:53 AM 7 min free",
      "11:00 AM Finish",
    ]

    chair.click("Options for Audit")
    chair.click("Change pin")
    chair.type("Starts at", "10:15")
    chair.click("Save pin")
    expect rows(chair)[..3] == [
      "Dropped Roadmap cy 5 min short asked for 20–30",
      "10:00 AM 15 min free",
      "10:15 AM Pinned for Dana",
    ]

    chair.click("Options for Audit")
    chair.click("Unpin")
    expect team.times() == ["10:00 Roadmap 30", "10:30 Audit 15"]
  })
}

// ## Against a plain list
// The proofs say what a change does if it's accepted. This also says which ones are.

type Person = ann | bo | cy
type Position = Int where 0 <= it <= 5
type QuarterHour = Int where 0 <= it <= 4  // From 10:00, so the last is the finish.

type Step =
  | add(Person)
  | lengthen(Person, Position)
  | remove(Person, Position)
  | move(Position, before: Position)
  | pin(Position, QuarterHour?)
  | save_hours

type Steps = List<Step> where 6 <= it.size <= 24
data Listed { id: Text, owner: Person, details: TopicDetails, pin: Pin? = none }

fn client(team: Team, person: Person) -> TestClient { [team.ann, team.bo, team.cy][Int(person)] }

fn status<T: Owned>(team: Team, person: Person, call: ExportCall<T>) -> Int {
  client(team, person).post_call(call).status()
}

fn have_valid_pins(model: [Listed]) -> Bool {
  times = model.filter_map(it => it.pin?.at) + [time_at(660)]
  every i in 1..times.size { times[i - 1] < times[i] }
}

// Takes a step on the server and in the model, unless it names a position past the agenda's end.
fn take_step(team: Team, edit model: List<Listed>, step: Step) {
  match step {
    :add(owner) => {
      id = team.add(client(team, owner), "Item", 5, 5)
      model.push(Listed { id, owner, details: topic("Item", 5, 5) })
    }
    :lengthen(person, at) => {
      item = model.get(at) else return
      longer = topic("Item", 5, item.details.need.ideal + 1)
      call = Server.topics.update(team.id, item.id, Edit.of(item.details, longer))
      expect status(team, person, call) == if person == item.owner { 200 } else { 403 }
      if person == item.owner { model[at].details = longer }
    }
    :remove(person, at) => {
      item = model.get(at) else return
      is_allowed = person == item.owner or person == :ann
      seen = Seen.of(Stake { topic_id: item.id, details: item.details, pin: item.pin })
      call = Server.topics.remove(team.id, seen)
      expect status(team, person, call) == if is_allowed { 200 } else { 403 }
      if is_allowed { model.remove(at) }
    }
    :move(at, before) => {
      item = model.get(at) else return
      if at == before { return }
      next = model.get(before)?.id
      var wanted = model.filter(it => it.id != item.id)
      wanted.insert(wanted.find_where(it => it.id == next) else wanted.size, item)
      arrange(team, edit model, wanted, Server.arranging.move(team.id, item.id, next))
    }
    :pin(at, quarter) => {
      item = model.get(at) else return
      pin = quarter.map(count => Pin { at: time_at(600 + 15 * count), visitor: "Guest {at}" })
      var wanted = copy model
      wanted[at].pin = pin
      arrange(
        team,
        edit model,
        wanted,
        Server.arranging.set_pin(team.id, item.id, Edit.of(item.pin, pin)),
      )
    }
    :save_hours => {
      unchanged = Edit.of(tomorrow("Review"), tomorrow("Review"))
      arrange(team, edit model, copy model, Server.meetings.update(team.id, unchanged))
    }
  }
}

// A colleague tries the call first, and then the chair does.
fn arrange<T: Owned>(
  team: Team,
  edit model: List<Listed>,
  take wanted: List<Listed>,
  call: ExportCall<T>,
) {
  expect status(team, :bo, call) == 403
  expect status(team, :ann, call) == if have_valid_pins(wanted) { 200 } else { 400 }
  if have_valid_pins(wanted) { model = wanted }
}

test "after any changes, a colleague sees the topics and pins that a plain list has" (steps: Steps)
    with scenarios {
  set_time_limit(5m)
  play(() => {
    team = gather()
    var model = List<Listed>()
    for step in Person.all.map(owner => Step.add(owner)) + steps {
      take_step(team, edit model, step)
      shown = team.cy.send(Server.agendas.get(team.id)).topics
      expect shown.map(it => (it.id, it.details, it.pin))
        == model.map(it => (it.id, it.details, it.pin))
    }
  })
}
