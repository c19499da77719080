import calls { Seen }
import test_tabs { css }
import server/scenarios { wait }
import ./main { play }
import ./scenes { gather, topic }
import ./topics

test "the chair saves a dropped topic by moving it up, and a new one still goes last"
    with scenarios {
  play(() => {
    team = gather()
    roadmap = team.add(team.cy, "Roadmap", 30, 30)
    team.add(team.bo, "Budget", 25, 25)
    hiring = team.add(team.bo, "Hiring", 10, 10)
    team.ann.send(Server.arranging.move(team.id, hiring, roadmap))
    team.add(team.cy, "Party", 5, 5)
    expect team.times()
      == ["10:00 Hiring 10", "10:10 Roadmap 30", "Budget is 5 short", "Party is 10 short"]
  })
}

test "only the chair changes the order, and only until the meeting is over" with scenarios {
  play(() => {
    team = gather()
    (roadmap, budget) = (team.add(team.cy, "Roadmap", 5, 5), team.add(team.bo, "Budget", 5, 5))
    to_the_top = Server.arranging.move(team.id, budget, roadmap)
    expect team.bo.send(to_the_top) fails e and e.message == "Only the chair can do that."
    wait(26h)
    expect team.ann.send(to_the_top) fails e and e.message.starts_with("This meeting is over")
  })
}

test "a removed topic leaves no gap, and a move that names it is refused" with scenarios {
  play(() => {
    team = gather()
    (roadmap, budget) = (team.add(team.cy, "Roadmap", 5, 5), team.add(team.bo, "Budget", 5, 5))
    team.ann.send(Server.arranging.move(team.id, roadmap, none))
    team.bo.send(Server.topics.remove(team.id, budget, Seen.of(topic("Budget", 5, 5))))
    expect team.times() == ["10:00 Roadmap 5"]
    expect team.ann.send(Server.arranging.move(team.id, roadmap, budget)) fails e
      and e.message.starts_with("A topic has just been removed")
  })
}

// ## Through the page

test "a move shows its new times at once, and then reaches everyone" with scenarios, test_tabs {
  play(() => {
    team = gather()
    team.add(team.cy, "Roadmap", 20, 20)
    team.add(team.bo, "Budget", 15, 15)
    (chair, bo) = (team.open(team.ann), team.open(team.bo))
    expect not bo.is_visible("Move Budget")

    chair.set_network(:late_request(5s))
    chair.press_in("Move Budget", "space")
    chair.press("up")
    chair.press("space")
    expect chair.texts(css(".topic :is(.when, h3)"))
      == ["10:00 AM", "Budget", "10:15 AM", "Roadmap"]
    expect bo.texts(css(".topic h3")) == ["Roadmap", "Budget"]
    wait(10s)
    expect bo.texts(css(".topic h3")) == ["Budget", "Roadmap"]
  })
}
