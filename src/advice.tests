// Whatever a refused Start tells the chair to do has to work. This goes by its words alone.
import sim
import server/scenarios
import ../share/clock { time_at }
import ../share/details { MeetingDetails }
import ./main { play }
import ./scenes { Team, gather, moving, pressing_next, refusal_of, rescheduling, time_text }

// `shorter` is the title of a topic that fits in the time that's left.
fn follow(team: Team, advice: Str, minute: Int, shorter: Str) {
  if advice.contains("move the meeting's start to now") {
    details = MeetingDetails { ..team.agenda().details, start: time_at(minute) }
    expect refusal_of(team.ann, rescheduling(team, details)) is none
  }

  expect advice.ends_with("move a shorter topic ahead of it.")
  expect refusal_of(team.ann, moving(team, shorter, above: "Long")) is none
}

type Minimum = Int where 1 <= it <= 60
type Minimums = List<Minimum> where it.size <= 4

test "if a refused Start says what to move, that can be done in the same minute, and Start works" (
  others: Minimums,
) with scenarios {
  set_time_limit(2m)
  play(() => {
    // The first topic is too long for the time that will be left, and at least one other isn't.
    (team, elapsed) = (gather(), sim.one_of([0, 1, 59, Sim.below(60), Sim.below(60)]))
    (minute, left) = (600 + elapsed, 60 - elapsed)
    long = left + 1 + Sim.below(30)
    team.add(team.bo, "Long", long, long)
    minimums = others + [1 + Sim.below(left)]
    for number, minimum in minimums {
      team.add(team.bo, "Item {number}", minimum, minimum + Sim.below(20))
    }

    has_pin = Sim.below(3) == 0
    if has_pin {
      team.pin(sim.one_of(team.agenda().topics).details.title, time_text(600 + Sim.below(60)))
    }

    team.wait_until(1m * elapsed + sim.one_of([0s, 58s]))

    why = refusal_of(team.ann, pressing_next(team)) else ""
    advice = why.cut_text("You can ").1 else {
      expect has_pin
      return
    }

    fitting = team.agenda().topics.filter(it => it.details.need.minimum <= left)
    shorter = sim.one_of(fitting)
    follow(team, advice, minute, shorter.details.title)
    team.ann.send(pressing_next(team))
    expect team.agenda().record.current()?.topic_id == shorter.id
  })
}
