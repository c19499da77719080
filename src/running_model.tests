// Runs generated meetings on the server and on a plain model, which follows the rules in NOTES.md
// and keeps each topic's times on the topic itself.
import sim
import server/scenarios { wait }
import ../share/sharing { Need }
import ../share/timetable { Outcome, Slot, model_stretch }
import ./arranging
import ./main { play }
import ./scenes {
  Team, draw_topic, finishing, five_topics, pinning, pressing_next, pressing_undo, refusal_of,
  removing, resizing, taking, time_text, titled,
}
import ./topics

data Item { title: Text, need: Need, pin: Int? = none, given: Slot? = none, ended: Int? = none }

data Model {
  items: List<Item>,
  now: Int = 600,
  finish: Int = 660,
  history: List<(Text?, Text?)> = [],  // What each press ended, and what it started.
}

fn Model.on(self) -> Int? {
  @items.find_where(it => it.given is not none and it.ended is none)
}

fn Model.planned_end(self) -> Int? { @items[try @on()].given?.end() }

fn Model.is_waiting(self, at: Int) -> Bool { @items[at..].all(it => it.given is none) }

fn Model.outcomes(self) -> List<Outcome> {
  var outcomes = List<Outcome>(), stretch = List<Need>(), opens = max(@now, @planned_end() else 0)
  for at, item in @items {
    is_passed = @items[at + 1..].any(it => it.pin is some(pin) and pin <= @now)
    if item.given is some(given) {
      end = if @now >= @finish { some(item.ended else @finish) } else { item.ended }
      outcomes.push(
        if end is some(it) {
          :done(Slot { ..given, minutes: it - given.start })
        } else {
          :on(given)
        }
      )
    } else if @now >= @finish or not @is_waiting(at) or is_passed {
      outcomes.push(:not_reached)
    } else {
      if item.pin is some(pin) and pin > @now {
        outcomes.append(stretch_outcomes(stretch, opens, pin))
        stretch.clear()
        opens = pin
      }

      stretch.push(item.need)
    }
  }

  if stretch.is_empty() { outcomes } else { outcomes + stretch_outcomes(stretch, opens, @finish) }
}

fn stretch_outcomes(needs: [Need], opens: Int, closes: Int) -> List<Outcome> {
  slots = model_stretch(needs, opens, closes)
  List.filled_by(needs.size, i => match slots[i] {
    some(slot) => Outcome.timed(slot)
    none => :dropped(opens + needs[..i + 1].sum(it => it.minimum) - closes)
  })
}

// These three return false if there's nothing for the press to do.
fn Model.next(edit self) -> Bool {
  var ended: Text? = none, started: Text? = none
  if @on() is some(at) {
    @items[at].ended = @now
    ended = @items[at].title
  }

  outcomes = @outcomes()
  if outcomes.find_where(it => it is :timed(_)) is some(at)
      and outcomes[at] is :timed(slot)
      and (@items[at].pin else 0) <= @now {
    @items[at].given = slot
    started = @items[at].title
  }

  @history.push((ended, started))
  ended is not none or started is not none
}

fn Model.take_now(edit self, from: Int) -> Bool {
  if @items[from].given is not none or (@items[from].pin else 0) > @now { return false }
  var ended: Text? = none
  if @on() is some(at) {
    @items[at].ended = @now
    ended = @items[at].title
  }

  chosen = @items.remove(from)
  last_started = @items.find_last_where(it => it.given is not none) else return false
  to = last_started + 1
  @items.insert(to, chosen)
  :timed(slot) = @outcomes()[to] else return false
  @items[to].given = slot
  @history.push((ended, @items[to].title))
  true
}

fn Model.undo(edit self) -> Bool {
  (ended, started) = @history.pop() else return false
  for edit item in @items {
    if item.title == ended { item.ended = none }
    if item.title == started { item.given = none }
  }

  true
}

fn Model.why_next_is_refused(self) -> Text {
  outcomes = @outcomes()
  if outcomes.find_where(it => it is :timed(_)) is some(at) {
    return "“{@items[at].title}” is pinned, and can't start early. Press again once its time has come."
  }

  one_fits = any at in 0..@items.size {
    @is_waiting(at) and @items[at].need.minimum <= @finish - @now
  }

  if not one_fits { return "No waiting topic fits in the time that's left." }
  at = outcomes.find_where(it => it is :dropped(_)) else panic("a topic is waiting")
  first = @items[at]
  closes = @items[at + 1..].filter_map(it => it.pin).min() else @finish
  has = closes - max(@now, first.pin else 0)
  why = "“{first.title}” needs {first.need.minimum} minutes and has {has}."
  if @history.is_empty() and @items.any(it => it.pin is not none) { return why }
  if @history.is_empty() and @now > 600 {
    return "{why} You can move the meeting's start to now, and then move a shorter topic ahead of it."
  }

  advice = if first.pin is none { "move" } else { "unpin it, and then move" }
  "{why} You can {advice} a shorter topic ahead of it."
}

fn Model.holds_together(self) -> Bool {
  bounds = [599] + @items.filter_map(it => it.pin) + [@finish]
  are_in_order = every i in 1..bounds.size { bounds[i - 1] < bounds[i] }
  end = @planned_end() else 0
  has_room = every at in 0..@items.size { not @is_waiting(at) or (@items[at].pin else end) >= end }
  @now < @finish and are_in_order and has_room and @finish >= end
}

type Step = next | take_now | undo | add | resize | remove | move | pin | unpin | finish

// Draws a step of this kind, takes it in the model, and sends it. Returns whether the model lets
// that step be taken at all, and any refusal.
fn take_step(team: Team, step: Step, edit model: Model, new_title: Str) -> (Bool, Text?) {
  at = Sim.below(model.items.size)
  item = copy model.items[at]
  (title, is_unstarted) = (copy item.title, item.given is none)
  match step {
    :next => (model.next(), refusal_of(team.ann, pressing_next(team)))
    :take_now => (model.take_now(at), refusal_of(team.ann, taking(team, title)))
    :undo => (model.undo(), refusal_of(team.ann, pressing_undo(team)))
    :add => {
      details = draw_topic(new_title)
      model.items.push(Item { title: new_title, need: details.need })
      (true, refusal_of(team.bo, Server.topics.add(team.id, details)))
    }
    :resize => {
      need = draw_topic(title).need
      model.items[at].need = need
      owner = if title == "C" or title == "V" { copy team.cy } else { copy team.bo }
      answer = refusal_of(owner, resizing(team, title, need.minimum, need.ideal))
      (is_unstarted or need == item.need, answer)
    }
    :remove => {
      model.items.remove(at)
      (is_unstarted, refusal_of(team.ann, removing(team, title)))
    }
    :move => {
      to = Sim.below(model.items.size)
      model.items.remove(at)
      model.items.insert(to, item)
      before = model.items.get(to + 1).map(it => titled(team, it.title).id)
      call = Server.arranging.move(team.id, titled(team, title).id, before)
      (model.is_waiting(to), refusal_of(team.ann, call))
    }
    :pin | :unpin => {
      pin = if step is :pin { some(max(600, model.now - 10 + Sim.below(40))) } else { none }
      model.items[at].pin = pin
      (is_unstarted, refusal_of(team.ann, pinning(team, title, pin.map(time_text))))
    }
    :finish => {
      if model.now - model.finish >= 15 and model.on() is some(on) {
        model.items[on].ended = model.finish
        model.history.push((model.items[on].title, none))
      }

      model.finish = max(601, model.now - 2 + Sim.below(50))
      (true, refusal_of(team.ann, finishing(team, time_text(model.finish))))
    }
  }
}

type Steps = List<Step> where it.size == 40

test "a started meeting accepts the same steps as a plain model, and gives the same times" (
  steps: Steps,
) with scenarios {
  set_time_limit(5m)
  play(() => {
    team = five_topics()
    team.wait_until(0s)
    shown = team.agenda()
    var model = Model {
      items: shown.topics.map(it => {
        Item { title: it.details.title, need: it.details.need, pin: it.pin?.minute() }
      }),
    }

    for number, drawn in steps {
      // Changes to an unstarted meeting have their own model, in skipping_model.tests.
      is_started = not model.history.is_empty()
      var step = if is_started and Sim.below(4) > 0 { drawn } else { Step.next }
      if is_started and model.now >= model.finish and Sim.below(2) == 0 {
        step = :finish
        model.now = max(model.now, model.finish + sim.one_of([0, 14, 15, 20]))
        wait(max(0s, shown.starts_at + 1m * (model.now - 600) - Clock.now()))
      }

      var wanted = copy model
      (may_try, answer) = take_step(team, step, edit wanted, "Item {number}")
      is_open = model.now < model.finish or step is :finish
      expect (answer is none) == (may_try and is_open and wanted.holds_together())
      if step is :next and is_open and not may_try { expect answer == model.why_next_is_refused() }
      if answer is none { model = wanted }

      for minutes in [0, sim.one_of([0, 0, 1, 2, 6])] {
        model.now += minutes
        if minutes > 0 { wait(shown.starts_at + 1m * (model.now - 600) - Clock.now()) }
        agenda = team.agenda()
        expect agenda.record.is_started() == not model.history.is_empty()
        expect agenda.topics.map(it => it.details.title) == model.items.map(it => it.title)
        if agenda.record.is_started() {
          expect agenda.lines(Clock.now()).map(line => line.outcome) == model.outcomes()
        }
      }
    }
  })
}
