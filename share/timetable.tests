import ./sharing { need }

fn free(minimum: Int, ideal: Int) -> Request { Request { need: need(minimum, ideal) } }

fn pinned(pin: Int, minimum: Int, ideal: Int) -> Request {
  Request { need: need(minimum, ideal), pin }
}

fn timed(start: Int, minutes: Int) -> Outcome { :timed(Slot { start, minutes }) }

test "each stretch shares out its own minutes, and can't borrow another's" {
  requests = [free(10, 30), free(15, 30), free(10, 10), pinned(630, 5, 10), free(5, 5)]
  expect plan(requests, 600, 660)
    == [timed(600, 13), timed(613, 17), :dropped(5), timed(630, 10), timed(640, 5)]
}

test "a pinned topic waits for its time, even if it's first" {
  expect plan([pinned(615, 5, 90)], 600, 660) == [timed(615, 45)]
  expect plan([free(5, 5), pinned(615, 5, 5)], 600, 660) == [timed(600, 5), timed(615, 5)]
}

test "a pin at the very start leaves no room for the topics ahead of it" {
  expect plan([free(5, 5), pinned(600, 5, 5)], 600, 660) == [:dropped(5), timed(600, 5)]
}

test "a pinned topic that doesn't fit drops off with its stretch, and still ends the one before" {
  requests = [free(5, 60), pinned(650, 15, 20), free(1, 1)]
  expect plan(requests, 600, 660) == [timed(600, 50), :dropped(5), :dropped(6)]
}

test "pins have to go up, from the start to just before the finish" {
  expect are_in_order([600, none, 659], 600, 660) and are_in_order([], 600, 660)
  expect not are_in_order([630, none, each(629, 630, 660)], 600, 660)
  expect not are_in_order([599], 600, 660)
}

// ## Against a plain model

pub type Few = Int where 0 <= it <= 25
pub data Drawn { extra_minimum: Few, extra_ideal: Few, pin_gap: Few? }

pub fn Drawn.need(self) -> Need { need(1 + @extra_minimum, 1 + @extra_minimum + @extra_ideal) }

// Follows the brief word for word: it drops from the end, and then hands each minute to whoever
// has had the fewest.
pub fn model_stretch(needs: [Need], opens: Int, closes: Int) -> List<Slot?> {
  var minutes: List<Int> = needs.map(it => Int(it.minimum))
  while minutes.sum() > closes - opens { _ = minutes.pop() }
  while minutes.sum() < closes - opens {
    wanting = List.filled_by(minutes.size, i => i).filter(i => minutes[i] < needs[i].ideal)
    next = wanting.min_by(i => (minutes[i] - needs[i].minimum, i)) else break
    minutes[next] += 1
  }

  var slots = List<Slot?>(), clock = opens
  for length in minutes {
    slots.push(Slot { start: clock, minutes: length })
    clock += length
  }

  while slots.size < needs.size { slots.push(none) }
  slots
}

test "any agenda gets the times that a plain model gives it" (topics: List<Drawn>, tail: Few) {
  var requests = List<Request>(), expected = List<Slot?>(), stretch = List<Need>(), opens = 600
  for topic in topics {
    var request = Request { need: topic.need() }
    if topic.pin_gap is some(gap) {
      pin = opens + 1 + gap * 3
      expected.append(model_stretch(stretch, opens, pin))
      stretch.clear()
      request.pin = pin
      opens = pin
    }

    stretch.push(request.need)
    requests.push(request)
  }

  finish = opens + 1 + tail * 3
  expected.append(model_stretch(stretch, opens, finish))
  slots = plan(requests, 600, finish).map(it => if it is :timed(slot) { some(slot) } else { none })
  expect slots == expected
}

test "a dropped topic fits once the finish is as much later as it was short, and no sooner" (
  topics: List<Drawn>,
  tail: Few,
) {
  requests = topics.map(it => Request { need: it.need() })
  finish = 601 + tail
  for i, outcome in plan(requests, 600, finish) {
    :dropped(short_by) = outcome else continue
    expect plan(requests, 600, finish + short_by)[i] is :timed(_)
    expect plan(requests, 600, finish + short_by - 1)[i] == :dropped(1)
  }
}
