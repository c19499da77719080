// These tests break each rule in `State.rules` on purpose. The mutations never do, so nothing else
// would notice if a rule were weakened or removed.
import ../share/record { Press, Turn }
import ../share/sharing { need }
import ./scenes { clock, on_day, tomorrow }

// Ann chairs meeting "m", which lasts the first hour of 1970. Bo and Cy are in it, and Bo has a
// topic.
fn sample() -> State {
  var db = State {}
  put_meeting(edit db, "m", chaired_by("ann"))
  for person in ["ann", "bo", "cy"] { seat(edit db, "m", person) }
  put_topic(edit db, "budget", "bo")
  db
}

fn chaired_by(chair_id: Str) -> Meeting {
  Meeting {
    chair_id,
    details: tomorrow("Review"),
    zone: "UTC",
    starts_at: Moment.epoch(),
    invitation_code: "code",
  }
}

fn put_meeting(edit db: State, id: Str, meeting: Meeting) {
  db.meetings.put(id, Private(id, meeting))
}

fn seat(edit db: State, meeting_id: Str, person: Str) {
  db.seats.put((meeting_id, person), Seat { since: Moment.epoch() })
}

// Seats Di with a code that `giver` gave.
fn seat_by_link(edit db: State, code: Str, giver: Str = "di") {
  db.seats.put(("m", "di"), Seat { since: Moment.epoch(), code_given: Private<Text>(giver, code) })
}

fn replace_link(edit db: State) {
  put_meeting(edit db, "m", Meeting { ..chaired_by("ann"), invitation_code: "new code" })
}

fn remove_cy(edit db: State) {
  db.seats.remove(("m", "cy"))
  replace_link(edit db)
}

fn put_topic(edit db: State, id: Str, owner_id: Str, ideal: Int = 10) {
  details = TopicDetails { title: "A topic", note: "", need: need(5, ideal) }
  db.topics.put(("m", id), Private("m", Topic { owner_id, details }))
}

fn reorder(edit db: State) {
  put_meeting(edit db, "m", Meeting { ..chaired_by("ann"), order: [Place { topic_id: "budget" }] })
}

// Returns whether the rules let `user_id` make this edit, `elapsed` after the meeting started.
fn is_allowed(
  user_id: Str,
  role: Int = 0,
  elapsed: Duration = 0s,
  before: State = sample(),
  make_edit: fn(edit State),
) -> Bool {
  var after = copy before, tx = saved_state.fake_tx(user_id, Moment.epoch() + elapsed, role)
  make_edit(edit after)
  saved_state.run_rules(before, after, edit tx)
  tx.broken_rule is none
}

test "only staff can set someone else's name" {
  expect is_allowed("ann", db => db.names.put("ann", "Ann"))
  expect not is_allowed("bo", db => db.names.put("ann", "Ann"))
  expect is_allowed("bo", role: Role.staff.rank(), db => db.names.put("ann", "Ann"))
}

test "only its owner changes a topic, and not even the chair or an admin can take it over" {
  expect is_allowed("bo", db => put_topic(edit db, "budget", "bo", ideal: 20))
  other = each("ann", "cy")
  expect not is_allowed(
    other,
    role: Role.admin.rank(),
    db => put_topic(edit db, "budget", "bo", ideal: 20),
  )
  expect not is_allowed(other, db => put_topic(edit db, "budget", other))
  expect not is_allowed("bo", db => put_topic(edit db, "budget", other))
}

test "only the people in a meeting add topics, each in their own name" {
  expect is_allowed("cy", db => put_topic(edit db, "new", "cy"))
  expect not is_allowed("ann", db => put_topic(edit db, "new", "cy"))
  expect not is_allowed("di", db => put_topic(edit db, "new", "di"))
}

test "only its owner or the chair removes a topic" {
  expect is_allowed(each("ann", "bo"), db => db.topics.remove(("m", "budget")))
  expect not is_allowed("cy", db => db.topics.remove(("m", "budget")))
}

test "only the chair changes the order or the hours, or hands over the chair" {
  expect is_allowed("ann", reorder) and not is_allowed("bo", reorder)
  longer = Meeting { ..chaired_by("ann"), details: tomorrow("Review", finish: "12:00") }
  for changed in [longer, chaired_by("bo")] {
    expect is_allowed("ann", db => put_meeting(edit db, "m", changed))
    expect not is_allowed("bo", db => put_meeting(edit db, "m", changed))
  }
}

test "only the chair adds or removes someone else" {
  expect is_allowed("ann", db => seat(edit db, "m", "di"))
  expect not is_allowed("bo", db => seat(edit db, "m", "di"))
  expect not is_allowed("bo", db => seat_by_link(edit db, "code"))
  expect is_allowed("ann", remove_cy) and not is_allowed("bo", remove_cy)
  expect is_allowed("cy", db => db.seats.remove(("m", "cy")))
  expect not is_allowed("bo", db => db.seats.remove(("m", "cy")))
}

test "nobody seats themselves without the current link, not even an admin" {
  role = each(0, Role.admin.rank())
  expect is_allowed("di", role: role, db => seat_by_link(edit db, "code"))
  expect not is_allowed("di", role: role, db => seat(edit db, "m", "di"))
  expect not is_allowed("di", role: role, db => seat_by_link(edit db, "code", giver: "bo"))
  for wrong in ["old code", "", "m"] {
    expect not is_allowed("di", role: role, db => seat_by_link(edit db, wrong))
  }
}

test "whoever sets up a meeting needs no link to it, and that gets them into no other" {
  joins_other = each(false, true)
  is_saved = is_allowed("di", db => {
    put_meeting(edit db, "new", chaired_by("di"))
    seat(edit db, "new", "di")
    if joins_other { seat(edit db, "m", "di") }
  })

  expect is_saved != joins_other
}

test "removing someone replaces the link" {
  expect not is_allowed("ann", db => db.seats.remove(("m", "cy")))
}

test "the agenda of a meeting that's over stays as it was" {
  for (elapsed, is_open) in [(59m, true), (1h, false)] {
    expect is_allowed("ann", elapsed: elapsed, reorder) == is_open
    expect is_allowed("bo", elapsed: elapsed, db => put_topic(edit db, "new", "bo")) == is_open
    expect is_allowed("bo", elapsed: elapsed, db => db.topics.remove(("m", "budget"))) == is_open
  }
}

test "a meeting that's over keeps its time and its zone, but its chair and link may change" {
  held = chaired_by("ann")
  for (changed, is_fair) in [
    (Meeting { ..held, zone: "Europe/Berlin" }, false),
    (Meeting { ..held, starts_at: held.starts_at + 1h }, false),
    (Meeting { ..held, chair_id: "bo", invitation_code: "new code" }, true),
  ] {
    expect is_allowed("ann", elapsed: 5h, db => put_meeting(edit db, "m", changed)) == is_fair
  }
}

test "while a meeting is on, neither a topic's row nor the meeting's can skip a topic" {
  // Budget has the first 10 minutes, and Hiring the next 10, of which it needs 5.
  var before = sample()
  put_topic(edit before, "hiring", "cy")
  hiring_first = Meeting { ..chaired_by("ann"), order: [Place { topic_id: "hiring" }] }
  for (elapsed, is_fair) in [(10m - 1ms, true), (10m, false), (15m - 1ms, false), (15m, true)] {
    expect is_allowed(
      "bo",
      elapsed: elapsed,
      before: before,
      db => db.topics.remove(("m", "budget")),
    ) == is_fair
    expect is_allowed(
      "ann",
      elapsed: elapsed,
      before: before,
      db => put_meeting(edit db, "m", hiring_first),
    ) == is_fair
  }
}

test "no topic is skipped from the very moment of a meeting's start, or by reopening it" {
  // These hours put Budget in the past. It's pinned too late to fit, so it's always owed time.
  var before = sample()
  late = Place { topic_id: "budget", pin: Pin { at: clock("10:59"), visitor: "" } }
  put_meeting(edit before, "m", Meeting { ..chaired_by("ann"), order: [late] })
  details = tomorrow("Review", "09:00", "12:00")
  longer = Meeting { ..chaired_by("ann"), details, starts_at: Moment.epoch() - 1h }
  for (elapsed, has_begun) in [(-1ms, false), (0s, true), (1h - 1ms, true), (1h, true)] {
    expect is_allowed(
      "ann",
      elapsed: elapsed,
      before: before,
      db => put_meeting(edit db, "m", longer),
    ) != has_begun
  }
}

test "a meeting owns its row and its topics" {
  expect not is_allowed("ann", db => db.meetings.put("m", Private("ann", chaired_by("ann"))))
  details = TopicDetails { title: "A topic", note: "", need: need(5, 5) }
  misfiled = Private("other", Topic { owner_id: "bo", details })
  expect not is_allowed("bo", db => db.topics.put(("m", "new"), misfiled))
}

test "the chair is always in the meeting" {
  expect not is_allowed("ann", db => db.seats.remove(("m", "ann")))
  expect not is_allowed("ann", db => put_meeting(edit db, "m", chaired_by("di")))
}

test "every topic and seat belongs to a meeting" {
  expect not is_allowed("ann", db => db.meetings.remove("m"))
  expect not is_allowed("ann", db => seat(edit db, "other", "ann"))
}

test "a deleted meeting leaves neither topics nor seats behind" {
  (drops_topics, drops_seats) = (each(false, true), each(false, true))
  is_saved = is_allowed("ann", db => {
    db.meetings.remove("m")
    if drops_topics { _ = db.topics.remove_range(:under("m")) }
    if drops_seats { _ = db.seats.remove_range(:under("m")) }
  })

  expect is_saved == (drops_topics and drops_seats)
}

// ## Once a meeting has been started

fn press(topic_id: Str) -> Press { Press { minute: 600, turn: Turn { topic_id, minutes: 10 } } }

fn place(topic_id: Str, at: Str? = none) -> Place {
  Place { topic_id, pin: at.map(time => Pin { at: clock(time), visitor: "" }) }
}

// Apologies wasn't reached, Budget is on from 10:00 until 10:10, and Hiring is waiting.
fn running() -> Meeting {
  order = [place("apologies"), place("budget", "10:00"), place("hiring")]
  Meeting { ..chaired_by("ann"), order, record: Record().after(press("budget")) }
}

fn started_sample() -> State {
  var db = sample()
  for id in ["apologies", "hiring"] { put_topic(edit db, id, "bo") }
  put_meeting(edit db, "m", running())
  db
}

fn may_save(changed: Meeting, user_id: Str = "ann", elapsed: Duration = 0s) -> Bool {
  is_allowed(
    user_id,
    elapsed: elapsed,
    before: started_sample(),
    db => put_meeting(edit db, "m", changed),
  )
}

test "only the chair presses, and only while the meeting is on" {
  was = running().record
  for record in [was.after(press("hiring")), was.undone() else panic("it has a press")] {
    pressed = Meeting { ..running(), record }
    expect not may_save(pressed, user_id: "bo")
    for (elapsed, is_on) in [(-1ms, false), (0s, true), (1h - 1ms, true), (1h, false)] {
      expect may_save(pressed, elapsed: elapsed) == is_on
    }
  }
}

test "reopening ends the topic that was on at the old finish, just if there has been a break" {
  (was, details) = (running().record, tomorrow("Review", finish: "12:00"))
  ending = Press { minute: 660, turn: none }
  for (elapsed, is_break) in [(1h, false), (75m - 1ms, false), (75m, true)] {
    for (record, is_fair) in [
      (copy was, not is_break),
      (was.after(ending), is_break),
      (was.after(Press { ..ending, minute: 675 }), false),
      (was.after(Press { ..press("hiring"), minute: 660 }), false),
      (was.undone() else panic("it has a press"), false),
    ] {
      expect may_save(Meeting { ..running(), details, record }, elapsed: elapsed) == is_fair
    }
  }

  expect not may_save(Meeting { ..running(), record: was.after(ending) }, elapsed: 75m)
}

test "a record isn't pressed twice at once, rewritten, wiped or given to a new meeting" {
  was = running().record
  ending = Press { minute: 600, turn: none }
  for record in [was.after(ending).after(ending), Record().after(ending).after(ending), Record()] {
    expect not may_save(Meeting { ..running(), record })
  }

  expect not is_allowed("di", db => {
    put_meeting(edit db, "new", Meeting { ..chaired_by("di"), record: was })
    seat(edit db, "new", "di")
  })
}

test "a started meeting keeps its date and start, and room for the topic that's on" {
  for (details, is_fair) in [
    (tomorrow("Renamed", finish: "10:10"), true),
    (tomorrow("Review", finish: "10:09"), false),
    (tomorrow("Review", start: "09:55"), false),
    (on_day("2027-03-09", "Review"), false),
  ] {
    expect may_save(Meeting { ..running(), details }) == is_fair
  }
}

test "a started topic keeps its place and its pin, and no pin behind it cuts into its minutes" {
  [apologies, budget, hiring] = running().order else never
  orders: List<(List<Place>, Bool)> = [
    ([budget, hiring, apologies], true),
    ([apologies, budget, place("hiring", "10:10")], true),
    ([apologies, budget, place("hiring", "10:09")], false),
    ([apologies, hiring, budget], false),
    ([apologies, place("budget"), hiring], false),
    ([apologies, hiring], false),
  ]

  for (order, is_fair) in orders { expect may_save(Meeting { ..running(), order }) == is_fair }
}

test "a started topic isn't removed or given other minutes" {
  before = started_sample()
  for (id, is_fair) in [("apologies", true), ("budget", false), ("hiring", true)] {
    expect is_allowed("bo", before: before, db => put_topic(edit db, id, "bo", ideal: 20))
      == is_fair
    expect is_allowed("bo", before: before, db => db.topics.remove(("m", id))) == is_fair
  }
}

// ## The running order

test "the running order passes over a removed topic and a repeat, and puts new topics last" {
  audit = Place { topic_id: "c", pin: Pin { at: clock("10:30"), visitor: "Dana" } }
  removed = Place { topic_id: "x", pin: Pin { at: clock("10:40"), visitor: "" } }
  [a, b, c, d] = ["a", "b", "c", "d"].map(topic_id => Place { topic_id }) else never
  meeting = Meeting { ..chaired_by("ann"), order: [audit, removed, b, c] }
  expect meeting.places(["a", "b", "c", "d"]) == [audit, b, a, d]
  expect meeting.places([]).is_empty()
}
