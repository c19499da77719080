// All the steps that the tests of meetings share. A step that only one file needs stays private
// there. The starter's are apart: `play` is in main.tests, and users come from account.tests and
// people.tests. A scene starts on Monday 2027-03-01, just after 09:00 UTC.
import calls { CallErrorKind, Edit, ExportCall, Seen }
import sim
import tasks
import test_tabs { BrowserTab, css }
import time
import server/scenarios { Call, TestClient, wait }
import ../share/agenda { Agenda, AgendaTopic, Stake }
import ../share/clock { ClockTime }
import ../share/details { MeetingDetails, Pin, TopicDetails }
import ../share/sharing { need }
import ./account { joined }
import ./agendas
import ./arranging
import ./invitations
import ./meetings
import ./presses
import ./topics

// ## What people type

pub fn clock(text: Str) -> ClockTime { time.TimeOfDay.parse(text) else panic("that isn't a time") }

pub fn on_day(day: Str, title: Str, start: Str = "10:00", finish: Str = "11:00") -> MeetingDetails {
  date = time.Date.parse(day) else panic("that isn't a date")
  MeetingDetails { title, location: "Room 2", date, start: clock(start), finish: clock(finish) }
}

pub fn tomorrow(title: Str, start: Str = "10:00", finish: Str = "11:00") -> MeetingDetails {
  on_day("2027-03-02", title, start, finish)
}

pub fn topic(title: Str, minimum: Int, ideal: Int) -> TopicDetails {
  TopicDetails { title, note: "", need: need(minimum, ideal) }
}

pub fn pin_at(at: Str, visitor: Str = "") -> Pin { Pin { at: clock(at), visitor } }

pub fn time_text(minute: Int) -> Text { "{minute / 60}:{(minute % 60).zero_pad(2)}" }

// Minutes are drawn in fives, so that a topic often starts or ends at the very time of a change.
pub fn draw_minutes(from: Int, through: Int) -> Int {
  from + 5 * Sim.below((through - from) / 5 + 1)
}

pub fn draw_topic(title: Str) -> TopicDetails {
  minimum = draw_minutes(5, 20)
  topic(title, minimum, minimum + draw_minutes(0, 20))
}

// ## Meetings to begin with

// Ann chairs a meeting tomorrow from 10:00 to 11:00, and Bo and Cy are in it.
pub data Team { id: Text, ann: TestClient, bo: TestClient, cy: TestClient }

pub fn gather() -> Team {
  (ann, bo, cy) = (joined("ann"), joined("bo"), joined("cy"))
  team = Team { id: ann.send(Server.meetings.create("UTC", tomorrow("Review"))), ann, bo, cy }
  team.bo.send(Server.invitations.accept(team.id, team.code()))
  team.cy.send(Server.invitations.accept(team.id, team.code()))
  team
}

// Bo's A and B fill 55 minutes of the hour, so F has dropped off.
pub fn with_f_dropped() -> Team {
  team = gather()
  for (title, minutes) in [("A", 30), ("B", 25), ("F", 10)] {
    team.add(team.bo, title, minutes, minutes)
  }

  team
}

// Bo has A, B and D, and Cy has C and V, which is pinned at 10:30.
pub fn five_topics() -> Team {
  team = gather()
  team.add(team.bo, "A", 5, 10)
  team.add(team.bo, "B", 10, 20)
  team.add(team.cy, "C", 5, 15)
  team.add(team.cy, "V", 10, 20)
  team.pin("V", "10:30")
  team.add(team.bo, "D", 5, 15)
  team
}

pub fn five_topics_pressed_at(minutes: [Int]) -> Team {
  team = five_topics()
  press_at(team, minutes)
  team
}

// A is done, and B has been on since 10:08. It's planned to end at 10:22.
pub fn with_b_on(elapsed: Duration) -> Team {
  team = five_topics_pressed_at([4, 8])
  team.wait_until(elapsed)
  team
}

// ## Steps that have to work

// Lets time pass until this long after the meeting's start.
pub fn Team.wait_until(self, elapsed: Duration) {
  wait(@agenda().starts_at + elapsed - Clock.now())
}

// Returns the topic's id.
pub fn Team.add(self, owner: TestClient, title: Str, minimum: Int, ideal: Int) -> ignorable Text {
  owner.send(Server.topics.add(@id, topic(title, minimum, ideal)))
}

pub fn Team.pin(self, title: Str, at: Str, visitor: Str = "") {
  _ = @ann.send(pinning(self, title, at, visitor))
}

// Ann presses Next at each of these minutes past ten.
pub fn press_at(team: Team, minutes: [Int]) {
  for minute in minutes {
    if Clock.now() < team.agenda().starts_at + 1m * minute { team.wait_until(1m * minute) }
    team.ann.send(pressing_next(team))
  }
}

// ## Calls to send
// Each is what a screen that's up to date would send. To have it go stale, send it later.

pub fn resizing(team: Team, title: Str, minimum: Int, ideal: Int) -> ExportCall<TopicDetails> {
  saved = titled(team, title)
  Server.topics.update(team.id, saved.id, Edit.of(saved.details, topic(title, minimum, ideal)))
}

pub fn removing(team: Team, title: Str) -> ExportCall<()> {
  Server.topics.remove(team.id, Seen.of(titled(team, title).stake()))
}

// Above none, the topic goes last.
pub fn moving(team: Team, title: Str, above: Str?) -> ExportCall<()> {
  Server.arranging.move(team.id, titled(team, title).id, above.map(it => titled(team, it).id))
}

// With no time, this unpins the topic.
pub fn pinning(team: Team, title: Str, at: Str?, visitor: Str = "") -> ExportCall<Pin?> {
  saved = titled(team, title)
  pin = at.map(it => pin_at(it, visitor))
  Server.arranging.set_pin(team.id, saved.id, Edit.of(saved.pin, pin))
}

pub fn rescheduling(team: Team, details: MeetingDetails) -> ExportCall<MeetingDetails> {
  Server.meetings.update(team.id, Edit.of(team.agenda().details, details))
}

pub fn finishing(team: Team, finish: Str) -> ExportCall<MeetingDetails> {
  rescheduling(team, tomorrow("Review", finish: finish))
}

// The call that deletes a meeting, from someone who saw no topics in it.
pub fn deleting_empty(id: Str) -> ExportCall<()> {
  Server.meetings.delete(id, Seen.of(List<Stake>()))
}

pub fn pressing_next(team: Team) -> ExportCall<()> {
  Server.presses.next(team.id, team.agenda().record.version)
}

pub fn pressing_undo(team: Team) -> ExportCall<()> {
  Server.presses.undo(team.id, team.agenda().record.version)
}

pub fn taking(team: Team, title: Str) -> ExportCall<()> {
  Server.presses.take_now(team.id, team.agenda().record.version, titled(team, title).id)
}

// ## What came of it

pub fn Team.agenda(self) -> Agenda { @ann.send(Server.agendas.get(@id)) }

pub fn Team.code(self) -> Text { @agenda().invitation_code else panic("Ann isn't the chair") }

pub fn titled(team: Team, title: Str) -> AgendaTopic {
  team.agenda().topics.first_where(it => it.details.title == title) else panic("no such topic")
}

// Each topic as it stands now, as in "10:05 Budget 20" or "Hiring is 5 short".
pub fn Team.times(self) -> List<Text> {
  @agenda().lines(Clock.now()).map(line => {
    title = line.topic.details.title
    match line.outcome {
      :timed(slot) => "{time_text(slot.start)} {title} {slot.minutes}"
      :dropped(short_by) => "{title} is {short_by} short"
      :on(slot) => "{time_text(slot.start)} {title} {slot.minutes}, on"
      :done(slot) => "{time_text(slot.start)} {title} took {slot.minutes}"
      :not_reached => "{title} isn't reached"
    }
  })
}

// Each press, as in "10:04 A 7", or just "10:26" if it started nothing.
pub fn recorded(team: Team) -> List<Text> {
  shown = team.agenda()
  shown.record.presses.map(press => {
    time = "10:{(press.minute - 600).zero_pad(2)}"
    turn = press.turn else return time
    topic = shown.topics.first_where(it => it.id == turn.topic_id) else panic("it was removed")
    "{time} {topic.details.title} {turn.minutes}"
  })
}

pub fn expect_times(team: Team, times: Str) { expect team.times().join("; ") == times }

// Sends these at once, in every order that the simulation tries, and returns each one's status.
// Make each with its sender's `new_call`.
pub fn race(racers: [Call]) -> List<Int> {
  replies = simulate(only: [], () => tasks.map_index(racers.size, i => racers[i].send()))
  replies.map(reply => reply.status())
}

// Returns none if the call is accepted.
pub fn refusal_of<T: Owned>(person: TestClient, call: ExportCall<T>) -> Text? {
  _ = person.send(call) catch e { return e.message }
  none
}

// The call is refused with these words, and changes nothing.
pub fn expect_refusal<T: Owned>(
  team: Team,
  person: TestClient,
  call: ExportCall<T>,
  why: Str,
  kind: CallErrorKind = :invalid,
) {
  was = team.agenda()
  expect person.send(call) fails e and e.kind == kind and e.message == why
  expect team.agenda() == was
}

pub const nothing_fits = "No waiting topic fits in the time that's left."
pub const only_the_chair = "Only the chair can do that."
pub const meeting_is_over = "This meeting is over, so its agenda can't be changed."
pub const out_of_date = "Another press came first, so that one changed nothing."

pub fn would_skip(title: Str) -> Text {
  "That change would put “{title}” in the past, and it's still owed time."
}

// ## Through the page

pub fn Team.open(self, person: TestClient) -> BrowserTab { person.open_tab("/meetings/{@id}") }

pub fn fill_topic(tab: BrowserTab, title: Str, minimum: Int, ideal: Int) {
  tab.type("Topic", title)
  tab.type("Minimum minutes", "{minimum}")
  tab.type("Ideal minutes", "{ideal}")
}

// Every line of the agenda, including its pins, its free time and its finish.
pub fn rows(tab: BrowserTab) -> List<Text> { tab.texts(css(".topic, .marker")) }

pub fn banner(tab: BrowserTab) -> List<Text> { tab.texts(css(".progress p")) }

pub fn buttons(tab: BrowserTab) -> List<Text> { tab.texts(css(".presses button")) }
