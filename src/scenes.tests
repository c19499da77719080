// The meeting that most scenes begin with, and the steps that they share.
import calls { Edit, ExportCall, Seen }
import test_tabs { BrowserTab }
import server/scenarios { TestClient, wait }
import ../share/agenda { Agenda, Stake }
import ../share/details { Pin, TopicDetails }
import ../share/sharing { need }
import ./account { joined }
import ./agendas
import ./arranging
import ./invitations
import ./meetings { clock, tomorrow }
import ./topics

// Ann chairs a meeting tomorrow from 10:00 to 11:00, and Bo and Cy are in it.
pub data Team { id: Text, ann: TestClient, bo: TestClient, cy: TestClient }

pub fn gather() -> Team {
  (ann, bo, cy) = (joined("ann"), joined("bo"), joined("cy"))
  team = Team { id: ann.send(Server.meetings.create("UTC", tomorrow("Review"))), ann, bo, cy }
  team.bo.send(Server.invitations.accept(team.id, team.code()))
  team.cy.send(Server.invitations.accept(team.id, team.code()))
  team
}

pub fn Team.agenda(self) -> Agenda { @ann.send(Server.agendas.get(@id)) }

pub fn Team.code(self) -> Text { @agenda().invitation_code else panic("Ann isn't the chair") }

pub fn Team.open(self, person: TestClient) -> BrowserTab { person.open_tab("/meetings/{@id}") }

// Lets time pass until this long after the meeting's start.
pub fn Team.wait_until(self, elapsed: Duration) {
  wait(@agenda().starts_at + elapsed - Clock.now())
}

pub fn topic(title: Str, minimum: Int, ideal: Int) -> TopicDetails {
  TopicDetails { title, note: "", need: need(minimum, ideal) }
}

// Returns the topic's id.
pub fn Team.add(self, owner: TestClient, title: Str, minimum: Int, ideal: Int) -> ignorable Text {
  owner.send(Server.topics.add(@id, topic(title, minimum, ideal)))
}

pub fn time_text(minute: Int) -> Text { "{minute / 60}:{(minute % 60).zero_pad(2)}" }

// Each topic as it stands now, as in "10:05 Budget 20" or "Hiring is 5 short".
pub fn Team.times(self) -> List<Text> {
  @agenda().lines(Clock.now()).map(line => {
    title = line.topic.details.title
    match line.outcome {
      :timed(slot) => "{time_text(slot.start)} {title} {slot.minutes}"
      :dropped(short_by) => "{title} is {short_by} short"
      :on(slot) => "{time_text(slot.start)} {title} {slot.minutes}, on"
      :done(slot) => "{time_text(slot.start)} {title} took {slot.minutes}"
      :not_reached => "{title} isn't reached"
    }
  })
}

// The call that pins a topic which has no pin yet.
pub fn pinning(id: Str, topic_id: Str, at: Str, visitor: Str = "") -> ExportCall<Pin?> {
  Server.arranging.set_pin(id, topic_id, Edit<Pin?>.of(none, Pin { at: clock(at), visitor }))
}

pub fn Team.pin(self, topic_id: Str, at: Str, visitor: Str = "") {
  _ = @ann.send(pinning(@id, topic_id, at, visitor))
}

// The call that removes a topic, from someone who saw it with these details and this pin.
pub fn removing(id: Str, topic_id: Str, details: TopicDetails, pin: Pin? = none) -> ExportCall<()> {
  Server.topics.remove(id, Seen.of(Stake { topic_id, details, pin }))
}

// The call that deletes a meeting, from someone who saw no topics in it.
pub fn deleting_empty(id: Str) -> ExportCall<()> {
  Server.meetings.delete(id, Seen.of(List<Stake>()))
}
