// The meeting that most scenes begin with, and the steps that they share.
import test_tabs { BrowserTab }
import server/scenarios { TestClient }
import ../share/agenda { Agenda }
import ./account { joined }
import ./agendas
import ./invitations
import ./meetings { tomorrow }

// Ann chairs a meeting tomorrow from 10:00 to 11:00, and Bo and Cy are in it.
pub data Team { id: Text, ann: TestClient, bo: TestClient, cy: TestClient }

pub fn gather() -> Team {
  (ann, bo, cy) = (joined("ann"), joined("bo"), joined("cy"))
  team = Team { id: ann.send(Server.meetings.create("UTC", tomorrow("Review"))), ann, bo, cy }
  team.bo.send(Server.invitations.accept(team.id, team.code()))
  team.cy.send(Server.invitations.accept(team.id, team.code()))
  team
}

pub fn Team.agenda(self) -> Agenda { @ann.send(Server.agendas.get(@id)) }

pub fn Team.code(self) -> Text { @agenda().invitation_code else panic("Ann isn't the chair") }

pub fn Team.open(self, person: TestClient) -> BrowserTab { person.open_tab("/meetings/{@id}") }
