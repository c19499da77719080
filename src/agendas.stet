// What the people in a meeting see of it.
import server/backend { User }
import ../share/agenda { Agenda }
import ./access
import ./account { name_of }
import ./state { State }

export query get(user: User, db: State, id: Text) -> Agenda { agenda_for(db, user, id) }

pub fn agenda_for(db: State, user: User, id: Str) -> Agenda {
  meeting = access.meeting(db, user, id)
  Agenda {
    id,
    details: meeting.details,
    zone: meeting.zone,
    starts_at: meeting.starts_at,
    chair: name_of(db, meeting.chair_id),
    is_chair: access.is_chair(user, meeting),
  }
}
