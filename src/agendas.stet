// What the people in a meeting see of it.
import unicode
import server/backend { Now, User }
import ../share/agenda { Agenda, AgendaTopic, Attendee, PastMeeting }
import ./access
import ./account { name_of }
import ./state { Meeting, State }

export query get(user: User, db: State, id: Text) -> Agenda { agenda_for(db, user, id) }

// The user's meetings that aren't over, with the soonest first.
export query coming(user: User, db: State, now: Now) -> List<Agenda> {
  agendas_where(db, user, meeting => not meeting.is_over(now))
}

// The rest of them, with the latest first.
export query past(user: User, db: State, now: Now) -> List<PastMeeting> {
  agendas_where(db, user, meeting => meeting.is_over(now)).reversed().map(held => PastMeeting {
    id: held.id,
    title: held.details.title,
    date: held.details.date,
    chair: held.chair,
    topics: held.topics.size,
    dropped: held.dropped().size,
  })
}

fn agendas_where(db: State, user: User, is_wanted: fn(Meeting) -> Bool) -> List<Agenda> {
  ids = access.meeting_ids(db, user).filter(id => is_wanted(access.meeting(db, user, id)))
  ids.map(id => agenda_for(db, user, id)).sorted_by(it => it.starts_at)
}

pub fn agenda_for(db: State, user: User, id: Str) -> Agenda {
  meeting = access.meeting(db, user, id)
  is_chair = access.is_chair(user, meeting)
  Agenda {
    id,
    details: meeting.details,
    zone: meeting.zone,
    starts_at: meeting.starts_at,
    chair: name_of(db, meeting.chair_id),
    is_chair,
    invitation_code: if is_chair { some(meeting.invitation_code) } else { none },
    attendees: attendees_of(db, user, id, meeting),
    topics: topics_of(db, user, id, meeting),
  }
}

// The chair comes first, and then the others by name.
fn attendees_of(db: State, user: User, id: Str, meeting: Meeting) -> List<Attendee> {
  attendees = access.attendee_ids(db, user, id).map(person => Attendee {
    id: person,
    name: name_of(db, person),
    is_chair: person == meeting.chair_id,
    is_me: person == user.id,
  })

  attendees.sorted_by(person => (not person.is_chair, unicode.name_key(person.name)))
}

fn topics_of(db: State, user: User, id: Str, meeting: Meeting) -> List<AgendaTopic> {
  topics = access.topics(db, user, id)
  meeting.places(topics.keys()).map(place => {
    topic = topics.get(place.topic_id) else panic("only a topic has a place")
    AgendaTopic {
      id: place.topic_id,
      details: topic.details,
      pin: place.pin,
      owner: name_of(db, topic.owner_id),
      is_mine: topic.owner_id == user.id,
      may_remove: access.topic_refusal(user, meeting, topic, :remove) is none,
    }
  })
}
