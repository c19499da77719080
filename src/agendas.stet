// What the people in a meeting see of it.
import unicode
import server/backend { Now, User }
import ../share/agenda { Agenda, AgendaTopic, Attendee, PastMeeting }
import ../share/paging { Paged, page_of }
import ./access
import ./account { name_of }
import ./state { Meeting, Place, State, has_pins_in_order }

// Any colleague can add someone to any number of meetings, so a list of them comes in pages.
const coming_per_page = 12
const past_per_page = 500  // These are small, and their table searches one page at a time.

// The page and the mutations both get an agenda from this, so its claims hold for all of them.
export query get(user: User, db: State, id: Text) -> Agenda {
  claim if succeeds { is_true_to(result, db, id) }
  claim if succeeds {
    has_pins_in_order(result.topics.map(place_of), result.details)
  }

  claim if succeeds and result.invitation_code is not none { db.meeting(id)?.chair_id == user.id }

  meeting = access.meeting(db, user, id)
  is_chair = access.is_chair(user, meeting)
  Agenda {
    id,
    details: meeting.details,
    zone: meeting.zone,
    starts_at: meeting.starts_at,
    chair: name_of(db, meeting.chair_id),
    is_chair,
    invitation_code: if is_chair { some(meeting.invitation_code) } else { none },
    attendees: attendees_of(db, user, id, meeting),
    topics: topics_of(db, user, id, meeting),
    record: meeting.record,
  }
}

// The user's meetings that aren't over, with the soonest first.
export query coming(user: User, db: State, now: Now, page: Int) -> Paged<Agenda> {
  claim if succeeds {
    every shown in result.items { is_true_to(shown, db, shown.id) }
  }

  claim if succeeds { result.items.size <= coming_per_page }
  claim if succeeds {
    every shown in result.items {
      shown.invitation_code is none or db.meeting(shown.id)?.chair_id == user.id
    }
  }

  ids = page_of(ids_by_start(db, user, meeting => not meeting.is_over(now)), page, coming_per_page)
  Paged { items: ids.items.map(id => get(user, db, id)), page: ids.page, last_page: ids.last_page }
}

// The rest of them, with the latest first.
export query past(user: User, db: State, now: Now, page: Int) -> Paged<PastMeeting> {
  claim if succeeds { result.items.size <= past_per_page }

  latest_first = ids_by_start(db, user, meeting => meeting.is_over(now)).reversed()
  ids = page_of(latest_first, page, past_per_page)
  items = ids.items.map(id => summary_of(get(user, db, id), now))
  Paged { items, page: ids.page, last_page: ids.last_page }
}

fn ids_by_start(db: State, user: User, is_wanted: fn(Meeting) -> Bool) -> List<Text> {
  starts = access.meeting_ids(db, user).filter_map(id => {
    meeting = access.meeting(db, user, id)
    if is_wanted(meeting) { some((meeting.starts_at, id)) } else { none }
  })

  starts.sorted().map(((_, id)) => id)
}

fn summary_of(held: Agenda, now: Moment) -> PastMeeting {
  PastMeeting {
    id: held.id,
    title: held.details.title,
    date: held.details.date,
    chair: held.chair,
    topics: held.topics.size,
    dropped: held.dropped(now).size,
  }
}

// The agenda has the meeting's hours and record, and its topics in their running order with their
// own minutes.
pub spec fn is_true_to(shown: Agenda, db: State, id: Str) -> Bool {
  shown.id == id
    and db.meeting(id)?.details == shown.details
    and db.meeting(id)?.starts_at == shown.starts_at
    and db.meeting(id)?.record == shown.record
    and db.is_running_order(id, shown.topics.map(place_of))
    and every topic in shown.topics { db.topic(id, topic.id)?.details == topic.details }
}

pub fn place_of(topic: AgendaTopic) -> Place { Place { topic_id: topic.id, pin: topic.pin } }

// Only the chair can change a meeting's row (`State.rules`). So whatever anyone else adds, edits or
// removes, the topics that are there before and after keep their order and their pins.
pub proof fn topics_stay_put(before: State, after: State, id: Str, was: Agenda, next: Agenda) {
  require is_true_to(was, before, id) and is_true_to(next, after, id)
  require before.meetings.row(id) == after.meetings.row(id)
  claim every earlier in was.topics {
    every later in next.topics {
      if earlier.id == later.id { earlier.pin == later.pin }
    }
  }

  claim every first: Text {
    every second: Text {
      not (lists_ahead(was, first, second) and lists_ahead(next, second, first))
    }
  }
}

spec fn lists_ahead(shown: Agenda, first: Str, second: Str) -> Bool {
  any j in 0..shown.topics.size {
    any i in 0..j { shown.topics[i].id == first and shown.topics[j].id == second }
  }
}

// The chair comes first, and then the others by name.
fn attendees_of(db: State, user: User, id: Str, meeting: Meeting) -> List<Attendee> {
  attendees = access.attendee_ids(db, user, id).map(person => Attendee {
    id: person,
    name: name_of(db, person),
    is_chair: person == meeting.chair_id,
    is_me: person == user.id,
  })

  attendees.sorted_by(person => (not person.is_chair, unicode.name_key(person.name)))
}

fn topics_of(db: State, user: User, id: Str, meeting: Meeting) -> List<AgendaTopic> {
  topics = access.topics(db, access.reader(db, user, id))
  meeting.places(topics.keys()).map(place => {
    topic = topics.get(place.topic_id) else panic("only a topic has a place")
    AgendaTopic {
      id: place.topic_id,
      details: topic.details,
      pin: place.pin,
      owner: name_of(db, topic.owner_id),
      is_mine: topic.owner_id == user.id,
      may_remove: access.topic_refusal(user, meeting, topic, :remove) is none,
    }
  })
}
