// Who may see and do what. Queries and mutations get their rows from these functions, and don't
// test the user themselves.
import calls
import server/backend { User }
import server/private_rows { Reader }
import ../share/details { MeetingDetails }
import ./state { Meeting, State, Topic, go_up }

// A stranger gets the same answer as for a meeting that doesn't exist.
const no_such_meeting = "That meeting has been deleted, or you aren't in it."

// Only the people in a meeting can look inside its rows.
pub fn reader(db: State, user: User, id: Str) -> Reader {
  claim succeeds == db.seats.has((id, user.id))
  claim if succeeds { result.owner == id }

  if not is_in(db, user, id) { fail calls.not_found(no_such_meeting) }
  private_rows.read_as(id)
}

// ## Meetings

pub fn meeting(db: State, user: User, id: Str) -> Meeting {
  stored = db.meetings.get(id) else fail calls.not_found(no_such_meeting)
  stored.read(reader(db, user, id)) else panic("a meeting owns its row")
}

pub fn check_open(saved: Meeting, now: Moment) {
  if saved.is_over(now) {
    fail calls.forbidden("This meeting is over, so its agenda can't be changed.")
  }
}

pub fn meeting_ids(db: State, user: User) -> List<Text> {
  db.seats.all_with_key(it => it.person, user.id).keys().map(((meeting_id, _)) => meeting_id)
}

pub fn is_chair(user: User, saved: Meeting) -> Bool { saved.chair_id == user.id }

pub fn is_in(db: State, user: User, id: Str) -> Bool { db.seats.has((id, user.id)) }

pub fn chaired_meeting(db: State, user: User, id: Str) -> Meeting {
  found = meeting(db, user, id)
  if not is_chair(user, found) { fail calls.forbidden("Only the chair can do that.") }
  found
}

pub fn meeting_to_arrange(db: State, user: User, id: Str, now: Moment) -> Meeting {
  found = chaired_meeting(db, user, id)
  check_open(found, now)
  found
}

// Returns all that a link shares, which is the meeting's details, its zone and its chair's id.
pub fn invitation(db: State, id: Str, code: Str) -> (MeetingDetails, Text, Text) {
  claim succeeds
    == (db.meetings.get(id) is some(row)
      and row.read(private_rows.read_as(id))?.invitation_code == code)

  if db.meetings.get(id) is some(stored)
      and stored.read(private_rows.read_as(id)) is some(found)
      and found.invitation_code == code {
    return (found.details, found.zone, found.chair_id)
  }

  fail calls.not_found("That link no longer works. Ask the chair for a new one.")
}

pub fn attendee_ids(db: State, user: User, id: Str) -> List<Text> {
  if not is_in(db, user, id) { return [] }
  db.seats.all().under(id).keys().map(((_, person)) => person)
}

// Everyone else in the user's meetings. There's no wider directory, since anyone may sign up.
pub fn colleague_ids(db: State, user: User) -> List<Text> {
  everyone = meeting_ids(db, user).flat_map(id => attendee_ids(db, user, id))
  Set.of(everyone.filter(person => person != user.id)).into_list()
}

// ## Topics

pub type TopicAction = update | remove

// The first row that matches wins.
table topic_rules(action: TopicAction, is_owner: Bool, is_chairing: Bool) -> Str? {
  _       | true  | _    => none
  :update | false | _    => "Only a topic's owner can change it."
  :remove | false | true => none
  :remove | false | _    => "Only its owner or the chair can remove a topic."
}

// Returns why the user may not do this, or none if they may. The agenda asks this too, so the page
// offers only what the server would allow.
pub fn topic_refusal(user: User, its_meeting: Meeting, saved: Topic, action: TopicAction) -> Str? {
  topic_rules(action, is_owner: saved.owner_id == user.id, is_chairing: is_chair(user, its_meeting))
}

pub fn topic(
  db: State,
  user: User,
  id: Str,
  topic_id: Str,
  action: TopicAction,
  now: Moment,
) -> Topic {
  its_meeting = meeting(db, user, id)
  check_open(its_meeting, now)
  stored = db.topics.get((id, topic_id)) else fail calls.not_found("That topic has been removed.")
  saved = stored.read(reader(db, user, id)) else panic("a meeting owns its topics")
  if topic_refusal(user, its_meeting, saved, action) is some(reason) {
    fail calls.forbidden(reason)
  }

  saved
}

// A meeting's topics by their ids, in the order that they were added.
pub fn topics(db: State, attendee: Reader) -> Map<Text, Topic> {
  claim if succeeds { go_up(result.keys()) }
  claim if succeeds {
    every topic_id: Text { result.get(topic_id) == db.topic(attendee.owner, topic_id) }
  }

  id = attendee.owner
  rows = db.topics.all().under(id).to_list()

  // The walk has just this meeting's rows, so the order of their keys is that of the topics' ids.
  prove every row in rows { row.0.0 == id }
  prove every topic_id: Text {
    db.topics.row((id, topic_id)) is none or any row in rows { row.0.1 == topic_id }
  }

  prove go_up(rows.map(row => row.0.1))

  var found = Map<Text, Topic>()
  for at, (key, stored) in rows {
    invariant found.keys() == rows[..at].map(row => row.0.1)
    invariant every topic_id, saved in found { db.topic(id, topic_id) == saved }

    found[key.1] = stored.read(attendee) else panic("a meeting owns its topics")
  }

  found
}
