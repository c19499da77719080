// What's refused once the chair has started a meeting, and why. In each of these, `id` is the
// meeting's.
import calls
import server/backend { User }
import ../share/agenda { Agenda }
import ../share/details { MeetingDetails }
import ./access
import ./state { Meeting, Place, State }

// `outcome` ends the refusal, as in "it can't be removed".
pub fn check_unstarted(db: State, user: User, id: Str, topic_id: Str, outcome: Str) {
  if access.meeting(db, user, id).record.has_started(topic_id) {
    fail calls.invalid("“{title_of(db, user, id, topic_id)}” has already started, so {outcome}.")
  }
}

// `order` is as it would be after the move.
pub fn check_move(db: State, user: User, id: Str, order: [Place], moved_id: Str) {
  record = access.meeting(db, user, id).record
  fixed_id = record.in_the_way(order.map(place => place.topic_id), moved_id) else return
  outcome = if fixed_id == moved_id { "it can't be moved" } else { "nothing can move ahead of it" }
  check_unstarted(db, user, id, fixed_id, outcome)
}

pub fn check_hours(current: Agenda, wanted: MeetingDetails, now: Moment) {
  if not current.record.is_started() { return }
  if wanted.date != current.details.date or wanted.start != current.details.start {
    fail calls.invalid("This meeting has been started, so its date and start are fixed.")
  }

  // Otherwise the chair might be told to unpin a topic that has started.
  if wanted.finish_minute() <= current.minute_at(now) {
    fail calls.invalid("That meeting would already be over.", field: "finish")
  }
}

// A mutation that can alter the finish, the pins, the order or what's on calls this before it
// saves `wanted`.
pub fn check_room(db: State, user: User, id: Str, wanted: Meeting) {
  claim if succeeds { wanted.leaves_room() }

  early = match wanted.clash() {
    none => return
    some(:finish) => "the finish"
    some(:pin(topic_id)) => "“{title_of(db, user, id, topic_id)}” pinned"
  }

  (some(turn), some(end)) =
    (wanted.record.current(), wanted.record.planned_end()) else panic("only a turn has clashes")
  title = title_of(db, user, id, turn.topic_id)
  time = "{end / 60}:{(end % 60).zero_pad(2)}"
  fail calls.invalid("That would leave {early} before {time}, when “{title}” is planned to end.")
}

fn title_of(db: State, user: User, id: Str, topic_id: Str) -> Text {
  stored = db.topics.get((id, topic_id)) else panic("only a topic is started or placed")
  stored.read(access.reader(db, user, id))?.details.title else panic("a meeting owns its topics")
}
