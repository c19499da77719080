// The rules that every change has to pass, each in one function that `State.rules` calls. They can
// look inside anyone's rows, so the claim in main.stet keeps queries and mutations from calling
// them.
//
// A rule that says `keeps_rule` is checked on every save, and the `proved require` after it has it
// proved for every mutation too. One that says `guard_rule` is only checked.
import server/private_rows { Private }
import server/saved_state { Tx }
import ../share/record { Press, Record }
import ../share/timetable { Outcome }
import ./roles { Role }
import ./skipping
import ./state { Meeting, Place, Seat, State, Topic }

// ## Whose rows are whose

pub fn only_staff_name_others(before: State, after: State, edit tx: Tx) {
  holds = after.names.all_changes(before.names, (member_id, _, _) => member_id == tx.user_id)
    or tx.role >= Role.staff.rank()
  tx.guard_rule("only staff can set someone else's name", holds)
}

// A row with any other owner would be shut to its meeting's people, and perhaps open to others.
// Unlike the others, this returns whether it holds, and `State.rules` enforces that.
pub fn meeting_owns_its_rows(before: State, after: State) -> Bool {
  for_meetings = after.meetings.all_changes(before.meetings, (id, _, saved) => {
    saved is none or saved?.owner == id
  })

  for_meetings and after.topics.all_changes(before.topics, (key, _, saved) => {
    saved is none or saved?.owner == key.0
  })
}

// ## Who changes a topic

// A topic that's saved has to be the user's, and so does any that it replaces.
pub fn only_owner_writes_topic(before: State, after: State, edit tx: Tx) {
  holds = after.topics.all_changes(before.topics, (_, was, saved) => {
    saved is none or (is_owner(saved, tx.user_id) and (was is none or is_owner(was, tx.user_id)))
  })

  kept = tx.keeps_rule("only its owner adds a topic or changes its minutes", holds)
  proved require kept
}

pub fn only_attendees_touch_topics(before: State, after: State, edit tx: Tx) {
  holds = after.topics.all_changes(before.topics, (key, _, _) => {
    before.seats.has((key.0, tx.user_id))
  })

  kept = tx.keeps_rule("only the people in a meeting touch its topics", holds)
  proved require kept
}

pub fn only_owner_or_chair_removes_topic(before: State, after: State, edit tx: Tx) {
  holds = after.topics.all_changes(before.topics, (key, was, saved) => {
    saved is not none or is_owner(was, tx.user_id) or is_chair(before, key.0, tx.user_id)
  })

  kept = tx.keeps_rule("only its owner or the chair removes a topic", holds)
  proved require kept
}

// ## Who chairs a meeting, and who is in it

pub fn only_chair_changes_meeting(before: State, after: State, edit tx: Tx) {
  holds = after.meetings.all_changes(before.meetings, (id, was, _) => {
    if was is none { is_chair(after, id, tx.user_id) } else { is_chair(before, id, tx.user_id) }
  })

  kept = tx.keeps_rule("only the chair changes the order, the pins or the hours", holds)
  proved require kept
}

pub fn new_chair_is_not_disabled(before: State, after: State, edit tx: Tx) {
  holds = after.meetings.all_changes(before.meetings, (_, was, saved) => {
    (some(earlier), some(later)) = (opened(was), opened(saved)) else return true
    later.chair_id == earlier.chair_id or tx.members.get(later.chair_id)?.disabled != true
  })

  kept = tx.keeps_rule("the chair isn't handed to a disabled account", holds)
  proved require kept
}

pub fn only_chair_adds_or_removes_others(before: State, after: State, edit tx: Tx) {
  holds = after.seats.all_changes(before.seats, (key, _, _) => {
    key.1 == tx.user_id or is_chair(before, key.0, tx.user_id)
  })

  kept = tx.keeps_rule("only the chair adds or removes someone else", holds)
  proved require kept
}

pub fn getting_in_takes_link_or_chair(before: State, after: State, edit tx: Tx) {
  holds = after.seats.all_changes(before.seats, (key, was, saved) => {
    (none, some(seat)) = (was, saved) else return true
    is_new_meeting = not before.meetings.has(key.0)
    is_chair(before, key.0, tx.user_id)
      or (is_new_meeting and is_chair(after, key.0, tx.user_id))
      or gave_current_code(before, key.0, key.1, seat)
  })

  kept = tx.keeps_rule("nobody gets in without the current link or the chair", holds)
  proved require kept
}

fn gave_current_code(db: State, meeting_id: Str, person_id: Str, seat: Seat) -> Bool {
  meeting = opened(db.meetings.get(meeting_id)) else return false
  seat.code_given?.owner == person_id and opened(seat.code_given) == meeting.invitation_code
}

pub fn removing_someone_replaces_link(before: State, after: State, edit tx: Tx) {
  holds = after.seats.all_changes(before.seats, (key, _, saved) => {
    saved is not none or key.1 == tx.user_id or not has_same_link(before, after, key.0)
  })

  tx.guard_rule("removing someone replaces the link", holds)
}

fn has_same_link(before: State, after: State, meeting_id: Str) -> Bool {
  meeting = opened(after.meetings.get(meeting_id)) else return false
  opened(before.meetings.get(meeting_id))?.invitation_code == meeting.invitation_code
}

// ## What has already happened

pub fn past_agenda_stays_as_it_was(before: State, after: State, edit tx: Tx) {
  for_topics = after.topics.all_changes(before.topics, (key, _, _) => {
    not is_over(after.meetings.get(key.0), tx.now)
  })

  for_meetings = after.meetings.all_changes(before.meetings, (_, was, saved) => {
    not is_over(saved, tx.now) or has_same_plan(was, saved)
  })

  holds = for_topics and for_meetings
  kept = tx.keeps_rule("the agenda of a meeting that's over stays as it was", holds)
  proved require kept
}

// A record starts empty. A change leaves it alone, or adds or takes back one press, and counts
// that. Once the meeting is over, the only press is one that ends its last topic after a break.
pub fn record_changes_by_one_press(before: State, after: State, edit tx: Tx) {
  holds = after.meetings.all_changes(before.meetings, (_, was, saved) => {
    later = opened(saved)?.record else return true
    meeting = opened(was) else return later == Record()
    earlier = meeting.record
    is_fair_press = if meeting.is_over(tx.now) {
      is_press_after_break(meeting, later, tx.now)
    } else {
      meeting.starts_at <= tx.now
        and (later.is_one_ahead_of(earlier) or earlier.is_one_ahead_of(later))
    }

    later == earlier or (later.version - 1 == earlier.version and is_fair_press)
  })

  kept = tx.keeps_rule("a record changes by one press, in its meeting or after a break", holds)
  proved require kept
}

// ## Reopening after a break

// A meeting that has been over this long has had a break, as NOTES.md says. Don't use
// `reopening.shortest_break`, or a slip in that would pass these rules.
const promised_break = 15m

// Whether `later` is the meeting's record with one press, which ends its last topic at the finish.
fn is_press_after_break(meeting: Meeting, later: Record, now: Moment) -> Bool {
  meeting.is_over(now - promised_break)
    and meeting.record.current() is not none
    and later.is_one_ahead_of(meeting.record)
    and later.presses.last() == Press { minute: meeting.details.finish_minute(), turn: none }
}

// After a break, each started topic keeps what it took, even if the meeting is then left to run to
// a new finish.
pub fn break_keeps_times_taken(before: State, after: State, edit tx: Tx) {
  holds = after.meetings.all_changes(before.meetings, (_, was, saved) => {
    (some(earlier), some(later)) = (opened(was), opened(saved)) else return true
    not earlier.is_over(tx.now - promised_break) or earlier.record.presses.all(press => {
      turn = press.turn else return true
      final_outcome(later, turn.topic_id) == final_outcome(earlier, turn.topic_id)
    })
  })

  kept = tx.keeps_rule("a break doesn't change what a topic took", holds)
  proved require kept
}

fn final_outcome(meeting: Meeting, topic_id: Str) -> Outcome {
  finish = meeting.details.finish_minute()
  meeting.record.outcome_of(topic_id, finish, finish)
}

// ## Once a meeting has been started

pub fn started_meeting_keeps_start(before: State, after: State, edit tx: Tx) {
  holds = after.meetings.all_changes(before.meetings, (_, was, saved) => {
    (some(earlier), some(later)) = (opened(was), opened(saved)) else return true
    not earlier.record.is_started()
      or (later.details.date == earlier.details.date
        and later.details.start == earlier.details.start)
  })

  kept = tx.keeps_rule("a started meeting keeps its date and start", holds)
  proved require kept
}

pub fn started_topic_keeps_minutes(before: State, after: State, edit tx: Tx) {
  holds = after.topics.all_changes(before.topics, (key, was, saved) => {
    not has_started(after, key.0, key.1) or has_same_need(was, saved)
  })

  kept = tx.keeps_rule("a started topic isn't removed or given other minutes", holds)
  proved require kept
}

fn has_started(db: State, meeting_id: Str, topic_id: Str) -> Bool {
  opened(db.meetings.get(meeting_id)) is some(meeting) and meeting.record.has_started(topic_id)
}

fn has_same_need(was: Private<Topic>?, saved: Private<Topic>?) -> Bool {
  earlier = opened(was) else return true
  opened(saved)?.details.need == earlier.details.need
}

// The started topics keep their pins. Up to the last of them, a topic may only leave the order.
pub fn started_topic_keeps_place(before: State, after: State, edit tx: Tx) {
  holds = after.meetings.all_changes(before.meetings, (_, was, saved) => {
    (some(earlier), some(later)) = (opened(was), opened(saved)) else return true
    record = earlier.record
    (had, has) = (ids_not_waiting(earlier.order, record), ids_not_waiting(later.order, record))
    has == had.filter(id => has.has(id))
      and started_places(later.order, record) == started_places(earlier.order, record)
  })

  tx.guard_rule("a started topic keeps its place and its pin", holds)
}

fn ids_not_waiting(order: [Place], record: Record) -> List<Text> {
  ids = order.map(place => place.topic_id)
  ids[..record.first_waiting(ids)]
}

fn started_places(order: [Place], record: Record) -> List<Place> {
  order.filter(place => record.has_started(place.topic_id))
}

pub fn nothing_cuts_into_current_topic(before: State, after: State, edit tx: Tx) {
  holds = after.meetings.all_changes(before.meetings, (_, was, saved) => {
    has_same_plan(was, saved) or opened(saved)?.clash() is none
  })

  kept = tx.keeps_rule("no pin or finish cuts into the topic that's on", holds)
  proved require kept
}

// ## While nobody has started it

pub fn owed_topic_is_not_skipped(before: State, after: State, edit tx: Tx) {
  for_topics = after.topics.all_changes(before.topics, (key, _, _) => {
    skips_nothing(before, after, key.0, tx.now)
  })

  for_meetings = after.meetings.all_changes(before.meetings, (id, was, saved) => {
    has_same_plan(was, saved) or skips_nothing(before, after, id, tx.now)
  })

  holds = for_topics and for_meetings
  kept = tx.keeps_rule("a topic that's owed time isn't put into the past", holds)
  proved require kept
}

fn skips_nothing(before: State, after: State, meeting_id: Str, now: Moment) -> Bool {
  skipping.skipped_topic(before, after, private_rows.read_as(meeting_id), now) is none
}

// ## What several rules ask

fn is_owner(topic: Private<Topic>?, user_id: Str) -> Bool { opened(topic)?.owner_id == user_id }

fn is_chair(db: State, meeting_id: Str, user_id: Str) -> Bool {
  opened(db.meetings.get(meeting_id))?.chair_id == user_id
}

// `State.invariants` asks this.
pub fn is_chair_seated(db: State, meeting_id: Str) -> Bool {
  meeting = opened(db.meetings.get(meeting_id)) else return true
  db.seats.has((meeting_id, meeting.chair_id))
}

fn is_over(row: Private<Meeting>?, now: Moment) -> Bool {
  opened(row) is some(meeting) and meeting.is_over(now)
}

// Only the chair and the link may differ.
fn has_same_plan(was: Private<Meeting>?, saved: Private<Meeting>?) -> Bool {
  (some(earlier), some(later)) = (opened(was), opened(saved)) else return false
  later == Meeting { ..earlier, chair_id: later.chair_id, invitation_code: later.invitation_code }
}

fn opened<T: Owned + Copy>(row: Private<T>?) -> T? {
  stored = try row
  stored.read(private_rows.read_as(stored.owner))
}
