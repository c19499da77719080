// What the server saves, and the rules that it follows. Rows are held in memory, and each change is
// synced to a log on disk before the reply is sent.
import server/members
import server/private_rows { Private }
import server/saved_state
import server/store
import ../share/details { MeetingDetails, Pin, TopicDetails }
import ../share/record { Clash, Record }
import ../share/timetable
import ./roles { Role }
import ./rules

// A form shows the message that follows each `where`.
pub type UserName = Text
  where not it.is_blank() and it.char_count() <= 100, "Enter a name of up to 100 characters."

// A topic holds just what its owner decides. Its place and its pin are the chair's, so they're in
// the meeting.
pub data Topic { owner_id: Text, details: TopicDetails }

pub data Place { topic_id: Text, pin: Pin? = none }

pub data Meeting {
  chair_id: Text,
  details: MeetingDetails,
  zone: Text,  // The times in `details` are on this zone's clocks.
  starts_at: Moment,
  invitation_code: Text,

  // The topics as the chair last arranged them. Those added since come after these, and one that
  // has been removed since is passed over.
  order: List<Place> = [],
  record: Record = Record(),
} where has_pins_in_order(order, details)

pub fn has_pins_in_order(order: [Place], details: MeetingDetails) -> Bool {
  pins = order.map(place => place.pin?.minute())
  timetable.are_in_order(pins, details.start_minute(), details.finish_minute())
}

pub fn Meeting.is_over(self, now: Moment) -> Bool { now >= @starts_at + 1m * @details.minutes() }

pub fn Meeting.clash(self) -> Clash? {
  claim (result is none) == @leaves_room()

  pins = @order.map(place => place.pin?.minute())
  @record.clash(@order.map(place => place.topic_id), pins, @details.finish_minute())
}

// Neither the finish nor a waiting topic's pin is before the planned end of the topic that's on.
pub spec fn Meeting.leaves_room(self) -> Bool {
  latest = @record.presses.last() else return true
  turn = latest.turn else return true
  end = latest.minute + turn.minutes
  end <= @details.finish_minute() and every at in 0..@order.size {
    if @order[at].pin is some(pin) and @record.is_waiting(@order.map(place => place.topic_id), at) {
      end <= pin.minute()
    }
  }
}

// Only the order and the record may differ.
pub spec fn Meeting.has_same_terms(self, other: Meeting) -> Bool {
  (@chair_id, @details, @zone, @starts_at, @invitation_code)
    == (other.chair_id, other.details, other.zone, other.starts_at, other.invitation_code)
}

// Gives each of the meeting's topics its place. `topic_ids` is in the order that they were added.
pub fn Meeting.places(self, topic_ids: [Text]) -> List<Place> {
  proved require go_up(topic_ids)

  // Each topic is there once, with its own pin, and nothing else is.
  claim result.all_distinct(place => place.topic_id)
  claim every id in topic_ids {
    any place in result { place.topic_id == id }
  }

  claim every place in result {
    topic_ids.has(place.topic_id) and place.pin == @pin_of(place.topic_id)
  }

  claim every j in 0..result.size {
    every i in 0..j { @is_ahead(result[i].topic_id, result[j].topic_id) }
  }

  // So whatever has been added or removed, the times can still be worked out.
  claim has_pins_in_order(result, @details)

  // First come the topics that the chair has placed, and that are still there.
  var places = List<Place>(), waiting = Set.of(topic_ids)
  for at, place in @order {
    invariant every id: Text {
      waiting.has(id) == (topic_ids.has(id) and @rank_of(id) >= at)
    }

    invariant every id in topic_ids {
      waiting.has(id) or any it in places { it.topic_id == id }
    }

    invariant every it in places {
      topic_ids.has(it.topic_id) and @rank_of(it.topic_id) < at and it.pin == @pin_of(it.topic_id)
    }

    invariant every j in 0..places.size {
      every i in 0..j { @rank_of(places[i].topic_id) < @rank_of(places[j].topic_id) }
    }

    if waiting.swap_remove(place.topic_id) { places.push(place) }
  }

  // Then come those that were added since.
  for at, topic_id in topic_ids {
    invariant every k in 0..topic_ids.size {
      (k >= at and waiting.has(topic_ids[k])) or any it in places { it.topic_id == topic_ids[k] }
    }

    invariant every it in places {
      topic_ids.has(it.topic_id) and it.pin == @pin_of(it.topic_id)
    }

    invariant every it in places {
      every k in at..topic_ids.size {
        @rank_of(it.topic_id) < @order.size or it.topic_id < topic_ids[k]
      }
    }

    invariant every j in 0..places.size {
      every i in 0..j { @is_ahead(places[i].topic_id, places[j].topic_id) }
    }

    if waiting.has(topic_id) { places.push(Place { topic_id }) }
  }

  places
}

pub spec fn go_up(ids: [Text]) -> Bool {
  every j in 0..ids.size {
    every i in 0..j { ids[i] < ids[j] }
  }
}

pub spec fn Meeting.pin_of(self, topic_id: Str) -> Pin? { @order.get(@rank_of(topic_id))?.pin }

// The topics that the chair has placed come first, and then the others by their ids. So which of
// two topics is ahead doesn't depend on what others there are.
pub spec fn Meeting.is_ahead(self, first: Str, second: Str) -> Bool {
  @rank_of(first) < @rank_of(second) or (@rank_of(first) == @rank_of(second) and first < second)
}

spec fn Meeting.rank_of(self, topic_id: Str) -> Int {
  @order.find_where(place => place.topic_id == topic_id) else @order.size
}

// A person has a seat in each meeting that they're in.
pub data Seat {
  since: Moment,

  // The code that they gave, if they came by a link. `State.rules` can't see a request, so it looks
  // here. Any query can read a seat, so this is private, and its owner is the person.
  code_given: Private<Text>? = none,
}

pub data SeatIndexes { person: store.Index<Text> }

pub SeatIndexes is store.Indexes<(Text, Text), Seat> {
  fn add_keys(edit self, key: (Text, Text), _seat: Seat) { @person.add(key.1) }
}

// The owner of each private row is its meeting's id.
pub type State {
  // By user id. Show these to others, and not email addresses.
  pub names: store.Table<Text, UserName> = store.Table(),
  pub meetings: store.Table<Text, Private<Meeting>> = store.Table(),  // by id

  // By meeting id and topic id. A later topic's id sorts after an earlier one's.
  pub topics: store.Table<(Text, Text), Private<Topic>> = store.Table(),

  // By meeting id and user id.
  pub readonly seats: store.Table<(Text, Text), Seat, store.InMemory, SeatIndexes> = store.Table(),
}

pub State is store.Tables

// A seat opens its meeting's rows at once, before `State.rules` has seen it. So the claim in
// main.stet limits who calls this.
pub fn State.add_seat(edit self, id: Str, person_id: Str, take seat: Seat) {
  @seats.put((id, person_id), seat)
}

pub fn State.remove_seat(edit self, id: Str, person_id: Str) { @seats.remove((id, person_id)) }

pub fn State.remove_seats(edit self, id: Str) { _ = @seats.remove_range(:under(id)) }

// Claims read the private rows with these.
pub spec fn State.meeting(self, id: Str) -> Meeting? {
  (try @meetings.row(id)).read(private_rows.read_as(id))
}

pub spec fn State.topic(self, id: Str, topic_id: Str) -> Topic? {
  (try @topics.row((id, topic_id))).read(private_rows.read_as(id))
}

// Whether these places are a meeting's topics, each once, in its order and with their own pins.
pub spec fn State.is_running_order(self, id: Str, places: [Place]) -> Bool {
  meeting = @meeting(id) else return false
  has_each_topic = every topic_id: Text {
    @topic(id, topic_id) is none or any place in places { place.topic_id == topic_id }
  }

  has_own_pins = every place in places {
    @topic(id, place.topic_id) is not none and place.pin == meeting.pin_of(place.topic_id)
  }

  is_in_order = every j in 0..places.size {
    every i in 0..j { meeting.is_ahead(places[i].topic_id, places[j].topic_id) }
  }

  has_each_topic and places.all_distinct(place => place.topic_id) and has_own_pins and is_in_order
}

// Whether just this meeting's order or record has changed, before its finish, leaving room for the
// topic that's on.
pub spec fn State.is_rearranged(self, before: State, id: Str, now: Moment) -> Bool {
  (some(was), some(saved)) = (before.meeting(id), @meeting(id)) else return false
  @meetings.differs_only_at(before.meetings, id)
    and saved.has_same_terms(was)
    and not was.is_over(now)
    and saved.leaves_room()
}

pub const database = saved_state.Database<State>.new()

// Users sign in with an email address that they've shown is theirs. Their session is in a cookie.
pub const store_options: saved_state.Options = saved_state.Options {
  members: members.Options {
    token_transport: :cookie,
    names: :confirmed_emails,
    // So that an admin who leaves can be removed by another. Any admin can then demote or disable
    // the rest, so say that in your README.
    top_role: Role.admin.rank(),
  },
}

pub State is saved_state.Stored {
  keeps_members = true
  keeps_jobs = true
  staff_role = Role.staff.rank()  // The lowest rank for an export that takes `Staff`.

  // This runs after every change, whichever mutation, job or sign-up made it. If a rule is broken,
  // nothing is saved. To add a rule, copy one in rules.stet, call it here, and test it in
  // state.tests.
  fn rules(before: State, after: State, edit tx: saved_state.Tx) {
    // A new table won't compile until it's listed here, so that it isn't left without a rule.
    State { names: _, meetings: _, topics: _, seats: _ } = after

    // Whose rows are whose
    rules.only_staff_name_others(before, after, edit tx)
    meeting_owns_its_rows = rules.meeting_owns_its_rows(before, after)
    kept = tx.keeps_rule("a meeting owns its row and its topics", meeting_owns_its_rows)
    proved require kept  // Without one of these here, Stet wouldn't pass on those in rules.stet.

    // Who changes a topic
    rules.only_owner_writes_topic(before, after, edit tx)
    rules.only_attendees_touch_topics(before, after, edit tx)
    rules.only_owner_or_chair_removes_topic(before, after, edit tx)

    // Who chairs a meeting, and who is in it
    rules.only_chair_changes_meeting(before, after, edit tx)
    rules.new_chair_is_not_disabled(before, after, edit tx)
    rules.only_chair_adds_or_removes_others(before, after, edit tx)
    rules.getting_in_takes_link_or_chair(before, after, edit tx)
    rules.removing_someone_replaces_link(before, after, edit tx)

    // What has already happened
    rules.past_agenda_stays_as_it_was(before, after, edit tx)
    rules.record_changes_by_one_press(before, after, edit tx)

    // Reopening after a break
    rules.break_keeps_times_taken(before, after, edit tx)

    // Once a meeting has been started
    rules.started_meeting_keeps_start(before, after, edit tx)
    rules.started_topic_keeps_minutes(before, after, edit tx)
    rules.started_topic_keeps_place(before, after, edit tx)
    rules.nothing_cuts_into_current_topic(before, after, edit tx)

    // While nobody has started it. The times can't be worked out with a misfiled row, which has
    // been refused above.
    if meeting_owns_its_rows { rules.owed_topic_is_not_skipped(before, after, edit tx) }
  }

  fn invariants(before: State, after: State, edit checks: saved_state.Checks) {
    State { meetings, topics, seats, .. } = after

    chairs_are_seated =
      meetings.all_changes(before.meetings, (id, _, _) => { rules.is_chair_seated(after, id) })

    chairs_stay =
      seats.all_changes(before.seats, (key, _, _) => rules.is_chair_seated(after, key.0))
    checks.guard_rule("the chair is always in the meeting", chairs_are_seated and chairs_stay)

    topics_belong =
      topics.all_changes(before.topics, (key, _, saved) => saved is none or meetings.has(key.0))
    seats_belong =
      seats.all_changes(before.seats, (key, _, saved) => saved is none or meetings.has(key.0))
    checks.guard_rule("every topic and seat belongs to a meeting", topics_belong and seats_belong)

    nothing_left = meetings.all_changes(before.meetings, (id, _, saved) => {
      saved is not none or (topics.count_under(id) == 0 and seats.count_under(id) == 0)
    })

    checks.guard_rule("a deleted meeting leaves nothing behind", nothing_left)
  }
}
