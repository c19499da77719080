// What the server saves, and the rules that it follows. Rows are held in memory, and each change is
// synced to a log on disk before the reply is sent.
import server/members
import server/private_rows { Private }
import server/saved_state
import server/store
import ../share/details { MeetingDetails, Pin, TopicDetails }
import ../share/record { Clash, Record }
import ../share/timetable
import ./roles { Role }
import ./rules

// A form shows the message that follows each `where`.
pub type UserName = Text
  where not it.is_blank() and it.char_count() <= 100, "Enter a name of up to 100 characters."

// A topic holds just what its owner decides. Its place and its pin are the chair's, so they're in
// the meeting.
pub data Topic { owner_id: Text, details: TopicDetails }

pub data Place { topic_id: Text, pin: Pin? = none }

pub data Meeting {
  chair_id: Text,
  details: MeetingDetails,
  zone: Text,  // The times in `details` are on this zone's clocks.
  starts_at: Moment,
  invitation_code: Text,

  // The topics as the chair last arranged them. Those added since come after these, and one that
  // has been removed since is passed over.
  order: List<Place> = [],
  record: Record = Record(),
} where has_pins_in_order(order, details)

pub fn has_pins_in_order(order: [Place], details: MeetingDetails) -> Bool {
  pins = order.map(place => place.pin?.minute())
  timetable.are_in_order(pins, details.start_minute(), details.finish_minute())
}

pub fn Meeting.is_over(self, now: Moment) -> Bool { now >= @starts_at + 1m * @details.minutes() }

pub fn Meeting.clash(self) -> Clash? {
  claim (result is none) == @leaves_room()

  pins = @order.map(place => place.pin?.minute())
  @record.clash(@order.map(place => place.topic_id), pins, @details.finish_minute())
}

// Neither the finish nor a waiting topic's pin is before the planned end of the topic that's on.
pub spec fn Meeting.leaves_room(self) -> Bool {
  latest = @record.presses.last() else return true
  turn = latest.turn else return true
  end = latest.minute + turn.minutes
  end <= @details.finish_minute() and every at in 0..@order.size {
    if @order[at].pin is some(pin) and @record.is_waiting(@order.map(place => place.topic_id), at) {
      end <= pin.minute()
    }
  }
}

// Only the order and the record may differ.
pub spec fn Meeting.has_same_terms(self, other: Meeting) -> Bool {
  (@chair_id, @details, @zone, @starts_at, @invitation_code)
    == (other.chair_id, other.details, other.zone, other.starts_at, other.invitation_code)
}

// Gives each of the meeting's topics its place. `topic_ids` is in the order that they were added.
pub fn Meeting.places(self, topic_ids: [Text]) -> List<Place> {
  proved require go_up(topic_ids)

  // Each topic is there once, with its own pin, and nothing else is.
  claim result.all_distinct(place => place.topic_id)
  claim every id in topic_ids {
    any place in result { place.topic_id == id }
  }

  claim every place in result {
    topic_ids.has(place.topic_id) and place.pin == @pin_of(place.topic_id)
  }

  claim every j in 0..result.size {
    every i in 0..j { @is_ahead(result[i].topic_id, result[j].topic_id) }
  }

  // So whatever has been added or removed, the times can still be worked out.
  claim has_pins_in_order(result, @details)

  // First come the topics that the chair has placed, and that are still there.
  var places = List<Place>(), waiting = Set.of(topic_ids)
  for at, place in @order {
    invariant every id: Text {
      waiting.has(id) == (topic_ids.has(id) and @rank_of(id) >= at)
    }

    invariant every id in topic_ids {
      waiting.has(id) or any it in places { it.topic_id == id }
    }

    invariant every it in places {
      topic_ids.has(it.topic_id) and @rank_of(it.topic_id) < at and it.pin == @pin_of(it.topic_id)
    }

    invariant every j in 0..places.size {
      every i in 0..j { @rank_of(places[i].topic_id) < @rank_of(places[j].topic_id) }
    }

    if waiting.swap_remove(place.topic_id) { places.push(place) }
  }

  // Then come those that were added since.
  for at, topic_id in topic_ids {
    invariant every k in 0..topic_ids.size {
      (k >= at and waiting.has(topic_ids[k])) or any it in places { it.topic_id == topic_ids[k] }
    }

    invariant every it in places {
      topic_ids.has(it.topic_id) and it.pin == @pin_of(it.topic_id)
    }

    invariant every it in places {
      every k in at..topic_ids.size {
        @rank_of(it.topic_id) < @order.size or it.topic_id < topic_ids[k]
      }
    }

    invariant every j in 0..places.size {
      every i in 0..j { @is_ahead(places[i].topic_id, places[j].topic_id) }
    }

    if waiting.has(topic_id) { places.push(Place { topic_id }) }
  }

  places
}

pub spec fn go_up(ids: [Text]) -> Bool {
  every j in 0..ids.size {
    every i in 0..j { ids[i] < ids[j] }
  }
}

pub spec fn Meeting.pin_of(self, topic_id: Str) -> Pin? { @order.get(@rank_of(topic_id))?.pin }

// The topics that the chair has placed come first, and then the others by their ids. So which of
// two topics is ahead doesn't depend on what others there are.
pub spec fn Meeting.is_ahead(self, first: Str, second: Str) -> Bool {
  @rank_of(first) < @rank_of(second) or (@rank_of(first) == @rank_of(second) and first < second)
}

spec fn Meeting.rank_of(self, topic_id: Str) -> Int {
  @order.find_where(place => place.topic_id == topic_id) else @order.size
}

// A person has a seat in each meeting that they're in.
pub data Seat {
  since: Moment,

  // The code that they gave, if they came by a link. `State.rules` can't see a request, so it looks
  // here. Any query can read a seat, so this is private, and its owner is the person.
  code_given: Private<Text>? = none,
}

pub data SeatIndexes { person: store.Index<Text> }

pub SeatIndexes is store.Indexes<(Text, Text), Seat> {
  fn add_keys(edit self, key: (Text, Text), _seat: Seat) { @person.add(key.1) }
}

// The owner of each private row is its meeting's id.
pub type State {
  // By user id. Show these to others, and not email addresses.
  pub names: store.Table<Text, UserName> = store.Table(),
  pub meetings: store.Table<Text, Private<Meeting>> = store.Table(),  // by id

  // By meeting id and topic id. A later topic's id sorts after an earlier one's.
  pub topics: store.Table<(Text, Text), Private<Topic>> = store.Table(),

  // By meeting id and user id.
  pub readonly seats: store.Table<(Text, Text), Seat, store.InMemory, SeatIndexes> = store.Table(),
}

pub State is store.Tables

// A seat opens its meeting's rows at once, before `State.rules` has seen it. So the claim in
// main.stet limits who calls this.
pub fn State.add_seat(edit self, id: Str, person_id: Str, take seat: Seat) {
  @seats.put((id, person_id), seat)
}

pub fn State.remove_seat(edit self, id: Str, person_id: Str) { @seats.remove((id, person_id)) }

pub fn State.remove_seats(edit self, id: Str) { _ = @seats.remove_range(:under(id)) }

// Claims read the private rows with these.
pub spec fn State.meeting(self, id: Str) -> Meeting? {
  (try @meetings.row(id)).read(private_rows.read_as(id))
}

pub spec fn State.topic(self, id: Str, topic_id: Str) -> Topic? {
  (try @topics.row((id, topic_id))).read(private_rows.read_as(id))
}

// Whether these places are a meeting's topics, each once, in its order and with their own pins.
pub spec fn State.is_running_order(self, id: Str, places: [Place]) -> Bool {
  meeting = @meeting(id) else return false
  has_each_topic = every topic_id: Text {
    @topic(id, topic_id) is none or any place in places { place.topic_id == topic_id }
  }

  has_own_pins = every place in places {
    @topic(id, place.topic_id) is not none and place.pin == meeting.pin_of(place.topic_id)
  }

  is_in_order = every j in 0..places.size {
    every i in 0..j { meeting.is_ahead(places[i].topic_id, places[j].topic_id) }
  }

  has_each_topic and places.all_distinct(place => place.topic_id) and has_own_pins and is_in_order
}

// Whether just this meeting's order or record has changed, before its finish, leaving room for the
// topic that's on.
pub spec fn State.is_rearranged(self, before: State, id: Str, now: Moment) -> Bool {
  (some(was), some(saved)) = (before.meeting(id), @meeting(id)) else return false
  @meetings.differs_only_at(before.meetings, id)
    and saved.has_same_terms(was)
    and not was.is_over(now)
    and saved.leaves_room()
}

pub const database = saved_state.Database<State>.new()

// Users sign in with an email address that they've shown is theirs. Their session is in a cookie.
pub const store_options: saved_state.Options = saved_state.Options {
  members: members.Options {
    token_transport: :cookie,
    names: :confirmed_emails,
    // So that an admin who leaves can be removed by another. Any admin can then demote or disable
    // the rest, so say that in your README.
    top_role: Role.admin.rank(),
  },
}

pub State is saved_state.Stored {
  keeps_members = true
  keeps_jobs = true
  staff_role = Role.staff.rank()  // The lowest rank for an export that takes `Staff`.

  // This runs after every change, whichever mutation, job or sign-up made it. If a rule is broken,
  // nothing is saved. To add a rule, copy one of these, and test it in state.tests.
  fn rules(before: State, after: State, edit tx: saved_state.Tx) {
    // A new table won't compile until it's listed here. Give it a rule, or write `name: _`.
    State { names, meetings, topics, seats } = after

    only_own_name = names.all_changes(before.names, (member_id, _, _) => member_id == tx.user_id)
    tx.guard_rule(
      "only staff can set someone else's name",
      only_own_name or tx.role >= Role.staff.rank(),
    )

    // A row with any other owner would be shut to its meeting's people, and perhaps open to others.
    well_filed = meetings.all_changes(
      before.meetings,
      (id, _, saved) => saved is none or saved?.owner == id,
    )
      and topics.all_changes(
        before.topics,
        (key, _, saved) => saved is none or saved?.owner == key.0,
      )
    kept_filing = tx.keeps_rule("a meeting owns its row and its topics", well_filed)
    proved require kept_filing

    only_owners = topics.all_changes(
      before.topics,
      (_, was, saved) => rules.is_written_by_owner(was, saved, tx.user_id),
    )
    kept_owners = tx.keeps_rule("only its owner adds a topic or changes its minutes", only_owners)
    proved require kept_owners

    only_attendees =
      topics.all_changes(before.topics, (key, _, _) => before.seats.has((key.0, tx.user_id)))
    kept_attendees = tx.keeps_rule("only the people in a meeting touch its topics", only_attendees)
    proved require kept_attendees

    fair_removals = topics.all_changes(before.topics, (key, was, saved) => {
      saved is not none
        or rules.is_owner(was, tx.user_id)
        or rules.is_chair(before, key.0, tx.user_id)
    })

    kept_removals = tx.keeps_rule("only its owner or the chair removes a topic", fair_removals)
    proved require kept_removals

    only_chairs = meetings.all_changes(before.meetings, (id, was, _) => {
      if was is none {
        rules.is_chair(after, id, tx.user_id)
      } else {
        rules.is_chair(before, id, tx.user_id)
      }
    })

    kept_chairs =
      tx.keeps_rule("only the chair changes the order, the pins or the hours", only_chairs)
    proved require kept_chairs

    able_chairs = meetings.all_changes(before.meetings, (_, was, saved) => {
      chair_id = rules.new_chair_id(was, saved) else return true
      tx.members.get(chair_id)?.disabled != true
    })

    kept_able_chairs = tx.keeps_rule("the chair isn't handed to a disabled account", able_chairs)
    proved require kept_able_chairs

    own_seats = seats.all_changes(before.seats, (key, _, _) => {
      key.1 == tx.user_id or rules.is_chair(before, key.0, tx.user_id)
    })

    kept_seats = tx.keeps_rule("only the chair adds or removes someone else", own_seats)
    proved require kept_seats

    only_invited = seats.all_changes(before.seats, (key, was, saved) => {
      (none, some(seat)) = (was, saved) else return true
      is_new_meeting = not before.meetings.has(key.0)
      rules.is_chair(before, key.0, tx.user_id)
        or (is_new_meeting and rules.is_chair(after, key.0, tx.user_id))
        or rules.gave_current_code(before, key.0, key.1, seat)
    })

    kept_invited =
      tx.keeps_rule("nobody gets in without the current link or the chair", only_invited)
    proved require kept_invited

    links_replaced = seats.all_changes(before.seats, (key, _, saved) => {
      saved is not none or key.1 == tx.user_id or not rules.has_same_link(before, after, key.0)
    })

    tx.guard_rule("removing someone replaces the link", links_replaced)

    no_late_topics = topics.all_changes(before.topics, (key, _, _) => {
      not rules.is_over(meetings.get(key.0), tx.now)
    })

    no_late_plans = meetings.all_changes(before.meetings, (_, was, saved) => {
      not rules.is_over(saved, tx.now) or rules.has_same_plan(was, saved)
    })

    past_is_fixed = no_late_topics and no_late_plans
    kept_past = tx.keeps_rule("the agenda of a meeting that's over stays as it was", past_is_fixed)
    proved require kept_past

    single_presses = meetings.all_changes(
      before.meetings,
      (_, was, saved) => rules.is_pressed_once(was, saved, tx.now),
    )
    kept_record = tx.keeps_rule(
      "a record changes by one press, in its meeting or after a break",
      single_presses,
    )
    proved require kept_record

    fixed_times = meetings.all_changes(
      before.meetings,
      (_, was, saved) => rules.keeps_times_taken(was, saved, tx.now),
    )
    kept_times = tx.keeps_rule("a break doesn't change what a topic took", fixed_times)
    proved require kept_times

    fixed_starts =
      meetings.all_changes(before.meetings, (_, was, saved) => rules.keeps_start(was, saved))
    kept_starts = tx.keeps_rule("a started meeting keeps its date and start", fixed_starts)
    proved require kept_starts

    fixed_minutes = topics.all_changes(before.topics, (key, was, saved) => {
      not rules.has_started(after, key.0, key.1) or rules.has_same_need(was, saved)
    })

    kept_minutes =
      tx.keeps_rule("a started topic isn't removed or given other minutes", fixed_minutes)
    proved require kept_minutes

    fixed_places = meetings.all_changes(
      before.meetings,
      (_, was, saved) => rules.keeps_started_places(was, saved),
    )
    tx.guard_rule("a started topic keeps its place and its pin", fixed_places)

    has_room = meetings.all_changes(before.meetings, (_, was, saved) => {
      rules.has_same_plan(was, saved) or rules.leaves_room(saved)
    })

    kept_room = tx.keeps_rule("no pin or finish cuts into the topic that's on", has_room)
    proved require kept_room

    // A misfiled row has been refused above, and the times can't be worked out with one.
    if not well_filed { return }
    topics_skip_nothing = topics.all_changes(before.topics, (key, _, _) => {
      rules.skips_nothing(before, after, key.0, tx.now)
    })

    plans_skip_nothing = meetings.all_changes(before.meetings, (id, was, saved) => {
      rules.has_same_plan(was, saved) or rules.skips_nothing(before, after, id, tx.now)
    })

    none_skipped = topics_skip_nothing and plans_skip_nothing
    kept_turns = tx.keeps_rule("a topic that's owed time isn't put into the past", none_skipped)
    proved require kept_turns
  }

  fn invariants(before: State, after: State, edit checks: saved_state.Checks) {
    State { meetings, topics, seats, .. } = after

    chairs_are_seated =
      meetings.all_changes(before.meetings, (id, _, _) => { rules.is_chair_seated(after, id) })

    chairs_stay =
      seats.all_changes(before.seats, (key, _, _) => rules.is_chair_seated(after, key.0))
    checks.guard_rule("the chair is always in the meeting", chairs_are_seated and chairs_stay)

    topics_belong =
      topics.all_changes(before.topics, (key, _, saved) => saved is none or meetings.has(key.0))
    seats_belong =
      seats.all_changes(before.seats, (key, _, saved) => saved is none or meetings.has(key.0))
    checks.guard_rule("every topic and seat belongs to a meeting", topics_belong and seats_belong)

    nothing_left = meetings.all_changes(before.meetings, (id, _, saved) => {
      saved is not none or (topics.count_under(id) == 0 and seats.count_under(id) == 0)
    })

    checks.guard_rule("a deleted meeting leaves nothing behind", nothing_left)
  }
}
