// Setting up, changing and deleting meetings.
import calls { Edit, Seen }
import server/backend { Tx, User }
import server/private_rows { Private }
import ../share/agenda { AgendaTopic, Stake }
import ../share/details { MeetingDetails }
import ./access
import ./agendas { place_of }
import ./reopening
import ./skipping { save_unless_skipping }
import ./started
import ./state { Meeting, Seat, State }
import ./zones

// Returns the new meeting's id. Whoever sets it up is its chair.
export mutation create(
  user: User,
  edit db: State,
  edit tx: Tx,
  zone: Text,
  details: MeetingDetails,
) -> Text {
  claim if succeeds {
    not (old db).meetings.has(result)
      and db.seats.differs_only_at((old db).seats, (result, user.id))
  }

  starts_at = zones.start_of(details, zone)
  meeting = Meeting { chair_id: user.id, details, zone, starts_at, invitation_code: tx.new_id() }
  check_still_to_finish(meeting, tx.now)

  id = tx.new_id()
  db.meetings.insert(id, Private(id, meeting))
  db.add_seat(id, user.id, Seat { since: tx.now })
  id
}

// Saves a meeting's title, place and hours. The finish has to be still to come, so if the meeting
// was over, this reopens it, whether it was put off or is going on after a break.
export mutation update(
  user: User,
  edit db: State,
  edit tx: Tx,
  id: Text,
  change: Edit<MeetingDetails>,
) -> MeetingDetails {
  // The meeting keeps its chair and is still to finish, and no other meeting changes.
  claim if succeeds {
    db.meeting(id) is some(held)
      and held.details == result
      and held.chair_id == (old db).meeting(id)?.chair_id
      and not held.is_over(tx.now)
      and db.meetings.differs_only_at((old db).meetings, id)
  }

  claim if succeeds {
    ((old db).meeting(id), db.meeting(id)) is (some(was), some(held))
      and held.leaves_room()
      and reopening.only_a_break_presses(was, held, tx.now)
  }

  saved = access.chaired_meeting(db, user, id)
  details = change.over(saved.details)
  current = agendas.get(user, db, id)
  started.check_hours(current, details, tx.now)
  check_covers_pins(details, current.topics)

  order = current.topics.map(place_of)
  record = reopening.record_for_new_hours(saved, tx.now)
  starts_at = zones.start_of(details, saved.zone)
  meeting = Meeting { ..saved, details, order, record, starts_at }
  check_still_to_finish(meeting, tx.now)
  started.check_room(db, user, id, meeting)
  save_unless_skipping(edit db, user, id, tx.now, rows => {
    rows.meetings.put(id, Private(id, meeting))
  })

  details
}

// `seen` has the topics that the chair was shown, so that a new or changed one isn't lost unread.
export mutation delete(user: User, edit db: State, id: Text, seen: Seen<List<Stake>>) {
  _ = access.chaired_meeting(db, user, id)
  seen.check_unchanged(agendas.get(user, db, id).topics.map(topic => topic.stake()))
  _ = db.topics.remove_range(:under(id))
  db.remove_seats(id)
  db.meetings.remove(id)
}

fn check_still_to_finish(meeting: Meeting, now: Moment) {
  if meeting.is_over(now) {
    fail calls.invalid("That meeting would already be over.", field: "date")
  }
}

fn check_covers_pins(details: MeetingDetails, topics: [AgendaTopic]) {
  for topic in topics {
    if topic.pin is some(pin)
        and not (details.start_minute() <= pin.minute() < details.finish_minute()) {
      fail calls.invalid("“{topic.details.title}” is pinned outside those hours. Unpin it first.")
    }
  }
}
