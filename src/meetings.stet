// Setting up, changing and deleting meetings.
import calls { Edit, Seen }
import server/backend { Tx, User }
import server/private_rows { Private }
import ../share/agenda { AgendaTopic, Stake }
import ../share/details { MeetingDetails }
import ../share/record { Press }
import ./access
import ./agendas { agenda_for, place_of }
import ./skipping { check_none_skipped }
import ./started
import ./state { Meeting, Seat, State }
import ./zones

// A break can't be told from running over, so reopening this long after the finish counts as one.
const shortest_break = 15m

// Returns the new meeting's id. Whoever sets it up is its chair.
export mutation create(
  user: User,
  edit db: State,
  edit tx: Tx,
  zone: Text,
  details: MeetingDetails,
) -> Text {
  claim if succeeds {
    not (old db).meetings.has(result)
      and db.seats.differs_only_at((old db).seats, (result, user.id))
  }

  starts_at = zones.start_of(details, zone)
  meeting = Meeting { chair_id: user.id, details, zone, starts_at, invitation_code: tx.new_id() }
  check_still_to_finish(meeting, tx.now)

  id = tx.new_id()
  db.meetings.insert(id, Private(id, meeting))
  db.add_seat(id, user.id, Seat { since: tx.now })
  id
}

// A meeting that's over can only be moved to a later time, as when it was put off.
export mutation update(
  user: User,
  edit db: State,
  edit tx: Tx,
  id: Text,
  change: Edit<MeetingDetails>,
) -> MeetingDetails {
  // The meeting keeps its chair and is still to finish, and no other meeting changes.
  claim if succeeds {
    db.meeting(id) is some(held)
      and held.details == result
      and held.chair_id == (old db).meeting(id)?.chair_id
      and not held.is_over(tx.now)
      and db.meetings.differs_only_at((old db).meetings, id)
  }

  // The presses stay as they were, but for one that ends the last topic after a break.
  claim if succeeds {
    ((old db).meeting(id), db.meeting(id)) is (some(was), some(held))
      and held.leaves_room()
      and if was.is_over(tx.now - 15m) and was.record.current() is not none {
        held.record.is_one_ahead_of(was.record)
          and held.record.version == was.record.version + 1
          and held.record.presses.last()
            == Press { minute: was.details.finish_minute(), turn: none }
      } else {
        held.record == was.record
      }
  }

  saved = access.chaired_meeting(db, user, id)
  details = change.over(saved.details)
  current = agenda_for(db, user, id)
  started.check_hours(current, details, tx.now)
  check_covers_pins(details, current.topics)

  order = current.topics.map(place_of)
  record = if saved.is_over(tx.now - shortest_break) and saved.record.current() is not none {
    saved.record.after(Press { minute: saved.details.finish_minute(), turn: none })
  } else {
    saved.record
  }

  starts_at = zones.start_of(details, saved.zone)
  meeting = Meeting { ..saved, details, order, record, starts_at }
  check_still_to_finish(meeting, tx.now)
  started.check_room(db, user, id, meeting)
  unchanged = copy db
  db.meetings.put(id, Private(id, meeting))
  check_none_skipped(unchanged, db, user, id, tx.now)
  details
}

// `seen` has the topics that the chair was shown, so that a new or changed one isn't lost unread.
export mutation delete(user: User, edit db: State, id: Text, seen: Seen<List<Stake>>) {
  _ = access.chaired_meeting(db, user, id)
  seen.check_unchanged(agenda_for(db, user, id).topics.map(topic => topic.stake()))
  _ = db.topics.remove_range(:under(id))
  db.remove_seats(id)
  db.meetings.remove(id)
}

fn check_still_to_finish(meeting: Meeting, now: Moment) {
  if meeting.is_over(now) {
    fail calls.invalid("That meeting would already be over.", field: "date")
  }
}

fn check_covers_pins(details: MeetingDetails, topics: [AgendaTopic]) {
  for topic in topics {
    if topic.pin is some(pin)
        and not (details.start_minute() <= pin.minute() < details.finish_minute()) {
      fail calls.invalid("“{topic.details.title}” is pinned outside those hours. Unpin it first.")
    }
  }
}
