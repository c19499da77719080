// Adding, editing and removing topics. In each of these, `id` is the meeting's.
import calls { Edit, Seen }
import server/backend { Now, Tx, User }
import server/private_rows { Private }
import ../share/agenda { Stake }
import ../share/details { TopicDetails }
import ./access
import ./agendas
import ./skipping { save_unless_skipping }
import ./started
import ./state { State, Topic }

// This keeps one person from making an agenda too long for anyone else to open.
const max_topics = 100

// Returns the new topic's id. The chair hasn't placed it yet, so it comes last.
export mutation add(
  user: User,
  edit db: State,
  edit tx: Tx,
  id: Text,
  details: TopicDetails,
) -> Text {
  claim if succeeds {
    changes_only(old db, db, id, result) and (old db).topic(id, result) is none
  }

  claim if succeeds { db.topic(id, result)?.details == details }

  access.check_open(access.meeting(db, user, id), tx.now)
  if db.topics.count_under(id) >= max_topics {
    fail calls.invalid(
      "This agenda is full, with {max_topics} topics. One has to be removed first."
    )
  }

  topic_id = tx.new_id()
  save_unless_skipping(edit db, user, id, tx.now, rows => {
    rows.topics.insert((id, topic_id), Private(id, Topic { owner_id: user.id, details }))
  })

  topic_id
}

export mutation update(
  user: User,
  edit db: State,
  now: Now,
  id: Text,
  topic_id: Text,
  change: Edit<TopicDetails>,
) -> TopicDetails {
  claim if succeeds { changes_only(old db, db, id, topic_id) }
  claim if succeeds { db.topic(id, topic_id)?.details == result }

  topic = access.topic(db, user, id, topic_id, :update, now)
  details = change.over(topic.details)
  if details.need != topic.details.need {
    started.check_unstarted(db, user, id, topic_id, "only its words can change")
  }

  save_unless_skipping(edit db, user, id, now, rows => {
    rows.topics.put((id, topic_id), Private(id, Topic { ..topic, details }))
  })

  details
}

export mutation remove(user: User, edit db: State, now: Now, id: Text, seen: Seen<Stake>) {
  claim if succeeds {
    changes_only(old db, db, id, seen.value.topic_id) and db.topic(id, seen.value.topic_id) is none
  }

  topic_id = seen.value.topic_id
  _ = access.topic(db, user, id, topic_id, :remove, now)
  started.check_unstarted(db, user, id, topic_id, "it can't be removed")
  current = agendas.get(user, db, id).topics.first_where(topic => topic.id == topic_id)
    else panic("an agenda has each of its topics")
  seen.check_unchanged(current.stake())
  save_unless_skipping(edit db, user, id, now, rows => rows.topics.remove((id, topic_id)))
}

// No other topic changes, and nor does the meeting's row, even if the caller is the chair. So by
// `agendas.topics_stay_put`, the others keep their order and their pins.
spec fn changes_only(before: State, after: State, id: Str, topic_id: Str) -> Bool {
  after.topics.differs_only_at(before.topics, (id, topic_id))
    and identical(after.meetings, before.meetings)
}
