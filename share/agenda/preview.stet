// What the page shows while a dragged topic's move is on its way to the server.
part of agenda

// Returns none for a move that the server would refuse.
pub fn Agenda.after_move(self, topic_id: Str, before: Text?, now: Moment) -> Agenda? {
  claim if result is some(next) {
    is_move(@topics, next.topics, topic_id, before, topic => topic.id)
      and next == Agenda { ..self, topics: next.topics }
  }

  topics = try moved(@topics, topic_id, before, topic => topic.id)
  pins = topics.map(topic => topic.pin?.minute())
  if not timetable.are_in_order(pins, @details.start_minute(), @details.finish_minute()) {
    return none
  }

  wanted = Agenda { ..self, topics }
  if @record.is_started() {
    ids = wanted.topic_ids()
    is_refused = @record.in_the_way(ids, topic_id) is not none
      or @record.clash(ids, pins, @details.finish_minute()) is not none
    return if is_refused { none } else { wanted }
  }

  if @stage(now) is :under_way and first_skipped(@schedule(), wanted.schedule(), now) is not none {
    return none
  }

  wanted
}
