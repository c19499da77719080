// What a Start, a Next or a "Take now" would do to an agenda. src/presses.stet saves that.
part of agenda

// What Start or Next would record now.
pub fn Agenda.next_press(self, now: Moment) -> Press {
  claim @is_fair_press(result, now)
  claim every at in 0..@topics.size {
    if @is_first_waiting(at) and @can_start(at, @minute_at(now)) {
      result.turn?.topic_id == @topics[at].id
    }
  }

  minute = @minute_at(now)
  if @first_to_fit(now) is some(line) and line.outcome is :timed(slot) and slot.start == minute {
    return Press { minute, turn: Turn { topic_id: line.topic.id, minutes: slot.minutes } }
  }

  Press { minute, turn: none }
}

// It has the present minute. It only starts the first topic that's in reach, with a fair slot.
pub spec fn Agenda.is_fair_press(self, press: Press, now: Moment) -> Bool {
  press.minute == @minute_at(now)
    and if press.turn is some(turn) {
      any at in 0..@topics.size {
        @topics[at].id == turn.topic_id
          and @is_fair(at, press.minute, turn.minutes)
          and @is_in_reach(at, press.minute)
          and every ahead in 0..at { not @is_in_reach(ahead, press.minute) }
      }
    }
}

// Until the finish, the topic that the latest press started is on, and no other is.
pub proof fn shows_just_that_on(agenda: Agenda, was: Record, topic_id: Str, now: Moment) {
  require agenda.record.is_one_ahead_of(was) and not was.has_started(topic_id)
  require agenda.record.current()?.topic_id == topic_id
  require agenda.minute_at(now) < agenda.details.finish_minute()
  claim agenda.has_just_on(topic_id, now)

  prove agenda.record.has_started(topic_id)
  prove every at in 0..agenda.topics.size {
    if agenda.topics[at].id == topic_id { not agenda.is_in_reach(at, agenda.minute_at(now)) }
  }
}

pub spec fn Agenda.has_just_on(self, topic_id: Str, now: Moment) -> Bool {
  if @lines(now) returns lines {
    every line in lines { (line.outcome is :on(_)) == (line.topic.id == topic_id) }
  }
}

// Moves an unstarted topic to just behind the last started one. Returns none if it isn't there.
pub fn Agenda.with_first_waiting(self, topic_id: Str) -> Agenda? {
  proved require not @record.has_started(topic_id)
  claim (result is none) == (not @topics.any(topic => topic.id == topic_id))
  claim if result is some(wanted) { is_permutation(wanted.topics, @topics) }
  claim if result is some(wanted) { wanted.puts_first_waiting(self, topic_id) }

  var wanted = copy self
  from = try @topics.find_where(topic => topic.id == topic_id)
  chosen = wanted.topics.remove(from)
  spec others = wanted.topics
  to = wanted.first_waiting()
  prove to == 0 or @record.has_started(others[to - 1].id)
  wanted.topics.insert(to, chosen)
  prove identical(wanted.topics.without(to), @topics.without(from))
  prove wanted.is_first_waiting(to)
  wanted
}

// That topic is now the first waiting one. The others are as they were, in the same order.
pub spec fn Agenda.puts_first_waiting(self, was: Agenda, topic_id: Str) -> Bool {
  self == Agenda { ..was, topics: @topics } and any from in 0..was.topics.size {
    any to in 0..@topics.size {
      was.topics[from].id == topic_id
        and identical(@topics[to], was.topics[from])
        and identical(@topics.without(to), was.topics.without(from))
        and @is_first_waiting(to)
    }
  }
}

pub spec fn Agenda.is_first_waiting(self, at: Int) -> Bool {
  @is_waiting(at) and (at == 0 or @record.has_started(@topics[at - 1].id))
}

// Its pin isn't still to come, and its minimum fits before every later pin and the finish.
pub spec fn Agenda.can_start(self, at: Int, minute: Int) -> Bool {
  @is_fair(at, minute, @topics[at].details.need.minimum)
}

// The first topic in reach that gets any time, if that's shared out from now.
pub fn Agenda.first_to_fit(self, now: Moment) -> Line? {
  @lines_in_reach(now).first_where(line => line.outcome is :timed(_))
}

// The topics that are in reach, with what they'd get if the time were shared out from now.
pub fn Agenda.lines_in_reach(self, now: Moment) -> List<Line> {
  minute = @minute_at(now)
  shared_lines(@topics[@first_in_reach(minute)..], minute, @details.finish_minute())
}
