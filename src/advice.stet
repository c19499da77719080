// What a refused Start or Next tells the chair to do about a first topic that's too long.
import ../share/agenda { Agenda, AgendaTopic }
import ../share/schedule { Schedule, first_skipped }

pub table Remedy | words: Str {
  move           | "move"
  unpin_and_move | "unpin it, and then move"
  move_start_too | "move the meeting's start to now, and then move"
}

// What the chair can do when `first` is too long to start. Until Start, times count from the
// meeting's start, so a topic that's moved up may land in the past. With a pin, which that start
// can't pass, nothing is sure to work.
pub fn remedy_for(current: Agenda, first: AgendaTopic, now: Moment) -> Remedy? {
  if current.record.is_started() {
    return if first.pin is none { :move } else { :unpin_and_move }
  }

  if current.topics.any(topic => topic.pin is not none) { return none }
  if current.details.start_minute() < current.minute_at(now) { :move_start_too } else { :move }
}

// Doing as a refused Start says puts no topic in the past, and Start then puts the new first one on
// if its minimum fits. The advice has up to two steps, moving the start and then moving a topic.
// `refused` is the agenda that Start was refused on, and this holds for either step.
pub proof fn remedy_works(
  refused: Agenda,
  too_long: AgendaTopic,
  now: Moment,
  before_step: Schedule,
  after_step: Agenda,
) {
  spec minute = refused.minute_at(now)
  spec finish = refused.details.finish_minute()
  spec delay = after_step.details.start_minute() - refused.details.start_minute()

  require not refused.record.is_started() and refused.stage(now) is :under_way
  require remedy_for(refused, too_long, now) is some(remedy)
    and if remedy is :move_start_too {
      after_step.details.start_minute() == minute
    } else {
      delay == 0
    }

  require after_step.starts_at.micros() == refused.starts_at.micros() + delay * 60_000_000
  require after_step.details.finish_minute() == finish and after_step.record == refused.record
  require is_permutation(after_step.topics, refused.topics)
  require before_step.entries.all_distinct(entry => entry.topic_id)

  claim if before_step.outcomes() returns _
      and after_step.schedule().outcomes() returns _
      and first_skipped(before_step, after_step.schedule(), now) returns skipped {
    skipped is none
  }

  claim if after_step.topics.first() is some(top)
      and minute + top.details.need.minimum <= finish
      and after_step.next_press(now) returns press {
    press.turn?.topic_id == top.id
  }
}
