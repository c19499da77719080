// What the chair has pressed in a meeting. Times here are minutes since midnight.

import json { Json }
import server/store
import ./sharing { Minutes }
import ./timetable { Outcome, Slot }

// A topic that was started, and the minutes that it was given then.
pub data Turn { topic_id: Text, minutes: Minutes }

// A Start, a Next, a "Take now", or a reopening after a break. It ends the turn of the press before
// it, if that has one.
pub data Press { minute: Int, turn: Turn? }

pub type Record {
  pub readonly presses: List<Press> = [],  // Those that haven't been undone.

  // This counts Undo too, so a screen that missed a Next and its Undo is still out of date.
  pub readonly version: Int = 0,
}

pub Record is Json, store.Row

pub fn Record.new() -> Record { Record {} }

pub fn Record.after(self, press: Press) -> Record {
  Record { presses: @presses + [press], version: @version + 1 }
}

// Returns none if there's no press to take back.
pub fn Record.undone(self) -> Record? {
  if @presses.is_empty() { return none }
  Record { presses: @presses[..@presses.size - 1], version: @version + 1 }
}

// Whether this has all of the other's presses, and then one more.
pub fn Record.is_one_ahead_of(self, other: Record) -> Bool {
  @presses.size == other.presses.size + 1 and @presses[..other.presses.size] == other.presses
}

pub fn Record.is_started(self) -> Bool { not @presses.is_empty() }

pub fn Record.has_started(self, topic_id: Str) -> Bool {
  @presses.any(press => press.turn is some(turn) and turn.topic_id == topic_id)
}

// The turn that no press has ended.
pub fn Record.current(self) -> Turn? { @presses.last()?.turn }

// The position of the first topic that's behind all the started ones.
pub fn Record.first_waiting(self, topic_ids: [Text]) -> Int {
  claim 0 <= result <= topic_ids.size
  claim every at in 0..topic_ids.size { (at >= result) == @is_waiting(topic_ids, at) }

  last = topic_ids.find_last_where(id => @has_started(id)) else return 0
  last + 1
}

pub spec fn Record.is_waiting(self, topic_ids: [Text], at: Int) -> Bool {
  every later in at..topic_ids.size { not @has_started(topic_ids[later]) }
}

// When the current turn's minutes run out.
pub fn Record.planned_end(self) -> Int? {
  latest = try @presses.last()
  latest.minute + (try latest.turn).minutes
}

// What has become of a topic that has no more minutes to get.
pub fn Record.outcome_of(self, topic_id: Str, minute: Int, finish: Int) -> Outcome {
  claim @bears_out(result, topic_id, minute, finish)
  claim if @presses.find_where(press => press.turn?.topic_id == topic_id) is some(at)
      and minute >= finish {
    result is :done(slot)
      and slot.start == @presses[at].minute
      and slot.start + slot.minutes == (@presses.get(at + 1)?.minute else finish)
  }

  for at, press in @presses {
    turn = press.turn else continue
    if turn.topic_id != topic_id { continue }

    start = press.minute
    if @presses.get(at + 1) is some(next) {
      return :done(Slot { start, minutes: next.minute - start })
    }

    if minute >= finish { return :done(Slot { start, minutes: finish - start }) }
    return :on(Slot { start, minutes: turn.minutes })
  }

  :not_reached
}

// A started topic runs from its own press to the next one, or else to the finish.
pub spec fn Record.bears_out(
  self,
  outcome: Outcome,
  topic_id: Str,
  minute: Int,
  finish: Int,
) -> Bool {
  match outcome {
    :timed(_) | :dropped(_) => false
    :not_reached => not @has_started(topic_id)
    :on(slot) => minute < finish
      and @presses.last() is some(latest)
      and latest.turn is some(turn)
      and (turn.topic_id, latest.minute, turn.minutes) == (topic_id, slot.start, slot.minutes)
    :done(slot) => any at in 0..@presses.size {
      @presses[at].turn?.topic_id == topic_id
        and slot.start == @presses[at].minute
        and slot.start + slot.minutes == (@presses.get(at + 1)?.minute else finish)
        and (at + 1 < @presses.size or minute >= finish)
    }
  }
}

// Given the order after a move, returns the started topic that was moved or has been passed.
pub fn Record.in_the_way(self, topic_ids: [Text], moved_id: Str) -> Text? {
  at = try topic_ids.find_where(id => id == moved_id)
  topic_ids[at..].first_where(id => @has_started(id))
}

pub type Clash = finish | pin(topic_id: Text)

// Returns what would cut into the current turn's minutes. `pins` has each topic's, in order.
pub fn Record.clash(self, topic_ids: [Text], pins: [Int?], finish: Int) -> Clash? {
  require topic_ids.size == pins.size
  claim (result is none)
    == if @presses.last() is some(latest) and latest.turn is some(turn) {
      latest.minute + turn.minutes <= finish and every at in 0..pins.size {
        if pins[at] is some(pin) and @is_waiting(topic_ids, at) {
          latest.minute + turn.minutes <= pin
        }
      }
    }

  end = try @planned_end()
  if finish < end { return :finish }
  for at in @first_waiting(topic_ids)..pins.size {
    if pins[at] is some(pin) and pin < end { return :pin(topic_ids[at]) }
  }

  none
}
