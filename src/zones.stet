// Turns the clock times that a chair types into moments, which say when a meeting is over.
import calls
import tzdata
import zone { LocalTime }
import ../share/details { MeetingDetails }

// Refuses hours in which the clocks change, since the agenda would share out minutes that the
// meeting doesn't have, or show one time twice.
pub fn start_of(details: MeetingDetails, zone_name: Str) -> Moment {
  clocks =
    tzdata.load(zone_name) else fail calls.invalid("Your device's time zone isn't known here.")
  start = clocks.to_moment(LocalTime { date: details.date, time: details.start })
  finish = clocks.to_moment(LocalTime { date: details.date, time: details.finish })
  if (start, finish) is (:unique(from), :unique(to)) and to - from == 1m * details.minutes() {
    return from
  }

  fail calls.invalid("The clocks change during those hours. Choose other times.", field: "start")
}
