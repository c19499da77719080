// A meeting as the people in it are shown it.
import ./details { MeetingDetails }

pub data Attendee { key id: Text, name: Text, is_chair: Bool, is_me: Bool }

pub data Agenda {
  key id: Text,
  details: MeetingDetails,
  zone: Text,
  starts_at: Moment,
  chair: Text,
  is_chair: Bool,
  invitation_code: Text?,  // Only the chair gets this.
  attendees: List<Attendee>,
}

pub type Stage = upcoming | under_way | over

pub fn Agenda.stage(self, now: Moment) -> Stage {
  if now < @starts_at { return :upcoming }
  if now < @starts_at + 1m * @details.minutes() { :under_way } else { :over }
}
