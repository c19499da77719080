// Who is in a meeting.
import avatar { Avatar }
import icons { Icon }
import widgets/dialog
import widgets/floating
import widgets/menus { Menu, MenuItem }
import ../../share/agenda { Agenda, Attendee }
import ../../src/attendees

pub view AttendeeList(agenda: Agenda) {
  <section class="card stack" aria-label="People">
    <h2>"People"</h2>
    <ul class="attendees">
      for person in agenda.attendees { <AttendeeRow agenda={agenda} person={person}/> }
    </ul>
  </section>
}

view AttendeeRow(agenda: Agenda, person: Attendee) {
  <li>
    <Avatar name={person.name}/>
    <span class="name">
      {person.name} if person.is_me { " (you)" }
    </span>
    if person.is_chair { <span class="badge">"Chair"</span> }
    if agenda.is_chair and not person.is_me { <AttendeeMenu id={agenda.id} person={person}/> }
  </li>
}

view AttendeeMenu(id: Str, person: Attendee) {
  action hand_over() {
    skip if running

    detail = "You'll no longer be able to change the order, the pins or the hours."
    if await dialog.confirm("Make {person.name} the chair?", detail, accept: "Hand over") {
      await Server.attendees.hand_over(id, person.id)
    }
  }

  action remove() {
    skip if running

    detail = "Their topics stay on the agenda, and the invitation link is replaced."
    if await dialog.confirm(
      "Remove {person.name}?",
      detail,
      accept: "Remove",
      is_destructive: true,
    ) {
      await Server.attendees.remove(id, person.id)
    }
  }

  <Menu
    class="ghost icon small screen-only"
    aria-label="Options for {person.name}"
    placement={floating.Placement { align: :end }}
  >
    view label() { <Icon name={icons.ellipsis}/> }
    <MenuItem on.click={hand_over()}><Icon name={icons.gavel}/>"Make chair"</MenuItem>
    <MenuItem on.click={remove()}><Icon name={icons.user_minus}/>"Remove from meeting"</MenuItem>
  </Menu>
}
