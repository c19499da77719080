// Who is in a meeting.
import avatar { Avatar }
import icons { Icon }
import ../../share/agenda { Agenda, Attendee }
import ./invite_dialog { InviteDialog }

pub view AttendeeList(agenda: Agenda) {
  var is_inviting = false

  <section class="card stack" aria-label="People">
    <div class="row">
      <h2>"People"</h2>
      if agenda.is_chair {
        <button class="small end screen-only" on.click={@is_inviting = true}>
          <Icon name={icons.user_plus}/>"Invite"
        </button>
      }
    </div>
    <ul class="attendees">
      for person in agenda.attendees { <AttendeeRow person={person}/> }
    </ul>
  </section>
  if @is_inviting and agenda.invitation_code is some(code) {
    <InviteDialog id={agenda.id} code={code} on.close={@is_inviting = false}/>
  }
}

view AttendeeRow(person: Attendee) {
  <li>
    <Avatar name={person.name}/>
    <span class="name">
      {person.name} if person.is_me { " (you)" }
    </span>
    if person.is_chair { <span class="badge">"Chair"</span> }
  </li>
}
