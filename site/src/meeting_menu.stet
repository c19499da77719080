// What someone may do to a whole meeting.
import calls
import icons { Icon }
import router
import widgets/dialog
import widgets/floating
import widgets/menus { Menu, MenuItem }
import ../../share/agenda { Agenda }
import ../../src/attendees
import ../../src/meetings
import ./copying { copy_text }
import ./invite_dialog { InviteDialog }
import ./meeting_forms { MeetingEditor }
import ./plain_text { agenda_text }
import ./server_time

pub view MeetingMenu(agenda: Agenda) {
  live decision = calls.deciding_on(agenda.topics.map(topic => topic.stake()))
  var is_editing = false
  var is_inviting = false

  action copy_agenda() {
    skip if running

    await copy_text(agenda_text(agenda, server_time.now), "The agenda")
  }

  action delete() {
    skip if running

    question = "Delete “{agenda.details.title}”?"
    detail = "Everyone loses the meeting and its topics. This can't be undone."
    if await dialog.confirm(question, detail, accept: "Delete for everyone", is_destructive: true) {
      await Server.meetings.delete(agenda.id, @decision.seen)
      router.replace("/")
    }
  }

  action leave() {
    skip if running

    detail = "Any topics of yours stay on the agenda, unless you remove them first."
    if await dialog.confirm("Leave “{agenda.details.title}”?", detail, accept: "Leave") {
      await Server.attendees.leave(agenda.id)
      router.replace("/")
    }
  }

  <div class="row screen-only">
    // On a phone, the form is below the whole agenda.
    if agenda.stage(server_time.now) is not :over {
      <button class="narrow-only" on.click={Window.focus("new-topic")}>
        <Icon name={icons.plus}/>"New topic"
      </button>
    }
    if agenda.is_chair {
      <button on.click={@is_inviting = true}><Icon name={icons.user_plus}/>"Invite"</button>
      <button aria-label="Edit meeting" on.click={@is_editing = true}>
        <Icon name={icons.pencil}/><span class="wide-only">"Edit meeting"</span>
      </button>
    }
    <Menu class="icon" aria-label="More" placement={floating.Placement { align: :end }}>
      view label() { <Icon name={icons.ellipsis}/> }
      <MenuItem on.click={copy_agenda()}>
        <Icon name={icons.clipboard_list}/>"Copy as text"
      </MenuItem>
      <MenuItem on.click={Window.print()}><Icon name={icons.printer}/>"Print"</MenuItem>
      if agenda.is_chair {
        <MenuItem on.click={delete()}><Icon name={icons.trash}/>"Delete meeting"</MenuItem>
      } else {
        <MenuItem on.click={leave()}><Icon name={icons.log_out}/>"Leave meeting"</MenuItem>
      }
    </Menu>
  </div>
  if @is_inviting and agenda.invitation_code is some(code) {
    <InviteDialog agenda={agenda} code={code} on.close={@is_inviting = false}/>
  }
  if @is_editing {
    <MeetingEditor agenda={agenda} on.close={@is_editing = false}/>
  }
}
