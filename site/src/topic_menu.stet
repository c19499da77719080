// What someone may do to one topic.
import calls { Edit }
import icons { Icon }
import widgets/dialog
import widgets/floating
import widgets/menus { Menu, MenuItem }
import ../../share/agenda { Agenda, AgendaTopic }
import ../../src/arranging
import ../../src/presses
import ../../src/topics
import ./copy_to_meeting_dialog { CopyToMeetingDialog }
import ./pin_dialog { PinDialog }
import ./server_time
import ./topic_forms { TopicEditor }

type Showing = no_dialog | editor | pin_dialog | copy_to_meeting_dialog

pub view TopicMenu(agenda: Agenda, topic: AgendaTopic) {
  live is_open = agenda.stage(server_time.now) is not :over
  live can_arrange = @is_open and not agenda.record.has_started(topic.id)
  live decision = calls.deciding_on(topic.stake())
  var showing = Showing.no_dialog

  action remove() {
    skip if running

    question = "Remove “{topic.details.title}”?"
    if await dialog.confirm(
      question,
      detail: "This can't be undone.",
      accept: "Remove topic",
      is_destructive: true,
    ) {
      await Server.topics.remove(agenda.id, @decision.seen)
    }
  }

  fn close() { @showing = :no_dialog }

  if topic.is_mine or (@can_arrange and agenda.is_chair) {
    <Menu
      class="ghost icon small screen-only"
      aria-label="Options for {topic.details.title}"
      placement={floating.Placement { align: :end }}
    >
      view label() { <Icon name={icons.ellipsis}/> }
      if @can_arrange and agenda.is_chair and agenda.record.is_started() {
        <MenuItem
          on.click={await Server.presses.take_now(agenda.id, agenda.record.version, topic.id)}
        >
          <Icon name={icons.play}/>"Take now"
        </MenuItem>
      }
      if @is_open and topic.is_mine {
        <MenuItem on.click={@showing = :editor}><Icon name={icons.pencil}/>"Edit"</MenuItem>
      }
      if @can_arrange and agenda.is_chair {
        <PinItems id={agenda.id} topic={topic} on.pin={@showing = :pin_dialog}/>
      }
      if topic.is_mine {
        <MenuItem on.click={@showing = :copy_to_meeting_dialog}>
          <Icon name={icons.calendar_plus}/>"Copy to another meeting"
        </MenuItem>
      }
      if @can_arrange and topic.may_remove {
        <MenuItem on.click={remove()}><Icon name={icons.trash}/>"Remove"</MenuItem>
      }
    </Menu>
  }
  match @showing {
    :no_dialog => {}
    :editor => <TopicEditor agenda={agenda} topic={topic} on.close={close()}/>
    :pin_dialog => <PinDialog agenda={agenda} topic={topic} on.close={close()}/>
    :copy_to_meeting_dialog => <CopyToMeetingDialog
      from_id={agenda.id}
      topic={topic.details}
      on.close={close()}
    />
  }
}

view PinItems(id: Str, topic: AgendaTopic, on.pin) {
  <MenuItem on.click={on.pin()}>
    <Icon name={icons.pin}/>
    if topic.pin is none { "Pin to a time" } else { "Change pin" }
  </MenuItem>
  if topic.pin is not none {
    <MenuItem on.click={Server.arranging.set_pin(id, topic.id, Edit.of(topic.pin, none))}>
      <Icon name={icons.pin_off}/>"Unpin"
    </MenuItem>
  }
}
