// What someone may do to one topic.
import calls { Edit }
import icons { Icon }
import widgets/dialog
import widgets/floating
import widgets/menus { Menu, MenuItem }
import ../../share/agenda { Agenda, AgendaTopic }
import ../../src/arranging
import ../../src/topics
import ./pin_dialog { PinDialog }
import ./times
import ./topic_forms { TopicEditor }

pub view TopicMenu(agenda: Agenda, topic: AgendaTopic) {
  live is_open = agenda.stage(times.now) is not :over
  live decision = calls.deciding_on(topic.details)
  var is_editing = false
  var is_pinning = false

  action remove() {
    skip if running

    question = "Remove “{topic.details.title}”?"
    if await dialog.confirm(
      question,
      detail: "This can't be undone.",
      accept: "Remove topic",
      is_destructive: true,
    ) {
      await Server.topics.remove(agenda.id, topic.id, @decision.seen)
    }
  }

  if @is_open and topic.may_remove {
    <Menu
      class="ghost icon small screen-only"
      aria-label="Options for {topic.details.title}"
      placement={floating.Placement { align: :end }}
    >
      view label() { <Icon name={icons.ellipsis}/> }
      if topic.is_mine {
        <MenuItem on.click={@is_editing = true}><Icon name={icons.pencil}/>"Edit"</MenuItem>
      }
      if agenda.is_chair {
        <MenuItem on.click={@is_pinning = true}>
          <Icon name={icons.pin}/>
          if topic.pin is none { "Pin to a time" } else { "Change pin" }
        </MenuItem>
      }
      if agenda.is_chair and topic.pin is not none {
        <MenuItem
          on.click={Server.arranging.set_pin(agenda.id, topic.id, Edit.of(topic.pin, none))}
        >
          <Icon name={icons.pin_off}/>"Unpin"
        </MenuItem>
      }
      <MenuItem on.click={remove()}><Icon name={icons.trash}/>"Remove"</MenuItem>
    </Menu>
  }
  if @is_pinning {
    <PinDialog agenda={agenda} topic={topic} on.close={@is_pinning = false}/>
  }
  if @is_editing {
    <TopicEditor agenda={agenda} topic={topic} on.close={@is_editing = false}/>
  }
}
