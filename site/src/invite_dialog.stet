// Where the chair brings colleagues into a meeting.
import browser
import text_search
import widgets/combobox { MultiSelect, Option }
import widgets/dialog
import widgets/toasts
import ../../share/agenda { Agenda }
import ../../src/attendees
import ../../src/invitations
import ./copying { copy_text }
import ./layout { Field }

pub view InviteDialog(agenda: Agenda, code: Str, on.close) {
  var origin = browser.window.location.origin
  live link = "{@origin}/join/{agenda.id}#{code}"

  <dialog.Dialog aria-label="Invite colleagues" on.close={on.close()}>
    <div class="stack">
      <h2>"Invite colleagues"</h2>
      <p class="muted">"Anyone who has this link can join, read the agenda and add topics."</p>
      <Field label="Invitation link" value={@link} readonly data-never-store=""/>
      <div class="row">
        <button class="primary" autofocus on.click={await copy_text(@link, "The link")}>
          "Copy link"
        </button>
        <button
          on.click={
            await Server.invitations.renew(agenda.id)
            toasts.show("The old link no longer works.")
          }
        >
          "Replace link"
        </button>
      </div>
      <ColleaguePicker agenda={agenda} on.add={on.close()}/>
      <div class="row"><button class="end" on.click={on.close()}>"Done"</button></div>
    </div>
  </dialog.Dialog>
}

view ColleaguePicker(agenda: Agenda, on.add) {
  live colleagues = Server.attendees.colleagues()
  live absent =
    (@colleagues else []).filter(it => not agenda.attendees.any(person => person.id == it.id))
  var search = ""
  var chosen: List<Option> = []
  live options = @absent
    .filter(person => text_search.contains(person.name, @search))
    .map(person => Option { value: person.id, label: person.name })

  if not @absent.is_empty() {
    <hr/>
    <form
      on.submit={
        await Server.attendees.add(agenda.id, @chosen.map(option => option.value))
        on.add()
      }
    >
      <label for="colleagues">"People from your other meetings"</label>
      <MultiSelect
        id="colleagues"
        chosen={@chosen}
        options={@options}
        on.search={@search = value}
        on.change={@chosen = value}
      />
      <button disabled={@chosen.is_empty()}>"Add to meeting"</button>
    </form>
  }
}
