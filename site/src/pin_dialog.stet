// Where the chair fixes a topic's start.
import drafts
import editing { Draft }
import widgets/dialog
import ../../share/agenda { Agenda, AgendaTopic }
import ../../src/arranging
import ./layout { Field }
import ./time_wording { span_text }

pub view PinDialog(agenda: Agenda, topic: AgendaTopic, on.close) {
  var draft = Draft.of(topic.pin)
  live hours = span_text(agenda.details.start_minute(), agenda.details.finish_minute())

  <dialog.Dialog aria-label="Pin to a time" on.close={on.close()}>
    <form
      edits={edit @draft}
      key={topic.id}
      on.submit={
        await Server.arranging.set_pin(agenda.id, topic.id, form)
        on.close()
      }
    >
      <h2>"Pin “{topic.details.title}”"</h2>
      <p class="muted">
        "The topics ahead of it will have to fit before this time. The meeting runs {@hours}."
      </p>
      <Field label="Starts at" type="time" value={edit @draft.at} required autofocus/>
      <Field label="Visitor (optional)" value={edit @draft.visitor} autocomplete="off"/>
      <drafts.Autosave name="pin {topic.id}"/>
      <footer>
        <button
          type="button"
          on.click={
            form.reset()
            on.close()
          }
        >
          "Cancel"
        </button>
        <button class="primary">"Save pin"</button>
      </footer>
    </form>
  </dialog.Dialog>
}
