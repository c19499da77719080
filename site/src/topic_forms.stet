// The forms that add a topic and edit one.
import drafts
import editing { Draft }
import widgets/dialog
import widgets/toasts
import ../../share/agenda { Agenda, AgendaTopic }
import ../../share/details { TopicDetails }
import ../../src/topics
import ./forecast { Forecast }
import ./layout { Field }

pub view NewTopicForm(agenda: Agenda) {
  var draft = Draft<TopicDetails>.blank()

  <form
    class="card screen-only"
    aria-label="Add a topic"
    edits={edit @draft}
    key={agenda.id}
    on.submit={
      _ = await Server.topics.add(agenda.id, form)
      form.reset()
      toasts.show("Your topic has been added at the end.", kind: :success)
    }
  >
    <h2>"Add a topic"</h2>
    <TopicFields topic={edit @draft} title_id="new-topic"/>
    <Forecast agenda={agenda} topic_id={none} need={@draft.need.value()}/>
    <drafts.Autosave name="new topic"/>
    <button class="primary">"Add topic"</button>
  </form>
}

pub view TopicEditor(agenda: Agenda, topic: AgendaTopic, on.close) {
  var draft = Draft.of(topic.details)

  <dialog.Dialog aria-label="Edit your topic" on.close={on.close()}>
    <form
      edits={edit @draft}
      key={topic.id}
      on.submit={
        await Server.topics.update(agenda.id, topic.id, form)
        on.close()
      }
    >
      <h2>"Edit your topic"</h2>
      <TopicFields topic={edit @draft}/>
      <Forecast agenda={agenda} topic_id={topic.id} need={@draft.need.value()}/>
      <drafts.Autosave name="topic {topic.id}"/>
      <footer>
        <button
          type="button"
          on.click={
            form.reset()
            on.close()
          }
        >
          "Cancel"
        </button>
        <button class="primary">"Save"</button>
      </footer>
    </form>
  </dialog.Dialog>
}

view TopicFields(edit topic: Draft<TopicDetails>, title_id: HtmlName? = none) {
  <Field label="Topic" id={title_id} value={edit @topic.title} required autocomplete="off"/>
  <div class="side-by-side">
    <Field label="Minimum minutes" type="number" value={edit @topic.need.minimum} required/>
    <Field label="Ideal minutes" type="number" value={edit @topic.need.ideal} required/>
  </div>
  <div>
    <label>"Note (optional)" <textarea rows="2" value={edit @topic.note}></textarea></label>
  </div>
}
