// The screen that sets up a meeting, and the dialog that changes one.
import editing { Draft }
import locale
import router
import widgets/dialog
import ../../share/agenda { Agenda }
import ../../share/details { MeetingDetails }
import ../../src/meetings
import ./layout { Field, Shell }

view NewMeetingScreen() at "/new" in Shell {
  var draft = Draft<MeetingDetails>.blank()
  live zone = locale.zone_name() else "UTC"

  <title>"New meeting"</title>
  <main class="flow narrow">
    <hgroup>
      <h1>"New meeting"</h1>
      <p>"You'll chair it. Colleagues add their topics, and you put them in order."</p>
    </hgroup>
    <form
      class="card"
      edits={edit @draft}
      key={1}
      on.submit={
        id = await Server.meetings.create(@zone, form)
        form.reset()
        router.push("/meetings/{id}")
      }
    >
      <MeetingFields meeting={edit @draft} zone={@zone}/>
      <footer>
        <button type="button" on.click={router.push("/")}>"Cancel"</button>
        <button class="primary">"Create meeting"</button>
      </footer>
    </form>
  </main>
}

pub view MeetingEditor(agenda: Agenda, on.close) {
  var draft = Draft.of(agenda.details)

  <dialog.Dialog aria-label="Edit the meeting" on.close={on.close()}>
    <form
      edits={edit @draft}
      key={agenda.id}
      on.submit={
        await Server.meetings.update(agenda.id, form)
        on.close()
      }
    >
      <h2>"Edit the meeting"</h2>
      <MeetingFields meeting={edit @draft} zone={agenda.zone}/>
      <footer>
        <button type="button" on.click={on.close()}>"Cancel"</button>
        <button class="primary">"Save"</button>
      </footer>
    </form>
  </dialog.Dialog>
}

view MeetingFields(edit meeting: Draft<MeetingDetails>, zone: Str) {
  <Field label="Title" value={edit @meeting.title} required autofocus/>
  <Field label="Where (optional)" value={edit @meeting.location}/>
  <div class="side-by-side">
    <Field label="Date" type="date" value={edit @meeting.date} required/>
    <Field label="Start" type="time" value={edit @meeting.start} required/>
    <Field label="Finish" type="time" value={edit @meeting.finish} required/>
  </div>
  <small class="muted">"Times are in the {zone} time zone."</small>
}
