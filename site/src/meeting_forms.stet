// The screen that sets up a meeting.
import editing { Draft }
import locale
import router
import ../../share/details { MeetingDetails }
import ../../src/meetings
import ./layout { Field, Shell }

view NewMeetingScreen() at "/new" in Shell {
  var draft = Draft<MeetingDetails>.blank()
  live zone = locale.zone_name() else "UTC"

  <title>"New meeting"</title>
  <main class="flow narrow">
    <hgroup>
      <h1>"New meeting"</h1>
      <p>"You'll chair it. Colleagues add their topics, and you put them in order."</p>
    </hgroup>
    <form
      class="card"
      edits={edit @draft}
      key={1}
      on.submit={
        id = await Server.meetings.create(@zone, form)
        form.reset()
        router.push("/meetings/{id}")
      }
    >
      <MeetingFields meeting={edit @draft} zone={@zone}/>
      <footer>
        <button type="button" on.click={router.push("/")}>"Cancel"</button>
        <button class="primary">"Create meeting"</button>
      </footer>
    </form>
  </main>
}

view MeetingFields(edit meeting: Draft<MeetingDetails>, zone: Str) {
  <Field label="Title" value={edit @meeting.title} required autofocus/>
  <Field label="Where (optional)" value={edit @meeting.location}/>
  <div class="side-by-side">
    <Field label="Date" type="date" value={edit @meeting.date} required/>
    <Field label="Start" type="time" value={edit @meeting.start} required/>
    <Field label="Finish" type="time" value={edit @meeting.finish} required/>
  </div>
  <small class="muted">"Times are in the {zone} time zone."</small>
}
