// One meeting, with its agenda.
import ../../src/agendas
import ./agenda_list { AgendaList }
import ./attendee_list { AttendeeList }
import ./layout { Shell }
import ./meeting_header { MeetingHeader }
import ./times
import ./topic_forms { NewTopicForm }

view MeetingScreen(id: Text) at "/meetings/{id}" in Shell {
  live agenda = await Server.agendas.get(id)
  live is_open = @agenda.stage(times.now) is not :over

  <title>{@agenda.details.title}</title>
  <main class="flow">
    <MeetingHeader agenda={@agenda}/>
    if not @is_open {
      <p class="alert">"This meeting is over, so its agenda stays as it was."</p>
    }
    <div class="board">
      <AgendaList agenda={@agenda}/>
      <aside class="stack">
        if @is_open { <NewTopicForm agenda={@agenda}/> }
        <AttendeeList agenda={@agenda}/>
      </aside>
    </div>
  </main>
}
