// One meeting, with its agenda.
import ../../src/agendas
import ./attendee_list { AttendeeList }
import ./layout { Shell }
import ./meeting_header { MeetingHeader }

view MeetingScreen(id: Text) at "/meetings/{id}" in Shell {
  live agenda = await Server.agendas.get(id)

  <title>{@agenda.details.title}</title>
  <main class="flow">
    <MeetingHeader agenda={@agenda}/>
    <div class="board">
      <aside class="stack"><AttendeeList agenda={@agenda}/></aside>
    </div>
  </main>
}
