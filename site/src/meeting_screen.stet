// One meeting, with its agenda.
import drafts
import ../../share/agenda { Agenda }
import ../../src/agendas
import ../../src/arranging
import ./agenda_list { AgendaList }
import ./attendee_list { AttendeeList }
import ./layout { Shell }
import ./meeting_header { MeetingHeader }
import ./overview { Overview }
import ./server_time
import ./topic_forms { NewTopicForm }

view MeetingScreen(id: Text) at "/meetings/{id}" in Shell {
  live saved = await Server.agendas.get(id)
  live agenda = with_pending_moves(@saved)
  live is_open = @agenda.stage(server_time.now) is not :over

  <title>{@agenda.details.title}</title>
  <main class="flow">
    <MeetingHeader agenda={@agenda}/>
    <Overview agenda={@agenda}/>
    <div class="board">
      <AgendaList agenda={@agenda}/>
      <aside class="stack">
        <div class="unsaved screen-only"><drafts.UnsavedDrafts/></div>
        if @is_open { <NewTopicForm agenda={@agenda}/> }
        <AttendeeList agenda={@agenda}/>
      </aside>
    </div>
  </main>
}

// A dragged topic gets its new time at once, and goes back by itself if the move isn't saved.
fn with_pending_moves(saved: Agenda) -> Agenda {
  var shown = copy saved
  for call in Server.arranging.move.pending {
    if shown.after_move(call.args.topic_id, call.args.before, server_time.now) is some(next) {
      shown = next
    }
  }

  shown
}
