// Where an owner copies a topic, often one that has dropped off, to another of their meetings.
import locale
import router
import widgets/dialog
import ../../share/agenda { Agenda }
import ../../share/details { TopicDetails }
import ../../src/agendas
import ../../src/topics
import ./forecast { forecast_text }
import ./pager { Pager }
import ./server_time

pub view CopyToMeetingDialog(from_id: Str, topic: TopicDetails, on.close) {
  var page = 1
  live coming = Server.agendas.coming(@page)

  <dialog.Dialog aria-label="Copy to another meeting" on.close={on.close()}>
    <div class="stack">
      <h2>"Copy “{topic.title}”"</h2>
      if @coming is some(meetings) {
        others = meetings.items.filter(meeting => meeting.id != from_id)
        if others.is_empty() and meetings.last_page == 1 {
          <p class="empty">"You have no other meetings coming up."</p>
        } else {
          <ul class="list">
            for other in others { <Destination agenda={other} topic={topic}/> }
          </ul>
          <Pager
            label="meetings"
            page={meetings.page}
            last_page={meetings.last_page}
            on.turn={@page = value}
          />
        }
      }
      <div class="row"><button class="end" on.click={on.close()}>"Cancel"</button></div>
    </div>
  </dialog.Dialog>
}

view Destination(agenda: Agenda, topic: TopicDetails) {
  live name = "{agenda.details.title}, {locale.date(agenda.details.date, :month_and_day)}"

  <li>
    <div>{@name}<small>{forecast_text(agenda, none, topic.need, server_time.now)}</small></div>
    <button
      aria-label="Add to {@name}"
      on.click={
        _ = await Server.topics.add(agenda.id, topic)
        router.push("/meetings/{agenda.id}")
      }
    >
      "Add"
    </button>
  </li>
}
