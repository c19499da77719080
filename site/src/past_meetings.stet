// The meetings that are over, in a table that can be searched.
import locale
import extra/data_table { DataTable, column }
import ../../share/agenda { PastMeeting }

pub view PastMeetings(meetings: List<PastMeeting>) {
  live columns = [
    column("title", "Meeting"), column("date", "Date"), column("chair", "Chair"),
    column("topics", "Topics"), column("dropped", "Dropped off"),
  ]
  live table = data_table.table(meetings, meeting => meeting.id, @columns)

  <section>
    <h2>"Past meetings"</h2>
    <DataTable table={@table} label="Past meetings">
      view cell(meeting, field) {
        match field {
          "title" => <a href="/meetings/{meeting.id}">{meeting.title}</a>
          "date" => "{locale.date(meeting.date)}"
          "chair" => "{meeting.chair}"
          "topics" => "{meeting.topics}"
          else => "{meeting.dropped}"
        }
      }
    </DataTable>
  </section>
}
