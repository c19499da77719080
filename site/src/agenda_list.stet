// The topics in order, with their start times, the pins between them, and the minutes left free.
import icons { Icon }
import extra/sortable { Sortable }
import ../../share/agenda { Agenda, Line }
import ../../src/arranging
import ./explanations { GettingStarted, HowTimeIsShared }
import ./server_time
import ./time_wording { clock_text }
import ./topic_row { TopicRow }

pub view AgendaList(agenda: Agenda) {
  live lines = agenda.lines(server_time.now)
  live is_open = agenda.stage(server_time.now) is not :over

  <section class="stack" aria-label="Agenda">
    if @lines.is_empty() and @is_open {
      <GettingStarted minutes={agenda.details.minutes()}/>
    } else if @lines.is_empty() {
      <p class="empty">"Nobody added a topic."</p>
    } else {
      <div class="card sheet">
        if agenda.is_chair and @is_open {
          <Sortable
            class="agenda"
            label="Topics"
            items={@lines}
            id={line => line.topic.id}
            name={line => line.topic.details.title}
            by_handle_only={true}
            on.move={Server.arranging.move(agenda.id, value.id, value.before)}
          >
            view row(line) { <Entry agenda={agenda} line={line}/> }
          </Sortable>
        } else {
          <ul class="agenda" aria-label="Topics">
            for line in @lines key line.topic.id { <li><Entry agenda={agenda} line={line}/></li> }
          </ul>
        }
        <FreeTime
          minutes={agenda.free_at_end(server_time.now)}
          until={agenda.details.finish_minute()}
        />
        <p class="marker finish">
          <span class="when">{clock_text(agenda.details.finish_minute())}</span>
          <span><Icon name={icons.flag}/>"Finish"</span>
        </p>
      </div>
      <HowTimeIsShared/>
    }
  </section>
}

view Entry(agenda: Agenda, line: Line) {
  <div class="entry">
    if line.topic.pin is some(pin) {
      <FreeTime minutes={line.free_before} until={pin.minute()}/>
      <p class="marker pin">
        <span class="when">{clock_text(pin.minute())}</span>
        <span>
          <Icon name={icons.pin}/>
          if pin.visitor.is_blank() { "Pinned" } else { "Pinned for {pin.visitor}" }
        </span>
      </p>
    }
    <TopicRow agenda={agenda} line={line}/>
  </div>
}

view FreeTime(minutes: Int, until: Int) {
  if minutes > 0 {
    <p class="marker free">
      <span class="when">{clock_text(until - minutes)}</span>
      <span><Icon name={icons.coffee}/>"{minutes} min free"</span>
    </p>
  }
}
