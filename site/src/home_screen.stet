// The first screen has the meetings that someone is in, and how their own topics are doing.
import icons { Icon }
import locale
import ../../share/agenda { Agenda, Line }
import ../../src/agendas
import ./layout { Shell }
import ./overview { fit_text }
import ./pager { Pager }
import ./past_meetings { PastMeetings }
import ./plain_text { share_text }
import ./server_time
import ./time_wording { clock_text, is_elsewhere, span_text }
import ./timeline { Timeline }

view HomeScreen(edit page: Int = 1, edit past_page: Int = 1) at "/" in Shell {
  live coming = await Server.agendas.coming(@page)
  live past = await Server.agendas.past(@past_page)

  <title>"Your meetings"</title>
  <main class="flow">
    <header>
      <h1>"Your meetings"</h1>
      <a class="button primary" href="/new"><Icon name={icons.plus}/>"New meeting"</a>
    </header>
    if @coming.items.is_empty() {
      <p class="empty">
        "Nothing is coming up. Set up a meeting, or open the invitation link that a chair has sent you."
      </p>
    } else {
      <div class="meetings">
        for agenda in @coming.items { <MeetingCard agenda={agenda}/> }
      </div>
      <Pager
        label="coming meetings"
        page={@coming.page}
        last_page={@coming.last_page}
        on.turn={@page = value}
      />
    }
    if not @past.items.is_empty() {
      <PastMeetings meetings={@past.items}/>
      <Pager
        label="past meetings"
        page={@past.page}
        last_page={@past.last_page}
        on.turn={@past_page = value}
      />
    }
  </main>
}

view MeetingCard(agenda: Agenda) {
  live details = agenda.details
  live mine = agenda.lines(server_time.now).filter(line => line.topic.is_mine)

  <article class="card stack meeting">
    <div class="row">
      <span class="date">{locale.date(@details.date, :full)}</span>
      match agenda.stage(server_time.now) {
        :upcoming => {}
        :under_way => <span class="badge primary end">"On now"</span>
        :over => <span class="badge end">"Over"</span>
      }
    </div>
    <h2><a href="/meetings/{agenda.id}">{@details.title}</a></h2>
    <p class="facts">
      <span>
        <Icon name={icons.clock}/>{span_text(@details.start_minute(), @details.finish_minute())}
      </span>
      if is_elsewhere(agenda) {
        <span><Icon name={icons.globe}/>"{agenda.zone} time"</span>
      }
      <span>
        <Icon name={icons.gavel}/>
        if agenda.is_chair { "You chair" } else { "{agenda.chair} chairs" }
      </span>
    </p>
    <Timeline agenda={agenda} is_compact={true}/>
    <p class="muted">{fit_text(agenda, server_time.now)}</p>
    if not @mine.is_empty() {
      <ul class="mine" aria-label="Your topics">
        for line in @mine key line.topic.id {
          <OwnTopic line={line} minute={agenda.minute_at(server_time.now)}/>
        }
      </ul>
    }
  </article>
}

view OwnTopic(line: Line, minute: Int) {
  <li>
    <span>{line.topic.details.title}</span>
    if line.slot() is some(slot) {
      <span class="outcome muted">"{clock_text(slot.start)}, {share_text(line, minute)}"</span>
    } else {
      <span class="outcome danger">{share_text(line, minute)}</span>
    }
  </li>
}
