// What a meeting is, and when and where.
import icons { Icon }
import locale
import ../../share/agenda { Agenda }
import ./meeting_menu { MeetingMenu }
import ./time_wording { is_elsewhere, span_text }

pub view MeetingHeader(agenda: Agenda) {
  live details = agenda.details

  <header>
    <hgroup>
      <h1>{@details.title}</h1>
      <p class="facts">
        <span><Icon name={icons.calendar}/>{locale.date(@details.date, :full)}</span>
        <span>
          <Icon name={icons.clock}/>{span_text(@details.start_minute(), @details.finish_minute())}
        </span>
        if not @details.location.is_blank() {
          <span><Icon name={icons.map_pin}/>{@details.location}</span>
        }
        <span><Icon name={icons.gavel}/>"Chaired by {agenda.chair}"</span>
      </p>
    </hgroup>
    <MeetingMenu agenda={agenda}/>
  </header>
  if is_elsewhere(agenda) {
    <p class="alert" id="zone">
      "These times are in the {agenda.zone} time zone. Where you are, it starts on {locale.date_time(agenda.starts_at)}."
    </p>
  }
}
