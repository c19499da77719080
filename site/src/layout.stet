// What the screens share.
import avatar { Avatar }
import icons { Icon }
import router
import widgets/dialog
import widgets/toasts
import widgets/tooltips
import ../../src/account
import ../../src/clocks
import ./server_time
import ./sign_in { SignInAgain }
import ./signing_out { sign_out }

// Goes around every screen.
pub view Layout(children: view()) {
  <title>"Agenda That Fits"</title>
  if Server.session_ended { <SignInAgain/> }

  // Put any header in here too. An invisible screen keeps its typing and its scroll position.
  <div class.signed-out={Server.session_ended}>
    children()
    <dialog.ConfirmDialog/>
    <toasts.ToastList/>
    <tooltips.Tooltips/>
  </div>

  // The last title wins, and the screen's may be private.
  if Server.session_ended { <title>"Sign in again"</title> }
}

// Goes around the screens that need an account.
pub view Shell(children: view()) in Layout {
  live name = await Server.account.my_name()
  live is_staff = await Server.account.is_staff()
  live rough_time = await Server.clocks.roughly()

  task live { await Server.follow_changes() }

  <server_time.FollowServerClock rough_time={@rough_time}/>
  <div class="shell">
    <header>
      <a class="brand" href="/"><Icon name={icons.chart_no_axes_gantt}/>"Agenda That Fits"</a>
      <nav>
        <a href="/" aria-current={if router.segments().is_empty() { "page" }}>
          <Icon name={icons.calendar_days}/>"Meetings"
        </a>
        if @is_staff {
          <a href="/people" aria-current={if router.segments() == ["people"] { "page" }}>
            <Icon name={icons.users}/>"People"
          </a>
        }
        <a href="/account" aria-current={if router.segments() == ["account"] { "page" }}>
          <Icon name={icons.circle_user}/>"Account"
        </a>
      </nav>
      <div class="row screen-only">
        <Avatar name={@name} class="wide-only"/>
        <span class="wide-only">{@name}</span>
        <button class="ghost" on.click={sign_out()}>"Sign out"</button>
      </div>
    </header>
    children()
  </div>
}

// Goes around the screens that a visitor may see.
pub view Narrow(children: view()) in Layout { <main class="flow narrow">children()</main> }

// An input and its label. If what's typed is refused, Stet puts the reason after the label, inside
// the div.
pub view Field(label: Str, ...input) {<div><label>{label} <input .../></label></div>}
