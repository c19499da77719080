// What an invitation link opens. A visitor is asked to sign in or create an account first.
import locale
import router
import ../../src/invitations { Invitation }
import ./layout { Shell }
import ./links { link_code }
import ./time_wording { span_text }

// The link is /join/ID#CODE.
view JoinScreen(id: Text) at "/join/{id}" in Shell {
  // The server draws the first screen without the code, and runs no tasks.
  var is_in_browser = false
  task take_over { @is_in_browser = true }

  <title>"You're invited"</title>
  <main class="flow narrow">
    if @is_in_browser { <InvitationOrRefusal id={id} code={link_code()}/> }
  </main>
}

view InvitationOrRefusal(id: Str, code: Str) {
  live invitation = Server.invitations.show(id, code)

  // Another link may be opened while a press is on its way. The card goes then, so it couldn't
  // catch the refusal, which would seem to be about that other link.
  action join(pressed_code: Text) {
    skip if running

    await Server.invitations.accept(id, pressed_code) catch error {
      if error.kind is :not_found and pressed_code != link_code() { return }
      fail error
    }

    router.replace("/meetings/{id}")
  }

  if @invitation.failure is some(error) {
    <h1>{error.message}</h1>
    <a href="/">"Go to your meetings"</a>
  } else if @invitation is some(invitation) {
    <InvitationCard id={id} invitation={invitation} is_joining={join.running} on.join={join(code)}/>
  }
}

// Links that have the code in their path are still in people's mail.
view PathLink(id: Text, code: Text) at "/join/{id}/{code}" {
  task redirect { router.replace("/join/{id}#{code}") }
}

view InvitationCard(id: Str, invitation: Invitation, is_joining: Bool, on.join) {
  live details = invitation.details

  <div class="card stack">
    <p class="muted">"{invitation.chair} invites you to"</p>
    <h1>{@details.title}</h1>
    hours = span_text(@details.start_minute(), @details.finish_minute())
    <p>"{locale.date(@details.date, :full)}, {hours} ({invitation.zone})"</p>
    if invitation.has_joined {
      <a class="button primary" href="/meetings/{id}">"Open the agenda"</a>
    } else {
      <button class="primary" aria-busy={is_joining} on.click={on.join()}>
        "Join the meeting"
      </button>
    }
  </div>
}
