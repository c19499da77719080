// What an invitation link opens. A visitor is asked to sign in or create an account first.
import locale
import router
import ../../src/invitations
import ./layout { Shell }
import ./times { span_text }

view JoinScreen(id: Text, code: Text) at "/join/{id}/{code}" in Shell {
  live invitation = await Server.invitations.show(id, code)
  live details = @invitation.details

  <title>"You're invited"</title>
  <main class="flow narrow">
    <div class="card stack">
      <p class="muted">"{@invitation.chair} invites you to"</p>
      <h1>{@details.title}</h1>
      hours = span_text(@details.start_minute(), @details.finish_minute())
      <p>"{locale.date(@details.date, :full)}, {hours} ({@invitation.zone})"</p>
      if @invitation.has_joined {
        <a class="button primary" href="/meetings/{id}">"Open the agenda"</a>
      } else {
        <button
          class="primary"
          on.click={
            await Server.invitations.accept(id, code)
            router.replace("/meetings/{id}")
          }
        >
          "Join the meeting"
        </button>
      }
    </div>
  </main>
}
