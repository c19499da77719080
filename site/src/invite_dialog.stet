// Where the chair brings colleagues into a meeting.
import browser
import widgets/dialog
import widgets/toasts
import ../../src/invitations
import ./copying { copy_text }
import ./layout { Field }

pub view InviteDialog(id: Str, code: Str, on.close) {
  var origin = browser.window.location.origin
  live link = "{@origin}/join/{id}/{code}"

  <dialog.Dialog aria-label="Invite colleagues" on.close={on.close()}>
    <div class="stack">
      <h2>"Invite colleagues"</h2>
      <p class="muted">"Anyone who has this link can join, read the agenda and add topics."</p>
      <Field label="Invitation link" value={@link} readonly data-never-store=""/>
      <div class="row">
        <button class="primary" autofocus on.click={await copy_text(@link, "The link")}>
          "Copy link"
        </button>
        <button
          on.click={
            await Server.invitations.renew(id)
            toasts.show("The old link no longer works.")
          }
        >
          "Replace link"
        </button>
        <button class="ghost end" on.click={on.close()}>"Done"</button>
      </div>
    </div>
  </dialog.Dialog>
}
