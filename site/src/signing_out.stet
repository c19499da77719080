// A draft of a topic is as private as its meeting, so it doesn't outlast a sign-out. Stet's own
// `erase_unsent_at_sign_out` won't do, since it also erases drafts when a session ends by itself.
import calls

pub fn sign_out() {
  erase_drafts()

  // This waits for unfinished saves itself, and holds even if the tab is closed meanwhile.
  Server.sign_out("/")
}

// A save that fails during that wait stores its draft again.
task erase_after_saves { await calls.at_sign_out(() => erase_drafts()) }

// These are the account's own keys. `drafts.discard` would leave a draft that's being sent.
fn erase_drafts() {
  for key in Storage.keys(:unsent) { _ = Storage.set(:unsent, key, none) }
}
