import widgets/toasts

// Copies text, and says how that went. `what` begins the sentence, as in "The link".
pub fn copy_text(text: Str, what: Str) {
  if await Clipboard.write(text) {
    toasts.show("{what} has been copied.", kind: :success)
  } else {
    toasts.show("{what} couldn't be copied, since your browser didn't allow it.", kind: :error)
  }
}
