// Invitations and mailed links have their code after a #. A browser doesn't send that part, so no
// access log has it.
import router

// The code of the screen that's showing, even while the next one loads. It's "" if there's none,
// and while the server is drawing the page.
pub fn link_code() -> Text {
  escaped = router.shown_url().cut('#').1 else return ""
  escaped.percent_decode_lenient().utf8_lossy()
}
