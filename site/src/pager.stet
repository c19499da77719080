// Turns the pages of a list, if it has more than one.

// `label` says what's listed, as in "past meetings".
pub view Pager(label: Str, page: Int, last_page: Int, on.turn: Int) {
  if last_page > 1 {
    <nav class="row" aria-label="Pages of {label}">
      <button aria-label="Previous {label}" disabled={page == 1} on.click={on.turn(page - 1)}>
        "Previous"
      </button>
      <span role="status">"Page {page} of {last_page}"</span>
      <button aria-label="Next {label}" disabled={page == last_page} on.click={on.turn(page + 1)}>
        "Next"
      </button>
    </nav>
  }
}
