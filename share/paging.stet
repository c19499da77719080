// Cuts a list that has no limit into pages, which are numbered from 1.

pub data Paged<T> { items: List<T>, page: Int, last_page: Int }

// A list may have shrunk since it was shown, so this gives the nearest page that there is.
pub fn page_of(ids: [Text], wanted: Int, per_page: Int) -> Paged<Text> {
  require per_page > 0
  claim result.items.size <= per_page

  last_page = max(1, ids.size.ceil_div(per_page))
  page = wanted.clamp(1, last_page)
  from = (page - 1) * per_page
  Paged { items: ids[from..min(from + per_page, ids.size)], page, last_page }
}

test "the pages have every item once, in order" (ids: List<Text>) {
  per_page = each(1, 2, 12)
  pages = List.filled_by(page_of(ids, 1, per_page).last_page, i => page_of(ids, i + 1, per_page))
  expect pages.flat_map(it => it.items) == ids
  expect ids.is_empty() or pages.all(it => not it.items.is_empty())
}

test "a page that isn't there gives the nearest that is" {
  ids: List<Text> = ["a", "b", "c"]
  expect page_of(ids, each(Int.min_value(), 0), 2).items == ["a", "b"]
  expect page_of(ids, each(3, Int.max_value()), 2).items == ["c"]
  expect page_of([], 2, 2).page == 1
}
