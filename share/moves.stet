// The server and the page both move topics with this, so a drag shows just what will be saved.

// Puts one item just ahead of another, or last if `before` is none. Returns none if either of them
// isn't there.
pub fn moved<T: Owned + Copy + Equal>(
  items: [T],
  id: Str,
  before: Text?,
  id_of: fn(T) -> Text,
) -> List<T>? {
  claim if result is some(reordered) { is_permutation(reordered, items) }

  var rest: List<T> = items
  item = rest.remove(try items.find_where(it => id_of(it) == id))
  position = if before is some(next) {
    try rest.find_where(it => id_of(it) == next)
  } else {
    rest.size
  }

  rest.insert(position, item)
  rest
}

test "an item moves up, down or to the end, but not next to one that's missing" {
  letters: List<Text> = ["a", "b", "c"]
  expect moved(letters, "c", "a", it => it)?.join("") == "cab"
  expect moved(letters, "a", "c", it => it)?.join("") == "bac"
  expect moved(letters, "a", none, it => it)?.join("") == "bca"
  expect moved(letters, "a", "x", it => it) is none and moved(letters, "x", none, it => it) is none
}
