// The server and the page both move topics with this, so a drag shows just what will be saved.

// Puts one item just ahead of another, or last if `before` is none. Returns none if either of them
// isn't there.
pub fn moved<T: Owned + Copy + Equal>(
  items: [T],
  id: Str,
  before: Text?,
  id_of: fn(T) -> Text,
) -> List<T>? {
  claim if result is some(reordered) { is_permutation(reordered, items) }
  claim if result is some(reordered) { is_move(items, reordered, id, before, id_of) }
  claim if items.all_distinct(id_of) {
    (result is not none) == can_move(items.map(id_of), id, before)
  }

  var rest: List<T> = items
  item = rest.remove(try items.find_where(it => id_of(it) == id))
  position = if before is some(next) {
    try rest.find_where(it => id_of(it) == next)
  } else {
    rest.size
  }

  rest.insert(position, item)
  rest
}

// The item ends up where it was sent, and the others are as they were, in the same order.
pub spec fn is_move<T: Owned + Copy + Equal>(
  items: [T],
  reordered: [T],
  id: Str,
  before: Text?,
  id_of: fn(T) -> Text,
) -> Bool {
  any from in 0..items.size {
    any to in 0..reordered.size {
      id_of(items[from]) == id
        and identical(reordered[to], items[from])
        and reordered.get(to + 1).map(id_of) == before
        and identical(reordered.without(to), items.without(from))
    }
  }
}

pub spec fn can_move(ids: [Text], id: Str, before: Text?) -> Bool {
  ids.has(id) and if before is some(next) { next != id and ids.has(next) }
}

test "an item moves up, down or to the end, but not next to one that's missing" {
  letters: List<Text> = ["a", "b", "c"]
  expect moved(letters, "c", "a", it => it)?.join("") == "cab"
  expect moved(letters, "a", "c", it => it)?.join("") == "bac"
  expect moved(letters, "a", none, it => it)?.join("") == "bca"
  expect moved(letters, "a", "x", it => it) is none and moved(letters, "x", none, it => it) is none
}

test "an item can be dropped where it is, but not ahead of itself" {
  letters: List<Text> = ["a", "b", "c"]
  expect moved(letters, "a", "b", it => it) == letters
    and moved(letters, "c", none, it => it) == letters
  expect moved(letters, "b", "b", it => it) is none
}
