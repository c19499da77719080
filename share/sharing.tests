pub fn need(minimum: Minutes, ideal: Minutes) -> Need { Need { minimum, ideal } }

test "spare minutes go round in order, so the earlier topics get the odd ones" {
  expect share_out([need(10, 30), need(5, 30), need(20, 30)], 43) == [13, 8, 22]
}

test "a topic that has its ideal is passed over" {
  expect share_out([need(10, 11), need(5, 30), need(5, 5), need(5, 30)], 35) == [11, 10, 5, 9]
}

test "minutes that nobody wants are left free" {
  expect share_out([need(5, 10), need(5, 15)], 60) == [10, 15]
}

test "minimums that fit exactly are all granted, and a minute less drops the last" {
  needs = [need(10, 20), need(10, 12), need(10, 20)]
  expect share_out(needs, 30) == [10, 10, 10]
  expect share_out(needs, 29) == [17, 12]
}

test "a short topic doesn't jump over a long one that has dropped off" {
  expect share_out([need(10, 10), need(30, 30), need(1, 1)], 20) == [10]
}

test "a stretch may have no topics, or no room for any" {
  expect share_out([], 30).is_empty()
  expect share_out([need(10, 20)], each(0, 9)).is_empty()
}
