const start = Pair { a: 0, b: 0 }

expect differing_pairs([], [], start, 9) == []

// Which number labels a group makes no difference.
expect differing_pairs([0, 0, 2], [1, 1, 0], start, 9) == []

test "one wire between two groups shows on every pair across them, a page at a time" {
  apart: List<Size> = [0, 0, 2, 2]
  wired: List<Size> = [0, 0, 0, 0]
  page = differing_pairs(apart, wired, start, 3)
  expect page == [Pair { a: 0, b: 2 }, Pair { a: 0, b: 3 }, Pair { a: 1, b: 2 }]
  expect differing_pairs(apart, wired, page[2], 3) == [Pair { a: 1, b: 3 }]
}
