// Pins 0 and 1 are both 5V's, pin 2 is 3V3's, and pin 3 is no supply's.
fn short_with(ends: [(Int, Int)]) -> Short? {
  links = ends.map(((from, to)) => Link { from, to, via: :wire(1) })
  find_short(continuity.trace_links(4, links), [some("5V"), some("5V"), some("3V3"), none])
}

test "a supply may be joined to itself, and to pins that are no supply's" {
  expect short_with([]) is none
  expect short_with([(0, 1), (1, 3)]) is none
}

test "any pin of a supply can be shorted, by way of other pins" {
  short = short_with([(2, 3), (3, 1)]) else panic("there's a short")
  expect short.supplies == ("5V", "3V3") and short.from == 1
  expect short.path.map(link => link.to) == [3, 2]
}
