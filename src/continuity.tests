type SmallPin = Int where 0 <= it < 8

fn circuit_of(pin_count: Size, ends: [(Int, Int)]) -> Circuit {
  trace_links(pin_count, ends.map(((from, to)) => Link { from, to, via: :wire(1) }))
}

expect circuit_of(0, []).groups() == []
expect circuit_of(2, [(1, 1)]).groups() == [[0], [1]]
expect circuit_of(6, [(4, 1), (5, 2), (0, 4), (1, 4)]).groups() == [[0, 1, 4], [2, 5], [3]]

test "a ring outlasts one cut, but not two" {
  expect circuit_of(4, [(1, 2), (2, 3), (3, 0)]).joins(0, 1)
  expect not circuit_of(4, [(1, 2), (3, 0)]).joins(0, 1)
}

test "each pin is listed once" (ends: List<(SmallPin, SmallPin)>) {
  groups = circuit_of(8, ends.map(((from, to)) => (Int(from), Int(to)))).groups()
  expect groups.flat_map(group => copy group).sorted() == [0, 1, 2, 3, 4, 5, 6, 7]
}

test "a path takes the shorter way round, and runs from the first pin to the second" {
  ring = circuit_of(6, [(0, 1), (1, 2), (2, 3), (4, 3), (0, 4)])
  expect ring.path(3, 0) is some(path) and path.map(link => link.to) == [4, 0]
  expect ring.path(5, 5) == some([]) and ring.path(0, 5) is none
}

test "a path is found for any two joined pins" (
  ends: List<(SmallPin, SmallPin)>,
  a: SmallPin,
  b: SmallPin,
) {
  circuit = circuit_of(8, ends.map(((from, to)) => (Int(from), Int(to))))
  expect (circuit.path(a, b) is not none) == circuit.joins(a, b)
}
