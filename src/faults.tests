// Pins 0 to 2 are net A, pins 3 and 4 are net B, and pins 5 and 6 are in no net.
const nets: List<Text?> = [some("A"), some("A"), some("A"), some("B"), some("B"), none, none]

fn link(from: Size, to: Size) -> Link { Link { from, to, via: :wire(1) } }
fn circuit_of(links: List<Link>) -> Circuit { continuity.trace_links(7, links) }

test "any wiring that joins just the nets has no faults" {
  circuit = circuit_of([link(0, 2), link(1, 2), link(0, 1), link(4, 3)])
  expect accidental_joins(circuit, nets) == [] and missing_joins(circuit, nets) == []
}

test "two pins that are in no net aren't meant to be joined" {
  expect accidental_joins(circuit_of([link(5, 6)]), nets)
    == [AccidentalJoin { pins: [5, 6], links: [link(5, 6)] }]
}

test "a net can be both broken and joined to another" {
  circuit = circuit_of([link(0, 2), link(1, 3), link(3, 4), link(4, 1)])
  expect accidental_joins(circuit, nets)
    == [AccidentalJoin { pins: [1, 3, 4], links: [link(1, 3), link(4, 1)] }]
  expect missing_joins(circuit, nets) == [MissingJoin { net: "A", pieces: [[0, 2], [1]] }]
}

test "a net that's only joined by way of another isn't broken" {
  circuit = circuit_of([link(0, 1), link(1, 3), link(3, 4), link(4, 2)])
  expect missing_joins(circuit, nets) == [] and accidental_joins(circuit, nets).size == 1
}
