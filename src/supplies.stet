// Whether two different power supplies are connected. `supply_of` has an item for each pin, which
// names the supply that comes out of it, if any does.
import ./continuity { Circuit, Link, is_path, joined }

pub spec fn are_apart(links: [Link], supply_of: [Text?]) -> Bool {
  every a, one in supply_of {
    every b, other in supply_of {
      if one is not none and other is not none and one != other { not joined(links, a, b) }
    }
  }
}

// Two supplies, a pin of each, and a path from the one pin to the other.
pub data Short { supplies: (Text, Text), from: Size, to: Size, path: List<Link> }

pub spec fn is_short(links: [Link], supply_of: [Text?], short: Short) -> Bool {
  short.supplies.0 != short.supplies.1
    and supply_of.get(short.from) == some(some(short.supplies.0))
    and supply_of.get(short.to) == some(some(short.supplies.1))
    and is_path(links, short.path, short.from, short.to)
}

// If there are several shorts, this returns the one whose second pin comes first in the design.
pub fn find_short(circuit: Circuit, supply_of: [Text?]) -> Short? {
  require supply_of.size == circuit.labels.size
  claim (result is none) == are_apart(circuit.links, supply_of)
  claim if result is some(short) { is_short(circuit.links, supply_of, short) }

  // For each group's label, the latest pin in it that's a supply's, and that supply.
  var latest = Map<Size, (Size, Text)>()
  for to, source in supply_of {
    invariant every label, (pin, name) in latest {
      pin < to and circuit.labels[pin] == label and supply_of[pin] == some(name)
    }

    invariant every pin in 0..to {
      if supply_of[pin] is some(name) {
        latest.get(circuit.labels[pin]) is some(seen) and seen.1 == name
      }
    }

    supply = source else continue
    if latest.get(circuit.labels[to]) is some((from, other)) and other != supply {
      path = circuit.path(from, to) else panic("pins with one label are joined")
      return Short { supplies: (other, supply), from, to, path }
    }

    latest[circuit.labels[to]] = (to, supply)
  }

  none
}
