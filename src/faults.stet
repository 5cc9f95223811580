// Where a unit's wiring departs from its design. `net_of` has an item for each pin, which names its
// net, if it has one.
part proofs/faults

import ./continuity { Circuit, Link, are_groups, is_rising, joined }

// A pin that's in no net should be joined to nothing.
pub fn should_join(net_of: [Text?], a: Size, b: Size) -> Bool {
  claim result == are_meant_to_join(net_of, a, b)

  a == b or (net_of[a] is not none and net_of[a] == net_of[b])
}

pub spec fn are_meant_to_join(net_of: [Text?], a: Int, b: Int) -> Bool {
  a == b or (net_of.get(a) is some(some(net)) and net_of.get(b) == some(some(net)))
}

// Returns the links that leave a net. Those are what to cut, to undo every accidental join.
pub fn stray_links(circuit: Circuit, net_of: [Text?]) -> List<Link> {
  require net_of.size == circuit.labels.size
  claim every link: Link {
    result.has(link)
      == (circuit.links.has(link) and not are_meant_to_join(net_of, link.from, link.to))
  }

  // No accidental join goes unreported: its pins are joined to a link that's listed.
  claim every a in 0..net_of.size {
    every b in 0..net_of.size {
      if joined(circuit.links, a, b) and not are_meant_to_join(net_of, a, b) {
        any link in result { joined(circuit.links, a, link.from) }
      }
    }
  }

  // And there's no false alarm.
  claim every link in result { joined(circuit.links, link.from, link.to) }

  proof joins_have_stray_links(circuit.links, net_of)
  circuit.links.filter(link => not should_join(net_of, link.from, link.to))
}

// Returns the nets whose pins aren't all joined.
pub fn broken_nets(circuit: Circuit, net_of: [Text?]) -> Set<Text> {
  require net_of.size == circuit.labels.size
  claim every net: Text {
    result.has(net) == any a in 0..net_of.size {
      any b in 0..net_of.size {
        net_of[a] == some(net) and net_of[b] == some(net) and not joined(circuit.links, a, b)
      }
    }
  }

  var first_pins = Map<Text, Size>(), broken = Set<Text>()
  for pin, named in net_of {
    invariant every net, first in first_pins { first < pin and net_of[first] == some(net) }
    invariant every done in 0..pin {
      if net_of[done] is some(net) {
        first_pins.get(net) is some(first)
          and (broken.has(net) or circuit.labels[first] == circuit.labels[done])
      }
    }

    invariant every net in broken {
      first_pins.get(net) is some(first) and any done in 0..pin {
        net_of[done] == some(net) and circuit.labels[first] != circuit.labels[done]
      }
    }

    net = named else continue
    first = first_pins.get_or_insert(net, pin)
    if not circuit.joins(first, pin) { _ = broken.add(net) }
  }

  broken
}

// A connected group that's more than one net, or takes in a pin that's in none.
pub data AccidentalJoin { pins: List<Size>, links: List<Link> }

// Whether `join` has all the pins of one group, and just those of its links that leave a net.
pub spec fn is_accidental_join(links: [Link], net_of: [Text?], join: AccidentalJoin) -> Bool {
  join.pins.size > 0
    and is_rising(join.pins)
    and (every pin in join.pins { pin < net_of.size })
    and (every pin in 0..net_of.size { join.pins.has(pin) == joined(links, join.pins[0], pin) })
    and (every link in join.links { links.has(link) })
    and every link in links {
      join.links.has(link)
        == (join.pins.has(link.from) and not are_meant_to_join(net_of, link.from, link.to))
    }
}

pub fn accidental_joins(circuit: Circuit, net_of: [Text?]) -> List<AccidentalJoin> {
  require net_of.size == circuit.labels.size
  claim every join in result { is_accidental_join(circuit.links, net_of, join) }

  // No two pins are joined by accident without being reported together.
  claim every a in 0..net_of.size {
    every b in 0..net_of.size {
      if joined(circuit.links, a, b) and not are_meant_to_join(net_of, a, b) {
        any join in result { join.pins.has(a) and join.pins.has(b) }
      }
    }
  }

  // There's no false alarm, and no group is reported twice.
  claim every join in result {
    join.links.size > 0
      and every link in join.links { join.pins.has(link.from) and join.pins.has(link.to) }
  }

  claim every j in 0..result.size {
    every i in 0..j {
      not joined(circuit.links, result[i].pins[0], result[j].pins[0])
    }
  }

  by_group = stray_links(circuit, net_of).group_by(link => circuit.labels[link.from])
  prove every _, links in by_group {
    every link in links { circuit.links.has(link) }
  }

  prove every label, links in by_group {
    every link in circuit.links {
      links.has(link)
        == (circuit.labels[link.from] == label
          and not are_meant_to_join(net_of, link.from, link.to))
    }
  }

  groups = circuit.groups()
  prove every pins in groups {
    every pin in 0..net_of.size {
      pins.has(pin) == (circuit.labels[pin] == circuit.labels[pins[0]])
    }
  }

  groups.filter_map(pins => {
    AccidentalJoin { pins, links: try by_group.get(circuit.labels[pins[0]]) }
  })
}

// A net that's in several pieces. The pins in each piece are joined.
pub data MissingJoin { net: Text, pieces: List<List<Size>> }

// Whether `join` has all the pins of its net and no others, in the pieces that they're really in.
pub spec fn is_missing_join(links: [Link], net_of: [Text?], join: MissingJoin) -> Bool {
  join.pieces.size > 1
    and are_groups(links, join.pieces)
    and (every piece in join.pieces {
      every pin in piece { pin < net_of.size and net_of[pin] == some(join.net) }
    })
    and every pin in 0..net_of.size {
      if net_of[pin] == some(join.net) {
        any piece in join.pieces { piece.has(pin) }
      }
    }
}

pub fn missing_joins(circuit: Circuit, net_of: [Text?]) -> List<MissingJoin> {
  require net_of.size == circuit.labels.size
  claim every join in result { is_missing_join(circuit.links, net_of, join) }

  // No two pins that should be joined are apart without their net being reported, and only once.
  claim every a in 0..net_of.size {
    every b in 0..net_of.size {
      if are_meant_to_join(net_of, a, b) and not joined(circuit.links, a, b) {
        any join in result { net_of[a] == some(join.net) }
      }
    }
  }

  claim result.all_distinct(join => join.net)

  broken = broken_nets(circuit, net_of)
  var pins_of = Map<Text, List<Size>>()
  for pin, named in net_of {
    invariant every net, pins in pins_of {
      broken.has(net)
        and is_rising(pins)
        and every member in pins { member < pin and net_of[member] == some(net) }
    }

    invariant every done in 0..pin {
      if net_of[done] is some(net) and broken.has(net) {
        pins_of.get(net) is some(pins) and pins.has(done)
      }
    }

    if named is some(net) and broken.has(net) { pins_of.get_or_insert(net, []).push(pin) }
  }

  pins_of.map((net, pins) => MissingJoin { net, pieces: circuit.groups_among(pins) })
}
