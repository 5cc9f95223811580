// Where a unit's wiring departs from its design. `net_of` has an item for each pin, which names its
// net, if it has one.
part proofs/faults

import ./continuity { Circuit, Link, joined }

// A pin that's in no net should be joined to nothing.
pub fn should_join(net_of: [Text?], a: Size, b: Size) -> Bool {
  claim result == are_meant_to_join(net_of, a, b)

  a == b or (net_of[a] is not none and net_of[a] == net_of[b])
}

pub spec fn are_meant_to_join(net_of: [Text?], a: Int, b: Int) -> Bool {
  a == b or (net_of.get(a) is some(some(net)) and net_of.get(b) == some(some(net)))
}

// Returns the links that leave a net. Those are what to cut, to undo every accidental join.
pub fn stray_links(circuit: Circuit, net_of: [Text?]) -> List<Link> {
  require net_of.size == circuit.labels.size
  claim every link: Link {
    result.has(link)
      == (circuit.links.has(link) and not are_meant_to_join(net_of, link.from, link.to))
  }

  // No accidental join goes unreported: its pins are joined to a link that's listed.
  claim every a in 0..net_of.size {
    every b in 0..net_of.size {
      if joined(circuit.links, a, b) and not are_meant_to_join(net_of, a, b) {
        any link in result { joined(circuit.links, a, link.from) }
      }
    }
  }

  // And there's no false alarm.
  claim every link in result { joined(circuit.links, link.from, link.to) }

  proof joins_have_stray_links(circuit.links, net_of)
  circuit.links.filter(link => not should_join(net_of, link.from, link.to))
}

// Returns the nets whose pins aren't all joined.
pub fn broken_nets(circuit: Circuit, net_of: [Text?]) -> Set<Text> {
  require net_of.size == circuit.labels.size
  claim every net: Text {
    result.has(net) == any a in 0..net_of.size {
      any b in 0..net_of.size {
        net_of[a] == some(net) and net_of[b] == some(net) and not joined(circuit.links, a, b)
      }
    }
  }

  var first_pins = Map<Text, Size>(), broken = Set<Text>()
  for pin, named in net_of {
    invariant every net, first in first_pins { first < pin and net_of[first] == some(net) }
    invariant every done in 0..pin {
      if net_of[done] is some(net) {
        first_pins.get(net) is some(first)
          and (broken.has(net) or circuit.labels[first] == circuit.labels[done])
      }
    }

    invariant every net in broken {
      first_pins.get(net) is some(first) and any done in 0..pin {
        net_of[done] == some(net) and circuit.labels[first] != circuit.labels[done]
      }
    }

    net = named else continue
    first = first_pins.get_or_insert(net, pin)
    if not circuit.joins(first, pin) { _ = broken.add(net) }
  }

  broken
}

// A connected group that's more than one net, or takes in a pin that's in none.
pub data AccidentalJoin { pins: List<Size>, links: List<Link> }

pub fn accidental_joins(circuit: Circuit, net_of: [Text?]) -> List<AccidentalJoin> {
  by_group = stray_links(circuit, net_of).group_by(link => circuit.labels[link.from])
  circuit.groups().filter_map(pins => {
    AccidentalJoin { pins, links: try by_group.get(circuit.labels[pins[0]]) }
  })
}

// A net that's in several pieces. The pins in each piece are joined.
pub data MissingJoin { net: Text, pieces: List<List<Size>> }

pub fn missing_joins(circuit: Circuit, net_of: [Text?]) -> List<MissingJoin> {
  broken = broken_nets(circuit, net_of)
  var pins_of = Map<Text, List<Size>>()
  for pin, named in net_of {
    if named is some(net) and broken.has(net) { pins_of.get_or_insert(net, []).push(pin) }
  }

  pins_of.map((net, pins) => MissingJoin {
    net,
    pieces: pins.group_by(pin => circuit.labels[pin]).values(),
  })
}
