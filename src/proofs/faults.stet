part of faults

spec fn reaches_stray_link(links: [Link], net_of: [Text?], pin: Int) -> Bool {
  any link in links {
    joined(links, pin, link.from) and not are_meant_to_join(net_of, link.from, link.to)
  }
}

// Pins that aren't in one net can only be joined by way of a link that leaves a net.
proof fn joins_have_stray_links(links: [Link], net_of: [Text?]) {
  claim every a in 0..net_of.size {
    every b in 0..net_of.size {
      if joined(links, a, b) and not are_meant_to_join(net_of, a, b) {
        reaches_stray_link(links, net_of, a)
      }
    }
  } by {
    continuity.only_a_chain_joins(links, a, b)
    chain_has_stray_link(links, net_of, continuity.some_chain(links, a, b), a, b)
  }
}

proof fn chain_has_stray_link(links: [Link], net_of: [Text?], pins: [Int], a: Int, b: Int) {
  require continuity.is_chain(links, pins, a, b), not are_meant_to_join(net_of, a, b)
  claim reaches_stray_link(links, net_of, a)

  previous = pins[pins.size - 2]
  earlier = pins[..pins.size - 1]
  if are_meant_to_join(net_of, a, previous) {
    continuity.any_chain_joins(links, earlier, a, previous)
  } else {
    chain_has_stray_link(links, net_of, earlier, a, previous)
  }
}
