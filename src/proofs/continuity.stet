part of continuity

// ## Chains

proof fn joined_is_reflexive(links: [Link], a: Int) { claim joined(links, a, a) }

proof fn joined_is_transitive(links: [Link], a: Int, b: Int, c: Int) {
  require joined(links, a, b), joined(links, b, c)
  claim joined(links, a, c)

  if links.last() is some(last) {
    rest = links[..links.size - 1]
    (x, y) = (last.from, last.to)
    if joined(rest, a, b) and joined(rest, b, c) { joined_is_transitive(rest, a, b, c) }
    if joined(rest, a, b) and joined(rest, b, x) { joined_is_transitive(rest, a, b, x) }
    if joined(rest, a, b) and joined(rest, b, y) { joined_is_transitive(rest, a, b, y) }
    if joined(rest, x, b) and joined(rest, b, c) { joined_is_transitive(rest, x, b, c) }
    if joined(rest, y, b) and joined(rest, b, c) { joined_is_transitive(rest, y, b, c) }
    if joined(rest, a, x) and joined(rest, x, c) { joined_is_transitive(rest, a, x, c) }
    if joined(rest, a, y) and joined(rest, y, c) { joined_is_transitive(rest, a, y, c) }
  }
}

proof fn link_joins(links: [Link], a: Int, b: Int) {
  require is_linked(links, a, b)
  claim joined(links, a, b)

  rest = links[..links.size - 1]
  joined_is_reflexive(rest, a)
  joined_is_reflexive(rest, b)
  if is_linked(rest, a, b) { link_joins(rest, a, b) }
}

// A chain from `a` to `b`, if they're joined.
pub spec fn some_chain(links: [Link], a: Int, b: Int) -> [Int] {
  last = links.last() else return [a]
  rest = links[..links.size - 1]
  if joined(rest, a, b) { return some_chain(rest, a, b) }
  if joined(rest, a, last.from) and joined(rest, last.to, b) {
    return some_chain(rest, a, last.from) + some_chain(rest, last.to, b)
  }

  some_chain(rest, a, last.to) + some_chain(rest, last.from, b)
}

proof fn some_chain_is_chain(links: [Link], a: Int, b: Int) {
  require joined(links, a, b)
  claim is_chain(links, some_chain(links, a, b), a, b)

  if links.last() is some(last) {
    rest = links[..links.size - 1]
    if joined(rest, a, b) {
      some_chain_is_chain(rest, a, b)
    } else {
      is_forward = joined(rest, a, last.from) and joined(rest, last.to, b)
      (near, far) = if is_forward { (last.from, last.to) } else { (last.to, last.from) }
      some_chain_is_chain(rest, a, near)
      some_chain_is_chain(rest, far, b)

      // Both halves are still chains with the last link added, and it joins the one to the other.
      chain_outlasts_new_link(links, some_chain(rest, a, near), a, near)
      chain_outlasts_new_link(links, some_chain(rest, far, b), far, b)
    }
  }
}

proof fn chain_outlasts_new_link(links: [Link], pins: [Int], a: Int, b: Int) {
  require links.size > 0, is_chain(links[..links.size - 1], pins, a, b)
  claim is_chain(links, pins, a, b)
}

// ## Tracing

// Whether `members` has, for each label, the pins that have that label.
spec fn lists_members(members: [List<Size>], labels: [Size]) -> Bool {
  members.size == labels.size
    and (every pin, label in labels { label < members.size and members[label].has(pin) })
    and every label, pins in members {
      every pin in pins { pin < labels.size and labels[pin] == label }
    }
}
