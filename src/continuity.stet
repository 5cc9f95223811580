// Which pins are joined to which. Pins are numbered from 0 here, and have no names.
part proofs/continuity

import graph
import json { Json }

// What conducts between two pins: a board's track, the wire that a log entry added, or a cable.
pub type Via = track(Text) | wire(Int) | cable(Text)
pub Via is Json

// A link conducts both ways.
pub data Link { from: Size, to: Size, via: Via }

// A pair of pins is the same either way round, so it's kept with the lower first.
pub fn pair_of(a: Size, b: Size) -> (Size, Size) { (min(a, b), max(a, b)) }

pub fn Link.pins(self) -> (Size, Size) { pair_of(@from, @to) }

// ## What "joined" means

pub spec fn is_linked(links: [Link], a: Int, b: Int) -> Bool {
  any link in links {
    (link.from == a and link.to == b) or (link.from == b and link.to == a)
  }
}

// Whether `pins` lead from `a` to `b`, with a link between each and the next. A chain lists the
// pins along the way, where a path lists the links.
pub spec fn is_chain(links: [Link], pins: [Int], a: Int, b: Int) -> Bool {
  pins.size > 0
    and pins[0] == a
    and pins[pins.size - 1] == b
    and every i in 1..pins.size { is_linked(links, pins[i - 1], pins[i]) }
}

// Two pins are joined without the last link, or else by way of it. The two lemmas below show that
// this is so exactly when there's a chain between them.
pub spec fn joined(links: [Link], a: Int, b: Int) -> Bool {
  last = links.last() else return a == b
  rest = links[..links.size - 1]
  joined(rest, a, b)
    or (joined(rest, a, last.from) and joined(rest, last.to, b))
    or (joined(rest, a, last.to) and joined(rest, last.from, b))
}

pub proof fn any_chain_joins(links: [Link], pins: [Int], a: Int, b: Int) {
  require is_chain(links, pins, a, b)
  claim joined(links, a, b)

  if pins.size > 1 {
    previous = pins[pins.size - 2]
    any_chain_joins(links, pins[..pins.size - 1], a, previous)
    link_joins(links, previous, b)
    joined_is_transitive(links, a, previous, b)
  }
}

pub proof fn only_a_chain_joins(links: [Link], a: Int, b: Int) {
  require joined(links, a, b)
  claim is_chain(links, some_chain(links, a, b), a, b)

  some_chain_is_chain(links, a, b)
}

// ## Tracing

pub spec fn stays_within(links: [Link], pin_count: Int) -> Bool {
  every link in links { link.from < pin_count and link.to < pin_count }
}

// Whether pins have the same label exactly when they're joined.
pub spec fn labels_groups(labels: [Size], links: [Link]) -> Bool {
  every a in 0..labels.size {
    every b in 0..labels.size { (labels[a] == labels[b]) == joined(links, a, b) }
  }
}

// `labels` has a number for each pin, which stands for its connected group.
pub type Circuit { pub readonly links: List<Link>, pub readonly labels: List<Size> }
  claim stays_within(@links, @labels.size)
  claim labels_groups(@labels, @links)

// This doesn't use graph.UnionFind, which is only tested. It always relabels the smaller of two
// groups, so no pin is relabeled more than log2(pin_count) times.
pub fn trace_links(pin_count: Size, take links: List<Link>) -> Circuit {
  require links.all(link => link.from < pin_count and link.to < pin_count)
  claim result.labels.size == pin_count and result.links == old links

  var labels: List<Size> = List.filled_by(pin_count, pin => pin)
  var members: List<List<Size>> = List.filled_by(pin_count, pin => [pin])
  for at, link in links {
    invariant labels_groups(labels, links[..at])

    (a, b) = (labels[link.from], labels[link.to])
    if a != b {
      (kept, absorbed) = if members[a].size >= members[b].size { (a, b) } else { (b, a) }
      merge(edit labels, edit members, kept, absorbed)
    }
  }

  Circuit { links, labels }
}

fn merge(edit labels: List<Size>, edit members: List<List<Size>>, kept: Size, absorbed: Size) {
  proved require lists_members(members, labels)
  proved require kept != absorbed and kept < labels.size and absorbed < labels.size
  claim labels.size == (old labels).size and lists_members(members, labels)
  claim every pin, label in old labels {
    labels[pin] == if label == absorbed { kept } else { label }
  }

  spec before = labels
  moved = replace(edit members[absorbed], [])
  for at, pin in moved {
    invariant every other, label in before {
      labels[other] == if moved[..at].has(other) { kept } else { label }
    }

    labels[pin] = kept
  }

  members[kept].append(moved)
}

pub fn Circuit.joins(self, a: Size, b: Size) -> Bool {
  claim result == joined(@links, a, b)

  @labels[a] == @labels[b]
}

// Whether each pin is higher than the one before it, so that none is there twice.
pub spec fn is_rising(pins: [Size]) -> Bool {
  every j in 0..pins.size {
    every i in 0..j { pins[i] < pins[j] }
  }
}

// Whether two pins are in the same group exactly when they're joined, and no group is empty or
// repeats a pin.
pub spec fn are_groups(links: [Link], groups: [List<Size>]) -> Bool {
  (every group in groups { group.size > 0 and is_rising(group) }) and every i, one in groups {
    every j, other in groups {
      every a in one {
        every b in other { (i == j) == joined(links, a, b) }
      }
    }
  }
}

// The connected groups, in order of their first pins. A pin that's joined to no other is a group.
pub fn Circuit.groups(self) -> List<List<Size>> {
  claim are_groups(@links, result)

  // Every pin is listed, and nothing else is.
  claim every pin in 0..@labels.size {
    any group in result { group.has(pin) }
  }

  claim every group in result {
    every pin in group { pin < @labels.size }
  }

  // No pin is listed in two places, whatever "joined" means.
  claim every i, one in result {
    every j, other in result {
      every at, a in one {
        every other_at, b in other { a != b or (i == j and at == other_at) }
      }
    }
  }

  var groups = Map<Size, List<Size>>()
  for pin, label in @labels {
    invariant every done in 0..pin { groups.get(@labels[done]) is some(group) and group.has(done) }
    invariant every key, group in groups {
      every member in group { member < pin and @labels[member] == key }
    }

    invariant every _, group in groups { group.size > 0 and is_rising(group) }

    groups.get_or_insert(label, []).push(pin)
  }

  groups.values()
}

// Splits `pins` into those that are joined to each other.
pub fn Circuit.groups_among(self, pins: [Size]) -> List<List<Size>> {
  proved require is_rising(pins) and every pin in pins { pin < @labels.size }
  claim are_groups(@links, result)
  claim every pin in pins {
    any group in result { group.has(pin) }
  }

  claim every group in result {
    every pin in group { pins.has(pin) }
  }

  groups = pins.group_by(pin => @labels[pin])
  prove every _, group in groups { is_rising(group) }
  prove every label, group in groups {
    every pin in group { pins.has(pin) and @labels[pin] == label }
  }

  groups.values()
}

// ## Showing a path

// Whether `path` leads from `a` to `b`, and each of its links is one of `links`, perhaps turned
// around.
pub spec fn is_path(links: [Link], path: [Link], a: Int, b: Int) -> Bool {
  (every link in path {
    links.has(link) or links.has(Link { from: link.to, to: link.from, via: link.via })
  })
    and (every i in 1..path.size { path[i - 1].to == path[i].from })
    and if path.size == 0 { a == b } else { path[0].from == a and path[path.size - 1].to == b }
}

pub proof fn any_path_joins(links: [Link], path: [Link], a: Int, b: Int) {
  claim if is_path(links, path, a, b) { joined(links, a, b) }

  if is_path(links, path, a, b) and path.last() is some(last) {
    any_path_joins(links, path[..path.size - 1], a, last.from)
    link_joins(links, last.from, b)
    joined_is_transitive(links, a, last.from, b)
  }
}

fn Link.turned(self) -> Link { Link { from: @to, to: @from, via: @via } }

// Returns the fewest links that lead from `a` to `b`. The library's search proposes them, and each
// is checked here.
pub fn Circuit.path(self, a: Size, b: Size) -> List<Link>? {
  claim (result is not none) == joined(@links, a, b)
  claim if result is some(path) { is_path(@links, path, a, b) }

  if not @joins(a, b) { return none }
  var path = List<Link>(), at = a
  for index in @search(a, b) {
    invariant is_path(@links, path, a, at)

    found = @links[index]
    link = if found.from == at { found } else { found.turned() }
    if link.from != at { panic("each link of a path begins where the last one ended") }
    at = link.to
    path.push(link)
  }

  if at != b { panic("a path ends at its goal") }
  path
}

fn Circuit.search(self, a: Size, b: Size) -> List<u32> {
  ends = @links.map(link => (Int(link.from), Int(link.to)))
  network = graph.Network.undirected(@labels.size, ends) else panic("links are between pins")
  found = network.shortest_path(a, b, List.filled(ends.size, u32(1)))
    else panic("joined pins have a path")
  found.edges
}
