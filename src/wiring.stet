// How one unit is wired: as it was built, and then as each change in its log has left it.
part proofs/wiring

import json { Json }
import ./continuity { Circuit, Link, is_path, joined, pair_of }
import ./hardware { Cable, FittedCable, FullName, Layout }
import ./mistakes { Misfit, Mistake }

pub data AtTrack { track: FullName }
pub data Ends { from: FullName, to: FullName }
pub data AtWire { wire: Int }
pub data AtConnector { connector: FullName }

// Each change can be undone by another, which is how a wrong entry in a log is put right.
pub type Change =
  | cut_track(AtTrack)
  | mend_track(AtTrack)
  | add_wire(Ends)
  | remove_wire(AtWire)
  | swap_cable(Cable)
  | remove_cable(AtConnector)

pub Change is Json {
  tag = :member("kind")
  is_saved = true
}

// ## What each change means

// A track, a wire, or one conductor of a cable along with the connectors that the cable is in.
pub spec data Piece { link: Link, connectors: (Text, Text)? }

pub spec fn Piece.is_in(self, connector: Str) -> Bool {
  @connectors is some((from, to)) and (from == connector or to == connector)
}

pub spec fn is_built_in(layout: Layout, piece: Piece) -> Bool {
  (from, to) = piece.connectors else return layout.tracks.values().has(piece.link)
  any cable in layout.cables {
    cable.from == from and cable.to == to and cable.links.has(piece.link)
  }
}

pub spec fn Change.takes_out(self, piece: Piece) -> Bool {
  match self {
    :cut_track(at) => piece.link.via == :track(at.track)
    :remove_wire(at) => piece.link.via == :wire(at.wire)
    :swap_cable(cable) => piece.is_in(cable.from) or piece.is_in(cable.to)
    :remove_cable(at) => piece.is_in(at.connector)
    :mend_track(_) | :add_wire(_) => false
  }
}

// `number` is the change's place in its log.
pub spec fn Change.puts_in(self, layout: Layout, number: Int, piece: Piece) -> Bool {
  link = piece.link
  match self {
    :mend_track(at) => piece.connectors is none and layout.tracks.get(at.track) == link
    :add_wire(ends) => piece.connectors is none
      and layout.pin_names.get(link.from) == ends.from
      and layout.pin_names.get(link.to) == ends.to
      and link.via is :wire(wire)
      and wire == number
    :swap_cable(cable) =>
      piece.connectors == (cable.from, cable.to) and layout.is_conductor(cable, link)
    :cut_track(_) | :remove_wire(_) | :remove_cable(_) => false
  }
}

// ## A unit's wiring

// `tracks` has those that aren't cut. Changes are numbered from 1, and a wire goes by the number of
// the change that added it.
pub type Wiring {
  pub readonly change_count: Int = 0,
  pub readonly tracks: Map<Text, Link>,
  pub readonly wires: Map<Int, Link> = Map(),
  pub readonly cables: List<FittedCable>,
}
  claim every name, link in @tracks { link.via == :track(name) }
  claim every number, link in @wires { link.via == :wire(number) and number <= @change_count }

pub spec fn Wiring.holds(self, piece: Piece) -> Bool {
  (from, to) =
    piece.connectors else return @tracks.values().has(piece.link) or @wires.values().has(piece.link)
  any cable in @cables {
    cable.from == from and cable.to == to and cable.links.has(piece.link)
  }
}

// Whether a technician could really make this change.
pub spec fn Wiring.allows(self, layout: Layout, change: Change) -> Bool {
  match change {
    :cut_track(at) => layout.tracks.has(at.track) and @tracks.has(at.track)
    :mend_track(at) => layout.tracks.has(at.track) and not @tracks.has(at.track)
    :add_wire(ends) =>
      layout.pin_names.has(ends.from) and layout.pin_names.has(ends.to) and ends.from != ends.to
    :remove_wire(at) => @wires.has(at.wire)
    :swap_cable(cable) => layout.takes(cable)
    :remove_cable(at) => layout.connectors.has(at.connector)
      and any cable in @cables { cable.from == at.connector or cable.to == at.connector }
  }
}

pub fn Wiring.as_built(layout: Layout) -> Wiring {
  claim result.change_count == 0
  claim every piece: Piece { result.holds(piece) == is_built_in(layout, piece) }

  Wiring { tracks: layout.tracks, cables: layout.cables }
}

// The numbers of the added wires that run between two pins, either way round.
pub fn Wiring.wires_between(self, layout: Layout, ends: Ends) -> List<Int> {
  (from, to) = ends.pins(layout)
  @wires.filter_map((number, link) => {
    if link.pins() == pair_of(from, to) { number } else { none }
  })
}

pub fn Wiring.is_plugged(self, connector: Str) -> Bool {
  @cables.any(cable => cable.is_in(connector))
}

pub fn Wiring.apply(edit self, layout: Layout, change: Change) {
  claim succeeds == (old self).allows(layout, change)
  claim if fails { identical(self, old self) }
  claim if succeeds { @change_count == old @change_count + 1 }

  // A change puts in and takes out what it says, and nothing else.
  claim if succeeds {
    every piece: Piece {
      @holds(piece)
        == (change.puts_in(layout, @change_count, piece)
          or ((old self).holds(piece) and not change.takes_out(piece)))
    }
  }

  // The same for a cut, in terms of what's traced.
  claim if succeeds and change is :cut_track(at) { @is_after_cut(old self, at.track) }

  number = @change_count + 1
  match change {
    :cut_track(at) => @cut_track(layout, at.track)
    :mend_track(at) => @mend_track(layout, at.track)
    :add_wire(ends) => @wires[number] = new_wire(layout, ends, number)
    :remove_wire(at) => @remove_wire(at.wire)
    :swap_cable(cable) => @swap_cable(layout.fit(cable))
    :remove_cable(at) => @remove_cable(layout, at.connector)
  }

  @change_count = number
}

fn Wiring.cut_track(edit self, layout: Layout, name: Str) {
  // A cut takes away its own track, and nothing else.
  claim if succeeds { not @tracks.has(name) }
  claim every other: Text {
    if other != name { @tracks.get(other) == (old @tracks).get(other) }
  }

  claim identical(self, Wiring { ..old self, tracks: @tracks })
  claim if fails { identical(self, old self) }

  _ = layout.track(name)
  if not @tracks.has(name) { fail Mistake { kind: :already_cut, name } }
  _ = @tracks.swap_remove(name)
}

fn Wiring.mend_track(edit self, layout: Layout, name: Str) {
  if @tracks.has(name) { fail Mistake { kind: :not_cut, name } }
  @tracks[name] = layout.track(name)
}

pub fn Ends.pins(self, layout: Layout) -> (Size, Size) {
  (from, to) = (layout.pin(@from), layout.pin(@to))
  if from == to { fail Mistake { kind: :same_ends, name: @from } }
  (from, to)
}

fn new_wire(layout: Layout, ends: Ends, number: Int) -> Link {
  (from, to) = ends.pins(layout)
  Link { from, to, via: :wire(number) }
}

fn Wiring.remove_wire(edit self, number: Int) {
  if not @wires.has(number) { fail Mistake { kind: :no_such_wire, name: "{number}" } }
  _ = @wires.swap_remove(number)
}

// A connector takes one cable, so any that's in either of the new one's comes out, at both ends.
fn Wiring.swap_cable(edit self, take cable: FittedCable) {
  @cables.retain(other => not other.is_in(cable.from) and not other.is_in(cable.to))
  @cables.push(cable)
}

fn Wiring.remove_cable(edit self, layout: Layout, name: Str) {
  _ = layout.connector(name)
  if not @is_plugged(name) { fail Mistake { kind: :no_cable, name } }
  @cables.retain(cable => not cable.is_in(name))
}

// ## Replaying a log

// Whether no change after the first `count` takes `piece` out.
pub spec fn is_left_in(log: [Change], count: Int, piece: Piece) -> Bool {
  every at, change in log { at < count or not change.takes_out(piece) }
}

// Whether `piece` was built in or put in, and hasn't been taken out since.
pub spec fn is_present(layout: Layout, log: [Change], piece: Piece) -> Bool {
  (is_built_in(layout, piece) and is_left_in(log, 0, piece)) or any at, change in log {
    change.puts_in(layout, at + 1, piece) and is_left_in(log, at + 1, piece)
  }
}

pub spec fn Wiring.is_of(self, layout: Layout, log: [Change]) -> Bool {
  @change_count == log.size
    and every piece: Piece { @holds(piece) == is_present(layout, log, piece) }
}

// Fails at the first entry that's impossible after those before it.
pub fn Wiring.replay(layout: Layout, log: [Change]) -> Wiring {
  claim if succeeds { result.is_of(layout, log) }

  // It refuses just what the log would have.
  claim succeeds == (Wiring.apply never failed)

  var wiring = Wiring.as_built(layout)
  for at, change in log {
    // The same holds for the part of the log that has been applied.
    invariant wiring.is_of(layout, log[..at])

    wiring.apply(layout, change) catch Mistake(_) { fail Misfit { number: at + 1 } }
    prove every piece: Piece {
      is_present(layout, log[..at + 1], piece)
        == (change.puts_in(layout, at + 1, piece)
          or (is_present(layout, log[..at], piece) and not change.takes_out(piece)))
    } by {
      last_change_decides(layout, log[..at + 1], piece)
    }
  }

  wiring
}

// Whether this has just what `changes` would leave in `before`.
pub spec fn Wiring.follows(self, before: Wiring, layout: Layout, changes: [Change]) -> Bool {
  @change_count == before.change_count + changes.size and every piece: Piece {
    @holds(piece)
      == ((before.holds(piece) and is_left_in(changes, 0, piece)) or any at, change in changes {
        change.puts_in(layout, before.change_count + at + 1, piece)
          and is_left_in(changes, at + 1, piece)
      })
  }
}

// So a wiring that's worked out ahead of some changes is the one that the log has once they're
// saved.
pub proof fn follows_as_logged(
  before: Wiring,
  after: Wiring,
  layout: Layout,
  log: [Change],
  changes: [Change],
) {
  require before.is_of(layout, log), after.follows(before, layout, changes)
  claim after.is_of(layout, log + changes)
}

// ## What's traced

pub spec fn Wiring.conducts(self, link: Link) -> Bool {
  @tracks.values().has(link)
    or @wires.values().has(link)
    or any cable in @cables { cable.links.has(link) }
}

pub proof fn only_pieces_conduct(wiring: Wiring, link: Link) {
  claim wiring.conducts(link) == any piece: Piece { wiring.holds(piece) and piece.link == link }

  prove wiring.holds(Piece { link, connectors: none })
    == (wiring.tracks.values().has(link) or wiring.wires.values().has(link))
  prove every cable in wiring.cables {
    if cable.links.has(link) {
      wiring.holds(Piece { link, connectors: (cable.from, cable.to) })
    }
  }
}

// Whether `links` has everything that's present, and nothing else.
pub spec fn Wiring.has_just(self, links: [Link]) -> Bool {
  every link: Link { links.has(link) == @conducts(link) }
}

pub fn Wiring.circuit(self, layout: Layout) -> Circuit {
  claim @has_just(result.links)
  claim result.labels.size == layout.pin_names.size

  links = @tracks.values() + @wires.values() + @cables.flat_map(cable => copy cable.links)
  continuity.trace_links(layout.pin_names.size, links)
}

// ## Cuts

pub spec fn Wiring.is_after_cut(self, before: Wiring, track: Text) -> Bool {
  every link: Link {
    @conducts(link) == (before.conducts(link) and link.via != :track(track))
  }
}

// A cut doesn't separate two pins that some other path joins.
pub proof fn other_path_outlasts_cut(
  before: Wiring,
  after: Wiring,
  track: Text,
  was: Circuit,
  now: Circuit,
  path: [Link],
  a: Int,
  b: Int,
) {
  require after.is_after_cut(before, track), before.has_just(was.links), after.has_just(now.links)
  require is_path(was.links, path, a, b), every link in path { link.via != :track(track) }
  claim joined(now.links, a, b)

  continuity.any_path_joins(now.links, path, a, b)
}
