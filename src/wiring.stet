// How one unit is wired: as it was built, and then as each change in its log has left it.
import json { Json }
import ./continuity { Circuit, Link }
import ./hardware { Cable, FittedCable, FullName, Layout }
import ./mistakes { Mistake }

pub data AtTrack { track: FullName }
pub data Ends { from: FullName, to: FullName }
pub data AtWire { wire: Int }
pub data AtConnector { connector: FullName }

// Each change can be undone by another, which is how a wrong entry in a log is put right.
pub type Change =
  | cut_track(AtTrack)
  | mend_track(AtTrack)
  | add_wire(Ends)
  | remove_wire(AtWire)
  | swap_cable(Cable)
  | remove_cable(AtConnector)

pub Change is Json {
  tag = :member("kind")
  is_saved = true
}

// `tracks` has those that aren't cut. Changes are numbered from 1, and a wire goes by the number of
// the change that added it.
pub type Wiring {
  pub readonly change_count: Int = 0,
  tracks: Map<Text, Link>,
  wires: Map<Int, Link> = Map(),
  cables: List<FittedCable>,
}

pub fn Wiring.as_built(layout: Layout) -> Wiring {
  Wiring { tracks: layout.tracks, cables: layout.cables }
}

pub fn Wiring.apply(edit self, layout: Layout, change: Change) {
  claim if fails { identical(self, old self) }
  claim if succeeds { @change_count == old @change_count + 1 }

  match change {
    :cut_track(at) => @cut_track(layout, at.track)
    :mend_track(at) => @mend_track(layout, at.track)
    :add_wire(ends) => @add_wire(layout, ends, @change_count + 1)
    :remove_wire(at) => @remove_wire(at.wire)
    :swap_cable(cable) => @swap_cable(layout.fit(cable))
    :remove_cable(at) => @remove_cable(layout, at.connector)
  }

  @change_count += 1
}

fn Wiring.cut_track(edit self, layout: Layout, name: Str) {
  // A cut takes away its own track, and nothing else.
  claim if succeeds { not @tracks.has(name) }
  claim every other: Text {
    if other != name { @tracks.get(other) == (old @tracks).get(other) }
  }

  claim identical(self, Wiring { ..old self, tracks: @tracks })
  claim if fails { identical(self, old self) }

  _ = layout.track(name)
  if not @tracks.has(name) { fail Mistake { kind: :already_cut, name } }
  _ = @tracks.swap_remove(name)
}

fn Wiring.mend_track(edit self, layout: Layout, name: Str) {
  if @tracks.has(name) { fail Mistake { kind: :not_cut, name } }
  @tracks[name] = layout.track(name)
}

fn Wiring.add_wire(edit self, layout: Layout, ends: Ends, number: Int) {
  (from, to) = (layout.pin(ends.from), layout.pin(ends.to))
  if from == to { fail Mistake { kind: :same_ends, name: ends.from } }
  @wires[number] = Link { from, to, via: :wire(number) }
}

fn Wiring.remove_wire(edit self, number: Int) {
  if not @wires.has(number) { fail Mistake { kind: :no_such_wire, name: "{number}" } }
  _ = @wires.swap_remove(number)
}

// A connector takes one cable, so any that's in either of the new one's comes out, at both ends.
fn Wiring.swap_cable(edit self, take cable: FittedCable) {
  @cables.retain(other => not other.is_in(cable.from) and not other.is_in(cable.to))
  @cables.push(cable)
}

fn Wiring.remove_cable(edit self, layout: Layout, name: Str) {
  _ = layout.connector(name)
  at = @cables.find_where(cable => cable.is_in(name)) else fail Mistake { kind: :no_cable, name }
  @cables.remove(at)
}

pub spec fn Wiring.conducts(self, link: Link) -> Bool {
  @tracks.values().has(link)
    or @wires.values().has(link)
    or any cable in @cables { cable.links.has(link) }
}

pub fn Wiring.circuit(self, layout: Layout) -> Circuit {
  // Everything that's in place is traced, and nothing else is.
  claim every link: Link { result.links.has(link) == @conducts(link) }
  claim result.labels.size == layout.pin_names.size

  links = @tracks.values() + @wires.values() + @cables.flat_map(cable => copy cable.links)
  continuity.trace_links(layout.pin_names.size, links)
}
