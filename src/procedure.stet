// A rework's steps, which are written once for all the units of a design.
part proofs/procedure

import json { Json }
import ./continuity { Link, pair_of }
import ./hardware { Cable, FittedCable, Layout }
import ./mistakes { FaultyStep, Mistake }
import ./wiring { AtConnector, AtTrack, AtWire, Change, Ends, Wiring, follows_one_more }

pub const max_steps = 100

// These are a log's changes, except that a wire to remove goes by its pins, since its number
// differs between units.
pub type Step =
  | cut_track(AtTrack)
  | mend_track(AtTrack)
  | add_wire(Ends)
  | remove_wire(Ends)
  | swap_cable(Cable)
  | remove_cable(AtConnector)

pub Step is Json {
  tag = :member("kind")
  is_saved = true
}

pub type Steps = List<Step> where 1 <= it.size <= max_steps, "must have 1 to 100 steps"

// Fails at the first step that names something which the design doesn't have, or is otherwise
// faulty in itself.
pub fn check(steps: [Step], layout: Layout) {
  for at, step in steps {
    step.check(layout) catch Mistake(mistake) { fail FaultyStep { number: at + 1, mistake } }
  }
}

fn Step.check(self, layout: Layout) {
  match self {
    :cut_track(at) | :mend_track(at) => _ = layout.track(at.track)
    :add_wire(ends) | :remove_wire(ends) => _ = ends.pins(layout)
    :swap_cable(cable) => _ = layout.fit(cable)
    :remove_cable(at) => _ = layout.connector(at.connector)
  }
}

// ## Carrying it out

// A change for each step, and the wiring that those leave.
pub data Outcome { changes: List<Change>, wiring: Wiring }

// Whether `change` is `self` as a log has it. Which wire it removes depends on the unit.
pub spec fn Step.is_logged_as(self, change: Change) -> Bool {
  match self {
    :cut_track(at) => change == :cut_track(at)
    :mend_track(at) => change == :mend_track(at)
    :add_wire(ends) => change == :add_wire(ends)
    :remove_wire(_) => change is :remove_wire(_)
    :swap_cable(cable) => change == :swap_cable(cable)
    :remove_cable(at) => change == :remove_cable(at)
  }
}

pub spec fn Outcome.is_of(self, steps: [Step], layout: Layout, before: Wiring) -> Bool {
  @changes.size == steps.size
    and (every at, step in steps { step.is_logged_as(@changes[at]) })
    and @wiring.follows(before, layout, @changes)
}

// Fails at the first step that's impossible after those before it.
pub fn carry_out(steps: [Step], layout: Layout, before: Wiring) -> Outcome {
  claim if succeeds { result.is_of(steps, layout, before) }
  claim if succeeds and is_in_place(steps, layout, result.wiring) returns is_found { is_found }

  var changes = List<Change>(), wiring = copy before
  for at, step in steps {
    invariant changes.size == at and wiring.follows(before, layout, changes)
    invariant every done in 0..at { steps[done].is_logged_as(changes[done]) }

    // The steps so far would be in place, if they were a rework by themselves.
    invariant are_done(steps[..at], layout, wiring)

    spec was = wiring
    change = step.perform(layout, edit wiring) catch Mistake(mistake) {
      fail FaultyStep { number: at + 1, mistake }
    }

    proof follows_one_more(before, was, wiring, layout, changes, change)
    proof one_more_is_done(steps[..at + 1], layout, was, wiring)
    changes.push(change)
  }

  Outcome { changes, wiring }
}

fn Step.perform(self, layout: Layout, edit wiring: Wiring) -> Change {
  claim if succeeds { @leads(layout, old wiring, wiring) }

  change = @as_change(layout, wiring)
  wiring.apply(layout, change)
  change
}

fn Step.as_change(self, layout: Layout, wiring: Wiring) -> Change {
  match self {
    :cut_track(at) => :cut_track(at)
    :mend_track(at) => :mend_track(at)
    :add_wire(ends) => :add_wire(ends)
    :remove_wire(ends) => match wiring.wires_between(layout, ends) {
      [] => fail Mistake { kind: :no_wire_between, name: ends.from }
      [wire] => :remove_wire(AtWire { wire })
      else => fail Mistake { kind: :ambiguous_wire, name: ends.from }
    }
    :swap_cable(cable) => :swap_cable(cable)
    :remove_cable(at) => :remove_cable(at)
  }
}

// ## Whether a unit has it

fn Step.names_track(self, track: Str) -> Bool {
  self is :cut_track(at) | :mend_track(at) and at.track == track
}

fn Step.names_pins(self, pins: Ends) -> Bool {
  self is :add_wire(ends) | :remove_wire(ends)
    and (ends == pins or (ends.from == pins.to and ends.to == pins.from))
}

fn Step.names_connector(self, connector: Str) -> Bool {
  match self {
    :swap_cable(cable) => cable.from == connector or cable.to == connector
    :remove_cable(at) => at.connector == connector
    :cut_track(_) | :mend_track(_) | :add_wire(_) | :remove_wire(_) => false
  }
}

// Whether all that the steps name is as they would leave it, however it came to be so.
pub fn is_in_place(steps: [Step], layout: Layout, wiring: Wiring) -> Bool {
  claim if are_done(steps, layout, wiring) { result }

  for at, step in steps {
    is_done = step.is_in_place(steps[at + 1..], layout, wiring) catch Mistake(_) {
      panic("reworks are checked before they're saved")
    }

    if not is_done { return false }
  }

  true
}

// Whatever a `later` step names too is left for that one to judge.
fn Step.is_in_place(self, later: [Step], layout: Layout, wiring: Wiring) -> Bool {
  claim if succeeds and @is_done(later, layout, wiring) { result }

  match self {
    :cut_track(at) | :mend_track(at) => later.any(step => step.names_track(at.track))
      or wiring.tracks.has(at.track) == (self is :mend_track(_))
    :add_wire(ends) | :remove_wire(ends) => later.any(step => step.names_pins(ends))
      or wiring.wires_between(layout, ends).is_empty() == (self is :remove_wire(_))
    :remove_cable(at) => is_emptied(at.connector, later, wiring)
    :swap_cable(cable) => if is_named(cable.from, later) or is_named(cable.to, later) {
      // The later step takes this cable out again, at both ends.
      is_emptied(cable.from, later, wiring) and is_emptied(cable.to, later, wiring)
    } else {
      fitted = layout.fit(cable)
      holds_like(cable.from, fitted, wiring) and holds_like(cable.to, fitted, wiring)
    }
  }
}

fn is_named(connector: Str, steps: [Step]) -> Bool {
  steps.any(step => step.names_connector(connector))
}

fn is_emptied(connector: Str, later: [Step], wiring: Wiring) -> Bool {
  is_named(connector, later) or not wiring.is_plugged(connector)
}

fn holds_like(connector: Str, wanted: FittedCable, wiring: Wiring) -> Bool {
  wiring.cables.any(cable => cable.is_in(connector) and cable.is_like(wanted))
}

// ## What to measure

// The ends of each track, wire and conductor that the steps put in or take out, in the design's
// order. It's for steps that can be carried out on `before`.
pub fn touched_pairs(steps: [Step], layout: Layout, before: Wiring) -> List<(Size, Size)> {
  var pairs = steps.flat_map(step => step.named_pairs(layout)) catch Mistake(_) {
    panic("reworks are checked before they're saved")
  }

  // Any other cable that comes out was put in by an earlier step.
  for cable in before.cables {
    if is_named(cable.from, steps) or is_named(cable.to, steps) {
      pairs.append(cable.links.map(link => link.pins()))
    }
  }

  pairs.sort()
  pairs.dedup()
  pairs
}

fn Step.named_pairs(self, layout: Layout) -> List<(Size, Size)> {
  match self {
    :cut_track(at) | :mend_track(at) => [layout.track(at.track).pins()]
    :add_wire(ends) | :remove_wire(ends) => [pair_of(layout.pin(ends.from), layout.pin(ends.to))]
    :swap_cable(cable) => layout.fit(cable).links.map(link => link.pins())
    :remove_cable(_) => []
  }
}
