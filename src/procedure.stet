// A rework's steps, which are written once for all the units of a design.
import json { Json }
import ./hardware { Cable, Layout }
import ./mistakes { FaultyStep, Mistake }
import ./wiring { AtConnector, AtTrack, Ends }

pub const max_steps = 100

// These are a log's changes, except that a wire to remove goes by its pins, since its number
// differs between units.
pub type Step =
  | cut_track(AtTrack)
  | mend_track(AtTrack)
  | add_wire(Ends)
  | remove_wire(Ends)
  | swap_cable(Cable)
  | remove_cable(AtConnector)

pub Step is Json {
  tag = :member("kind")
  is_saved = true
}

pub type Steps = List<Step> where 1 <= it.size <= max_steps, "must have 1 to 100 steps"

// Fails at the first step that names something which the design doesn't have, or is otherwise
// faulty in itself.
pub fn check(steps: [Step], layout: Layout) {
  for at, step in steps {
    step.check(layout) catch Mistake(mistake) { fail FaultyStep { number: at + 1, mistake } }
  }
}

fn Step.check(self, layout: Layout) {
  match self {
    :cut_track(at) | :mend_track(at) => _ = layout.track(at.track)
    :add_wire(ends) | :remove_wire(ends) => _ = ends.pins(layout)
    :swap_cable(cable) => _ = layout.fit(cable)
    :remove_cable(at) => _ = layout.connector(at.connector)
  }
}
