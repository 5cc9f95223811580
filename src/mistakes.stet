// What can be wrong with a design, a change, a rework's step or a log that's replayed. The code
// that checks those fails with these, and refusals.stet turns them into responses.

pub table Kind         | status: u16 | message: Literal {
  duplicate_name       | 400         | "this name is given twice"
  unknown_pin          | 400         | "the design has no such pin"
  unknown_track        | 400         | "the design has no such track"
  unknown_connector    | 400         | "the design has no such connector"
  unknown_position     | 400         | "a conductor ends past this connector's last position"
  same_ends            | 400         | "both ends are at the same place"
  pin_used_twice       | 400         | "this pin is listed twice"
  connector_used_twice | 400         | "two cables are plugged into this connector"
  conductor_used_twice | 400         | "this cable lists a conductor twice"
  too_many_pins        | 400         | "this board gives the design too many pins"
  too_many_tracks      | 400         | "this board gives the design too many tracks"
  already_cut          | 409         | "this track is already cut"
  not_cut              | 409         | "this track isn't cut"
  no_such_wire         | 409         | "the unit has no wire with this number"
  no_wire_between      | 409         | "no added wire runs from this pin to the other"
  ambiguous_wire       | 409         | "several added wires run from this pin to the other"
  no_cable             | 409         | "no cable is plugged into this connector"
}

// `name` says which pin, track or other thing is at fault.
pub data Mistake { kind: Kind, name: Text }

// A mistake in one of a rework's steps, which are numbered from 1.
pub data FaultyStep { number: Int, mistake: Mistake }

// An entry of a log that a design would have refused. Entries are numbered from 1.
pub data Misfit { number: Int }
