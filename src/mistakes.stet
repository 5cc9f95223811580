// What can be wrong with a design or a change, and how the caller is told.
import error
import json
import server/http

pub table Kind         | status: u16 | message: Literal {
  duplicate_name       | 400         | "this name is given twice"
  unknown_pin          | 400         | "the design has no such pin"
  unknown_track        | 400         | "the design has no such track"
  unknown_connector    | 400         | "the design has no such connector"
  unknown_position     | 400         | "a conductor ends past this connector's last position"
  same_ends            | 400         | "both ends are at the same place"
  pin_used_twice       | 400         | "this pin is listed twice"
  connector_used_twice | 400         | "two cables are plugged into this connector"
  conductor_used_twice | 400         | "this cable lists a conductor twice"
  too_many_pins        | 400         | "this board gives the design too many pins"
  too_many_tracks      | 400         | "this board gives the design too many tracks"
  already_cut          | 409         | "this track is already cut"
  not_cut              | 409         | "this track isn't cut"
  no_such_wire         | 409         | "the unit has no wire with this number"
  no_wire_between      | 409         | "no added wire runs from this pin to the other"
  ambiguous_wire       | 409         | "several added wires run from this pin to the other"
  no_cable             | 409         | "no cable is plugged into this connector"
}

// `name` says which pin, track or other thing is at fault.
pub data Mistake { kind: Kind, name: Text }

pub fn Mistake.error(self) -> error.Error { @kind.error([("name", @name)]) }

// A mistake in one of a rework's steps, which are numbered from 1.
pub data FaultyStep { number: Int, mistake: Mistake }

pub fn FaultyStep.error(self) -> error.Error {
  @mistake.kind.error([("name", @mistake.name), ("step", "{@number}")])
}

// An entry of a log that a design would have refused. Entries are numbered from 1.
pub data Misfit { number: Int }

pub fn Misfit.error(self) -> error.Error {
  message: Literal = "the design would have refused this entry of the unit's log"
  refusal = error.conflict("{message}", code: "log_does_not_fit")
  error.with_sentence(refusal, message, [("number", "{@number}")])
}

fn Kind.error(self, details: [(Text, Text)]) -> error.Error {
  // A wire that isn't there has one code, whether it was named by its number or by its pins.
  code: Kind = if self is :no_wire_between { :no_such_wire } else { self }
  error.with_sentence(error.new(@status, "{@message}", code: "{code}"), @message, details)
}

pub fn stale_revision(present: Int) -> error.Error {
  message: Literal = "this edit isn't based on the design's present revision"
  refusal = error.conflict("{message}", code: "stale_revision")
  error.with_sentence(refusal, message, [("revision", "{present}")])
}

// Makes the response to any failure. It's the library's, with the name, the step, the number or
// the revision added for those above, and the supplies and the path for a mark that's refused.
pub fn respond(request: http.Request, failure: error.Error) -> http.Response {
  (message, values) = failure.sentence() else return http.json_errors(request, failure)
  body = json.object().text("error", message).text("code", failure.client_code())
  detailed = match values {
    [("name", name)] => body.text("name", name)
    [("name", name), ("step", step)] => body.text("name", name).raw("step", step)
    [("number", number)] => body.raw("number", number)
    [("revision", revision)] => body.raw("revision", revision)
    [("supplies", supplies), ("path", path)] => body.raw("supplies", supplies).raw("path", path)
    else => return http.json_errors(request, failure)
  }

  http.json(failure.status, detailed.finish())
}
