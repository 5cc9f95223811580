// The refusals that have details beside their `error` and `code`, and the response to any failure.
import error
import format { Flat }
import json { Json }
import server/http
import ./hardware { Layout }
import ./mistakes { FaultyStep, Kind, Misfit, Mistake }
import ./supplies { Short }
import ./views

data AtName is Json { name: Text, step: Int? = none }

pub fn mistake(found: Mistake) -> error.Error { of_kind(found.kind, AtName { name: found.name }) }

pub fn faulty_step(step: FaultyStep) -> error.Error {
  of_kind(step.mistake.kind, AtName { name: step.mistake.name, step: step.number })
}

fn of_kind(kind: Kind, details: AtName) -> error.Error {
  // A wire that isn't there has one code, whether it was named by its number or by its pins.
  code: Kind = if kind is :no_wire_between { :no_such_wire } else { kind }
  with_details(kind.status, "{code}", kind.message, details)
}

data AtEntry is Json { number: Int }

pub fn misfit(entry: Misfit) -> error.Error {
  with_details(
    409,
    "log_does_not_fit",
    "the design would have refused this entry of the unit's log",
    AtEntry { number: entry.number },
  )
}

data AtRevision is Json { revision: Int }

pub fn stale_revision(present: Int) -> error.Error {
  with_details(
    409,
    "stale_revision",
    "this edit isn't based on the design's present revision",
    AtRevision { revision: present },
  )
}

pub fn supplies_connected(layout: Layout, short: Short) -> error.Error {
  with_details(
    409,
    "supplies_connected",
    "two different power supplies are connected",
    views.short(layout, short),
  )
}

// ## Sending them

data Body<T> { error: Text, code: Text, details: Flat<T> }
Body<T: Json> is Json

// An error can only carry text to `respond`, so the whole body goes as one value with this name.
// It's a value of the error's sentence because those aren't logged.
const body_label: Str = "refusal_body"

// Each field of `details` goes in the body, after `error` and `code`.
fn with_details<T: Json + Copy + Owned>(
  status: u16,
  code: error.Sentence,
  message: Literal,
  details: T,
) -> error.Error {
  refusal = error.new(status, "{message}", code: code)
  body = Body { error: "{message}", code: refusal.client_code(), details: Flat(details) }
  error.with_sentence(refusal, message, [(body_label, json.encode(body))])
}

// A failure that didn't come from this module gets the library's response.
pub fn respond(request: http.Request, failure: error.Error) -> http.Response {
  if failure.sentence() is some((_, [(label, body)])) and label == body_label {
    return http.json(failure.status, body)
  }

  http.json_errors(request, failure)
}
