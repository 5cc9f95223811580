// The JSON that the tests send. The samples are for the design in examples/logger.json.
import json
import ../access { Role }

// Returns `text` with the one place where it has `part` replaced.
pub fn edited(text: Str, part: Str, replacement: Str) -> Text {
  expect text.count(part) == 1
  text.replace(part, replacement)
}

// ## Accounts, designs and moves

pub fn account_body(name: Str, role: Role = :technician) -> Text {
  json.object().text("name", name).text("role", role.name).finish()
}

// The body of an edit. `intent` is a JSON object with its nets and supplies.
pub fn based_on(revision: Int, intent: Str) -> Text { "\{\"revision\":{revision},{intent[1..]}" }

pub const clashing_intent: Str =
  `{"nets":[],"supplies":[{"name":"a","pins":["main:3V3"]},{"name":"b","pins":["sensor:VDD"]}]}`

pub fn with_test_point(intent: Str) -> Text { intent.replace(`"main:SDA"`, `"main:SDA","main:TP"`) }

pub fn to_design(design_id: Int) -> Text { json.object().int("design_id", design_id).finish() }

// ## Changes, and a rework's steps

pub fn cut(track: Str) -> Text {
  json.object().text("kind", "cut_track").text("track", track).finish()
}

pub fn mend(track: Str) -> Text { cut(track).replace("cut_track", "mend_track") }

pub fn wire(from: Str, to: Str) -> Text {
  json.object().text("kind", "add_wire").text("from", from).text("to", to).finish()
}

pub fn remove_wire(number: Int) -> Text {
  json.object().text("kind", "remove_wire").int("wire", number).finish()
}

// A rework's step names the wire by its pins, where a log's change has its number.
pub fn unwire(from: Str, to: Str) -> Text { wire(from, to).replace("add_wire", "remove_wire") }

pub fn plug(name: Str, from: Str, to: Str, conductors: Str) -> Text {
  cable = json.object().text("kind", "swap_cable").text("name", name)
  cable.text("from", from).text("to", to).raw("conductors", conductors).finish()
}

pub fn unplug(connector: Str) -> Text {
  json.object().text("kind", "remove_cable").text("connector", connector).finish()
}

// ## Reworks

pub fn rework_body(name: Str, steps: [Text], reason: Str = "It browns out.") -> Text {
  named = json.object().text("name", name).text("reason", reason)
  named.raw("changes", "[{steps.join(",")}]").finish()
}

pub fn sensor_on_5v() -> List<Text> { [cut("main:power"), wire("main:5V", "sensor:VDD")] }

pub fn back_to_3v3() -> List<Text> { [unwire("sensor:VDD", "main:5V"), mend("main:power")] }

pub fn every_kind_of_step() -> List<Text> {
  sensor_on_5v()
    + back_to_3v3()
    + [unplug("main:J1"), plug("spare", "sensor:J1", "main:J1", "[[3,1],[1,2]]")]
}
