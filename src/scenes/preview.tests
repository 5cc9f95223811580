// Previewing a rework. reworks.tests checks its refusals, along with those for applying.
import json
import server/scenarios { Reply }
import ../main
import ./actions {
  add_rework, add_unit, expect_applied, is_ready, log_by_hand, preview_of, set_up, statuses,
}
import ./bodies { every_kind_of_step, plug, sensor_on_5v, unplug, wire }
import ./harness { with_server }

with main

// A preview's checks, each as "from to before after".
fn checks_in(preview: Reply) -> List<Text> {
  json.parse(preview.body).at("checks").items().map(item => {
    pins = "{item.at("from").text()} {item.at("to").text()}"
    "{pins} {item.at("before").bool()} {item.at("after").bool()}"
  })
}

test "a preview shows the faults that a rework would leave and what to measure, and logs nothing" {
  with_server(() => {
    (tom, unit, id) = (set_up(), add_unit("P1"), add_rework("Sensor on 5V", sensor_on_5v()))
    expect tom.put("{unit}/ready", "").status() == 200
    shown = tom.get("{unit}/reworks/{id}/preview")
    expect shown.status() == 200 and not shown.contains("short")
    expect checks_in(shown) == ["main:5V sensor:VDD false true", "main:3V3 main:J1.1 true false"]
    expect shown.json_at("faults.accidental_joins")
      == `[{"nets":["3V3"],"pins_in_no_net":["main:5V"],"links":[{"from":"main:5V","to":"sensor:VDD","via":{"wire":2}}]}]`
    expect shown.json_at("faults.missing_joins")
      == `[{"net":"3V3","pieces":[["main:3V3"],["main:J1.1","sensor:VDD"]]}]`
    expect is_ready(unit) and tom.get("{unit}/changes").int_at("items.size") == 0

    expect_applied(unit, id, 1, 2)
    expect tom.get("{unit}/faults").body == shown.json_at("faults")
  })
}

test "a preview shows the short that marking would, and the rework is still accepted" {
  with_server(() => {
    (tom, unit, id) = (set_up(), add_unit("P2"), add_rework("Sensor on 5V", sensor_on_5v()))
    log_by_hand(unit, [wire("main:3V3", "sensor:VDD")])
    shown = preview_of(unit, id)
    expect checks_in(shown) == ["main:5V sensor:VDD false true", "main:3V3 main:J1.1 true true"]
    expect shown.json_at("short.supplies") == `["5V","3V3"]`
    expect shown.json_at("short.path")
      == `[{"from":"main:5V","to":"sensor:VDD","via":{"wire":3}},{"from":"sensor:VDD","to":"main:3V3","via":{"wire":1}}]`

    expect_applied(unit, id, 2, 3)
    refused = tom.put("{unit}/ready", "")
    expect refused.status() == 409 and refused.json_at("path") == shown.json_at("short.path")
    expect refused.json_at("supplies") == shown.json_at("short.supplies")
    log = tom.get("{unit}/changes")
    expect not log.json_at("items.0").contains("rework") and log.int_at("items.1.rework") == id
  })
}

test "a swap's checks take in the cable that it displaces, and it's in place either way round" {
  with_server(() => {
    (_, unit, crossing) = (set_up(), add_unit("P4"), "[[1,1],[2,3],[3,2]]")
    id = add_rework("Cross over", [plug("crossed", "main:J1", "sensor:J1", crossing)])
    expect checks_in(preview_of(unit, id)) == [
      "main:J1.1 sensor:VDD true true",
      "main:J1.2 sensor:SDA true false",
      "main:J1.2 sensor:GND false true",
      "main:J1.3 sensor:SDA false true",
      "main:J1.3 sensor:GND true false",
    ]

    expect_applied(unit, id, 1, 1)
    log_by_hand(unit, [unplug("sensor:J1")])
    expect statuses(id) == ["undone"]
    log_by_hand(unit, [plug("crossed", "sensor:J1", "main:J1", crossing)])
    expect statuses(id) == ["in_place"]
  })
}

test "what one step puts in and a later one takes out is checked too" {
  with_server(() => {
    (_, unit) = (set_up(), add_unit("P1"))
    expect checks_in(preview_of(unit, add_rework("Everything", every_kind_of_step()))) == [
      "main:5V sensor:VDD false false",
      "main:3V3 main:J1.1 true true",
      "main:J1.1 sensor:VDD true false",
      "main:J1.1 sensor:GND false true",
      "main:J1.2 sensor:VDD false true",
      "main:J1.2 sensor:SDA true false",
      "main:J1.3 sensor:GND true false",
    ]
  })
}
