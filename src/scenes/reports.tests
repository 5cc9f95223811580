// A unit's groups, continuity and faults.
import json
import ../main
import ./actions { add_unit, set_up }
import ./bodies { cut, wire }
import ./harness { with_server }

with main

test "a unit's groups follow its tracks and cables, and its changes" {
  with_server(() => {
    (tom, unit) = (set_up(), add_unit("P1"))
    _ = tom.post("{unit}/changes", cut("main:power"))
    _ = tom.post("{unit}/changes", wire("sensor:VDD", "main:5V"))
    expect json.decode<List<List<Text>>>(tom.get("{unit}/groups").json_at("groups")) == [
      ["main:5V", "main:J1.1", "sensor:VDD"],
      ["main:3V3"],
      ["main:GND", "main:J1.3", "sensor:GND"],
      ["main:SDA", "main:J1.2", "sensor:SDA"],
      ["main:TP"],
    ]
  })
}

test "two pins' continuity comes with the path between them" {
  with_server(() => {
    (tom, unit) = (set_up(), add_unit("P1"))
    probe = "{unit}/continuity?from=main:TP&to=main:SDA"
    expect tom.get(probe).body == `{"joined":false}`

    _ = tom.post("{unit}/changes", wire("sensor:SDA", "main:TP"))
    joined = tom.get(probe)
    expect joined.json_at("joined") == "true" and joined.int_at("path.size") == 3
    expect joined.json_at("path.0") == `{"from":"main:TP","to":"sensor:SDA","via":{"wire":1}}`
    expect joined.json_at("path.1")
      == `{"from":"sensor:SDA","to":"main:J1.2","via":{"cable":"ribbon"}}`
    expect joined.json_at("path.2")
      == `{"from":"main:J1.2","to":"main:SDA","via":{"track":"main:data"}}`
    expect tom.get("{unit}/continuity?from=main:TP&to=TP").text_at("code") == "unknown_pin"
  })
}

test "a crossed cable shows as accidental joins and missing ones" {
  with_server(() => {
    (tom, unit) = (set_up(), add_unit("P1"))
    expect tom.get("{unit}/faults").body == `{"accidental_joins":[],"missing_joins":[]}`

    crossed = `{"kind":"swap_cable","name":"crossed","from":"main:J1","to":"sensor:J1","conductors":[[1,2],[2,1],[3,3]]}`
    expect tom.post("{unit}/changes", crossed).status() == 201
    _ = tom.post("{unit}/changes", wire("main:TP", "main:GND"))
    found = tom.get("{unit}/faults")
    expect found.int_at("accidental_joins.size") == 3 and found.int_at("missing_joins.size") == 2
    expect found.json_at("accidental_joins.0.nets") == `["3V3","SDA"]`
    expect found.json_at("accidental_joins.0.links")
      == `[{"from":"main:J1.1","to":"sensor:SDA","via":{"cable":"crossed"}}]`
    expect found.json_at("accidental_joins.1.nets") == `["GND"]`
    expect found.json_at("accidental_joins.1.pins_in_no_net") == `["main:TP"]`
    expect found.json_at("missing_joins.0")
      == `{"net":"3V3","pieces":[["main:3V3","main:J1.1"],["sensor:VDD"]]}`
  })
}
