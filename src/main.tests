// These tests run the real server beside an empty database, on a simulated network and clock.
import error
import json
import server/scenarios { Reply, TestClient }
import ./samples
import ./scenes/actions {
  add_account, add_rework, add_second_design, add_unit, apply, begin_comparison, expect_applied,
  expect_moved, expect_refused, fill_log, is_name_taken, is_ready, log_by_hand, move, pairs_on,
  preview_of, request_rework, set_up, statuses,
}
import ./scenes/bodies {
  back_to_3v3, cut, every_kind_of_step, mend, plug, rework_body, sensor_on_5v, to_design, unplug,
  unwire, wire, with_test_point,
}
import ./scenes/harness { admin, run_sql, send_at_once, with_key, with_server }

with main

// ## Entering reworks

test "a designer enters a rework, under a name that's unique within its design" {
  with_server(() => {
    (tom, dana) = (set_up(), add_account("dana", :designer))
    add_second_design()
    body = rework_body("Sensor on 5V", sensor_on_5v())
    expect tom.post("/designs/1/reworks", body).status() == 403
    added = dana.post("/designs/1/reworks", body)
    expect added.status() == 201 and added.int_at("id") == 1
    expect is_name_taken(dana.post("/designs/1/reworks", body))
    expect dana.post("/designs/2/reworks", body).status() == 201
    expect dana.post("/designs/3/reworks", body).status() == 404
  })
}

test "a rework reads back as it was sent, with every kind of step" {
  with_server(() => {
    tom = set_up()
    steps = every_kind_of_step()
    reason = " It's \"noisy\".\nSee the scope. "
    id = request_rework("Everything", steps, reason).int_at("id")
    sent = rework_body("Everything", steps, reason)
    expect tom.get("/reworks/{id}").body == "\{\"id\":{id},\"design_id\":1,{sent[1..]}"
    expect tom.get("/reworks/9").status() == 404
  })
}

test "a design's reworks are listed a page at a time, oldest first" {
  with_server(() => {
    tom = set_up()
    add_second_design()
    for name in ["C", "A", "B"] { _ = add_rework(name, sensor_on_5v()) }
    first = tom.get("/designs/1/reworks?limit=2")
    last = tom.get("/designs/1/reworks?limit=2&after={first.text_at("next")}")
    expect first.text_at("items.0.name") == "C" and first.text_at("items.1.name") == "A"
    expect last.body == `{"items":[{"id":3,"name":"B","reason":"It browns out."}]}`
    expect tom.get("/designs/2/reworks").body == `{"items":[]}`
    expect tom.get("/designs/3/reworks").status() == 404
  })
}

test "a rework has a design's kind of name, 1 to 1,000 characters of reason and 1 to 100 steps" {
  with_server(() => {
    (_, steps) = (set_up(), sensor_on_5v())
    for name in ["", " A", "A\nB", "x".repeat(65)] {
      expect request_rework(name, steps).status() == 400
    }

    for reason in ["", "x".repeat(1_001), "a\0"] {
      expect request_rework("A", steps, reason).status() == 400
    }

    for count in [0, 101] {
      expect request_rework("A", List.filled(count, steps[1])).status() == 400
    }

    for step in [`{"kind":"remove_wire","wire":1}`, `{"kind":"drill"}`, `{"kind":"cut_track"}`] {
      expect request_rework("A", [step]).status() == 400
    }

    expect request_rework("A", List.filled(100, steps[1]), "𠮷".repeat(1_000)).status() == 201
  })
}

test "a rework's first faulty step gets the log's 400, with its number" {
  with_server(() => {
    (tom, unit) = (set_up(), add_unit("P1"))
    faulty: List<(Text, Text)> = [
      (wire("main:NOPE", "main:5V"), "unknown_pin"),
      (unwire("main:5V", "main:NOPE"), "unknown_pin"),
      (wire("main:5V", "main:5V"), "same_ends"),
      (unwire("main:5V", "main:5V"), "same_ends"),
      (cut("main:NOPE"), "unknown_track"),
      (mend("main:NOPE"), "unknown_track"),
      (unplug("main:NOPE"), "unknown_connector"),
      (plug("spare", "main:J1", "main:NOPE", "[]"), "unknown_connector"),
      (plug("spare", "main:J1", "main:J1", "[]"), "same_ends"),
      (plug("spare", "main:J1", "sensor:J1", "[[1,4]]"), "unknown_position"),
      (plug("spare", "main:J1", "sensor:J1", "[[1,1],[1,1]]"), "conductor_used_twice"),
    ]
    for (step, code) in faulty {
      // The first step is impossible on a new unit, but not on every unit.
      refused = request_rework("A", [mend("main:data"), step, cut("main:nothing")])
      expect refused.status() == 400 and refused.text_at("code") == code
      in_log = tom.post("{unit}/changes", step.replace("remove_wire", "add_wire"))
      expect refused.body == in_log.body.replace("}", `,"step":2}`)
    }

    expect tom.get("/designs/1/reworks").int_at("items.size") == 0
  })
}

test "the database refuses to edit or delete a rework" {
  with_server(() => {
    (_, _) = (set_up(), add_rework("Sensor on 5V", sensor_on_5v()))
    expect run_sql("update rework set reason = 'None'") fails error.Error { status: 500, .. }
    expect run_sql("delete from rework") fails error.Error { status: 500, .. }
  })
}

// ## Who has a rework

test "a rework's units are those of its design, a page at a time, oldest first" {
  with_server(() => {
    (tom, id) = (set_up(), add_rework("Sensor on 5V", sensor_on_5v()))
    add_second_design()
    expect tom.get("/reworks/{id}/units").body == `{"items":[]}`
    for (serial, design_id) in [("P4", 1), ("B1", 2), ("P2", 1), ("P3", 1), ("P1", 1)] {
      _ = add_unit(serial, design_id)
    }

    expect statuses(id) == List.filled(4, "not_applied")
    first = tom.get("/reworks/{id}/units?limit=3")
    last = tom.get("/reworks/{id}/units?limit=3&after={first.text_at("next")}")
    expect first.text_at("items.0.serial") == "P4" and first.int_at("items.1.id") == 3
    expect last.body == `{"items":[{"id":5,"serial":"P1","status":"not_applied"}]}`
    expect tom.get("/reworks/9/units").status() == 404
  })
}

test "a rework is in place where all of it was logged by hand, or the unit was built so" {
  with_server(() => {
    (_, id) = (set_up(), add_rework("Sensor on 5V", sensor_on_5v()))
    back = add_rework("Back to 3V3", back_to_3v3())
    _ = add_unit("P1")
    log_by_hand(add_unit("P2"), [cut("main:power")])
    log_by_hand(add_unit("P3"), [wire("sensor:VDD", "main:5V"), cut("main:power")])
    expect statuses(id) == ["not_applied", "not_applied", "in_place"]
    expect statuses(back) == ["in_place", "not_applied", "not_applied"]
  })
}

// ## Applying a rework

test "a rework's steps are logged under the caller's name, and end the unit's mark" {
  with_server(() => {
    (tom, unit, id) = (set_up(), add_unit("P1"), add_rework("Sensor on 5V", sensor_on_5v()))
    design = tom.get("/designs/1").body
    expect tom.put("{unit}/ready", "").status() == 200
    applied = tom.post("{unit}/reworks/{id}", "")
    expect applied.status() == 201 and applied.body == `{"first":1,"last":2}`

    log = tom.get("{unit}/changes")
    expect log.int_at("items.size") == 2
    for at, step in sensor_on_5v() {
      expect log.json_at("items.{at}.change") == step and log.text_at("items.{at}.author") == "tom"
      expect log.int_at("items.{at}.rework") == id
    }

    expect statuses(id) == ["in_place"] and not is_ready(unit)
    expect tom.get("/designs/1").body == design
  })
}

test "a rework spoils a comparison of its unit" {
  with_server(() => {
    (tom, next) = (set_up(), begin_comparison())
    expect_applied("/units/2", add_rework("Sensor on 5V", sensor_on_5v()), 1, 2)
    expect tom.get("/units/1/differences/2?after={next}").text_at("code") == "unit_changed"
  })
}

test "a rework with an impossible step logs nothing, and can be finished by hand" {
  with_server(() => {
    (tom, unit, id) = (set_up(), add_unit("P3"), add_rework("Sensor on 5V", sensor_on_5v()))
    log_by_hand(unit, [cut("main:power")])
    expect tom.put("{unit}/ready", "").status() == 200
    probe = add_rework("Probe", [wire("main:TP", "main:SDA"), cut("main:power")])
    expect_refused(unit, probe, "already_cut", step: 2)
    expect is_ready(unit) and tom.get(unit).int_at("change_count") == 1
    expect statuses(id) == ["not_applied"]

    log_by_hand(unit, [wire("sensor:VDD", "main:5V")])
    expect statuses(id) == ["in_place"]
    expect_refused(unit, id, "already_applied")
  })
}

test "a rework can be undone, by hand or by another, and applied again" {
  with_server(() => {
    (tom, id) = (set_up(), add_rework("Sensor on 5V", sensor_on_5v()))
    (p1, p2, p3, _) = (add_unit("P1"), add_unit("P2"), add_unit("P3"), add_unit("P4"))
    for unit in [p1, p2] { expect_applied(unit, id, 1, 2) }
    log_by_hand(p3, sensor_on_5v())

    log_by_hand(p1, [`{"kind":"remove_wire","wire":2}`])
    expect statuses(id)[0] == "undone"
    expect_refused(p1, id, "already_cut", step: 1)
    log_by_hand(p1, [mend("main:power")])
    expect_applied(p1, id, 5, 6)
    back = add_rework("Back to 3V3", back_to_3v3())
    expect_applied(p1, back, 7, 8)
    expect tom.get("{p1}/changes").json_at("items.6.change") == `{"kind":"remove_wire","wire":6}`
    expect statuses(id) == ["undone", "in_place", "in_place", "not_applied"]
    expect statuses(back) == ["in_place", "not_applied", "not_applied", "in_place"]
  })
}

test "a cable that's swapped for one like it only shows as a rework if it has another name" {
  with_server(() => {
    (_, unit, straight) = (set_up(), add_unit("P4"), "[[1,1],[2,2],[3,3]]")
    alike =
      add_rework("Alike", [unplug("main:J1"), plug("ribbon", "main:J1", "sensor:J1", straight)])
    expect statuses(alike) == ["in_place"]
    expect_refused(unit, alike, "already_applied")

    new_cable = plug("ribbon, batch 2", "main:J1", "sensor:J1", straight)
    renamed = add_rework("Renamed", [unplug("main:J1"), new_cable])
    expect statuses(renamed) == ["not_applied"]
    expect_applied(unit, renamed, 1, 2)
    expect statuses(renamed) == ["in_place"]
  })
}

test "a rework that contradicts itself only shows its mistake on a unit where it isn't in place" {
  with_server(() => {
    (_, untouched, rewired) = (set_up(), add_unit("P1"), add_unit("P2"))
    log_by_hand(rewired, [cut("main:power")])
    twice = add_rework("Twice", [mend("main:power"), mend("main:power")])
    expect statuses(twice) == ["in_place", "not_applied"]
    expect_refused(untouched, twice, "already_applied")
    expect_refused(rewired, twice, "not_cut", step: 2)
  })
}

test "a step removes a wire only if just one runs between its pins" {
  with_server(() => {
    (_, unit, back) = (set_up(), add_unit("P3"), add_rework("Back to 3V3", back_to_3v3()))
    log_by_hand(unit, [
      cut("main:power"),
      wire("sensor:VDD", "main:5V"),
      wire("main:5V", "sensor:VDD"),
    ])
    expect_refused(unit, back, "ambiguous_wire", step: 1)
    log_by_hand(unit, [`{"kind":"remove_wire","wire":2}`, `{"kind":"remove_wire","wire":3}`])
    expect_refused(unit, back, "no_such_wire", step: 1)

    // The wire may be one that an earlier step added.
    expect_applied(
      unit,
      add_rework("Jumper", [wire("main:5V", "sensor:VDD")] + back_to_3v3()),
      6,
      8,
    )
    expect admin().get("{unit}/changes").int_at("items.6.change.wire") == 6
  })
}

test "a rework is only applied to its own design's units, and only if every step fits the log" {
  with_server(() => {
    (tom, id) = (set_up(), add_rework("Sensor on 5V", sensor_on_5v()))
    add_second_design()
    (fuller, roomier, other) = (add_unit("P1"), add_unit("P2"), add_unit("B1", design_id: 2))
    fill_log(1_999, unit_id: 1)
    fill_log(1_998, unit_id: 2)
    expect_refused(other, id, "wrong_design")
    expect_refused(fuller, id, "log_full")
    expect tom.get(fuller).int_at("change_count") == 1_999
    expect_applied(roomier, id, 1_999, 2_000)

    // Each of these has a later reason to be refused too.
    expect apply(other, 9).status() == 404 and apply("/units/9", id).status() == 404
    expect preview_of(other, 9).status() == 404 and preview_of("/units/9", id).status() == 404
    expect_refused(other, add_rework("Back to 3V3", back_to_3v3()), "wrong_design")
    expect_refused(roomier, id, "already_applied")
    expect_refused(fuller, add_rework("Twice", [cut("main:data"), cut("main:power")]), "log_full")
  })
}

test "of ten requests at once to apply a rework, one logs it, and repeating that logs no more" {
  set_time_limit(5m)
  with_server(() => {
    (tom, unit, id) = (set_up(), add_unit("P1"), add_rework("Sensor on 5V", sensor_on_5v()))
    route = "{unit}/reworks/{id}"
    replies = send_at_once(
      List.filled_by(10, i => with_key(admin(), "k{i}").new_request("POST", route, ""))
    )
    winner = replies.find_where(reply => reply.status() == 201) else panic("it wasn't applied")
    for at, reply in replies {
      expect at == winner or (reply.status() == 409 and reply.text_at("code") == "already_applied")
    }

    repeated = with_key(admin(), "k{winner}").post(route, "")
    expect repeated.status() == 201 and repeated.body == replies[winner].body
    expect tom.get(unit).int_at("change_count") == 2
  })
}

test "no entry comes between a rework's steps, whatever is logged at the same time" {
  set_time_limit(5m)
  with_server(() => {
    (tom, unit) = (set_up(), add_unit("P1"))
    reworks = [sensor_on_5v(), [cut("main:data"), wire("main:TP", "sensor:SDA"), unplug("main:J1")]]
    ids = reworks.map(steps => add_rework("{steps.size} steps", steps))
    replies = send_at_once([
      admin().new_request("POST", "{unit}/reworks/{ids[0]}", ""),
      admin().new_request("POST", "{unit}/reworks/{ids[1]}", ""),
      tom.new_request("POST", "{unit}/changes", cut("main:ground")),
    ])

    log = tom.get("{unit}/changes")
    expect replies.all(reply => reply.status() == 201) and log.int_at("items.size") == 6
    for i, steps in reworks {
      first = replies[i].int_at("first")
      expect replies[i].int_at("last") == first + steps.size - 1
      for at, step in steps {
        entry = "items.{first - 1 + at}"
        expect log.json_at("{entry}.change") == step and log.int_at("{entry}.rework") == ids[i]
      }
    }
  })
}

test "whatever fails, a rework is logged whole or not at all, and a retry logs it once" {
  set_time_limit(5m)
  with_server(() => {
    (tom, unit, id) = (set_up(), add_unit("P1"), add_rework("Sensor on 5V", sensor_on_5v()))
    reply = simulate(() => with_key(admin(), "k").post("{unit}/reworks/{id}", ""))
    count = tom.get(unit).int_at("change_count")
    expect count == 2 or (count == 0 and reply.end is not :status(201))
    expect with_key(admin(), "k").post("{unit}/reworks/{id}", "").body == `{"first":1,"last":2}`
    expect tom.get(unit).int_at("change_count") == 2 and statuses(id) == ["in_place"]
  })
}

// ## Previewing a rework

// A preview's checks, each as "from to before after".
fn checks_in(preview: Reply) -> List<Text> {
  json.parse(preview.body).at("checks").items().map(item => {
    pins = "{item.at("from").text()} {item.at("to").text()}"
    "{pins} {item.at("before").bool()} {item.at("after").bool()}"
  })
}

test "a preview shows the faults that a rework would leave and what to measure, and logs nothing" {
  with_server(() => {
    (tom, unit, id) = (set_up(), add_unit("P1"), add_rework("Sensor on 5V", sensor_on_5v()))
    expect tom.put("{unit}/ready", "").status() == 200
    shown = tom.get("{unit}/reworks/{id}/preview")
    expect shown.status() == 200 and not shown.contains("short")
    expect checks_in(shown) == ["main:5V sensor:VDD false true", "main:3V3 main:J1.1 true false"]
    expect shown.json_at("faults.accidental_joins")
      == `[{"nets":["3V3"],"pins_in_no_net":["main:5V"],"links":[{"from":"main:5V","to":"sensor:VDD","via":{"wire":2}}]}]`
    expect shown.json_at("faults.missing_joins")
      == `[{"net":"3V3","pieces":[["main:3V3"],["main:J1.1","sensor:VDD"]]}]`
    expect is_ready(unit) and tom.get("{unit}/changes").int_at("items.size") == 0

    expect_applied(unit, id, 1, 2)
    expect tom.get("{unit}/faults").body == shown.json_at("faults")
  })
}

test "a preview shows the short that marking would, and the rework is still accepted" {
  with_server(() => {
    (tom, unit, id) = (set_up(), add_unit("P2"), add_rework("Sensor on 5V", sensor_on_5v()))
    log_by_hand(unit, [wire("main:3V3", "sensor:VDD")])
    shown = preview_of(unit, id)
    expect checks_in(shown) == ["main:5V sensor:VDD false true", "main:3V3 main:J1.1 true true"]
    expect shown.json_at("short.supplies") == `["5V","3V3"]`
    expect shown.json_at("short.path")
      == `[{"from":"main:5V","to":"sensor:VDD","via":{"wire":3}},{"from":"sensor:VDD","to":"main:3V3","via":{"wire":1}}]`

    expect_applied(unit, id, 2, 3)
    refused = tom.put("{unit}/ready", "")
    expect refused.status() == 409 and refused.json_at("path") == shown.json_at("short.path")
    expect refused.json_at("supplies") == shown.json_at("short.supplies")
    log = tom.get("{unit}/changes")
    expect not log.json_at("items.0").contains("rework") and log.int_at("items.1.rework") == id
  })
}

test "a swap's checks take in the cable that it displaces, and it's in place either way round" {
  with_server(() => {
    (_, unit, crossing) = (set_up(), add_unit("P4"), "[[1,1],[2,3],[3,2]]")
    id = add_rework("Cross over", [plug("crossed", "main:J1", "sensor:J1", crossing)])
    expect checks_in(preview_of(unit, id)) == [
      "main:J1.1 sensor:VDD true true",
      "main:J1.2 sensor:SDA true false",
      "main:J1.2 sensor:GND false true",
      "main:J1.3 sensor:SDA false true",
      "main:J1.3 sensor:GND true false",
    ]

    expect_applied(unit, id, 1, 1)
    log_by_hand(unit, [unplug("sensor:J1")])
    expect statuses(id) == ["undone"]
    log_by_hand(unit, [plug("crossed", "sensor:J1", "main:J1", crossing)])
    expect statuses(id) == ["in_place"]
  })
}

test "what one step puts in and a later one takes out is checked too" {
  with_server(() => {
    (_, unit) = (set_up(), add_unit("P1"))
    expect checks_in(preview_of(unit, add_rework("Everything", every_kind_of_step()))) == [
      "main:5V sensor:VDD false false",
      "main:3V3 main:J1.1 true true",
      "main:J1.1 sensor:VDD true false",
      "main:J1.1 sensor:GND false true",
      "main:J1.2 sensor:VDD false true",
      "main:J1.2 sensor:SDA true false",
      "main:J1.3 sensor:GND true false",
    ]
  })
}

// ## Moving a unit to another design

const logger = 1

const logger_b = 2

const bare = 3

// Returns `text` with the one place where it has `part` replaced.
fn edited(text: Str, part: Str, replacement: Str) -> Text {
  expect text.count(part) == 1
  text.replace(part, replacement)
}

// Enters Logger, Logger B and Bare, and returns a technician.
fn set_up_revisions() -> TestClient {
  tom = set_up()
  sample = json.encode(json.decode<json.Tree>(samples.design_json))
  ground2 = `{"name":"ground2","from":"J1.3","to":"GND"}`
  probed = with_test_point(edited(sample, ground2, `{"name":"probe","from":"SDA","to":"TP"}`))
  ribbon = `{"name":"ribbon","from":"main:J1","to":"sensor:J1","conductors":[[1,1],[2,2],[3,3]]}`
  expect admin().post("/designs", edited(probed, "Logger", "Logger B")).int_at("id") == logger_b
  expect admin().post("/designs", edited(edited(sample, ribbon, ""), "Logger", "Bare")).int_at("id")
    == bare
  tom
}

fn expect_misfit(unit: Str, design_id: Int, number: Int) {
  before = admin().get(unit).body
  refused = move(unit, design_id)
  expect refused.status() == 409 and refused.text_at("code") == "log_does_not_fit"
  expect refused.json_at("number") == "{number}" and admin().get(unit).body == before
}

const no_faults: Str = `{"accidental_joins":[],"missing_joins":[]}`

test "a designer moves a unit, which then has the new design's boards" {
  with_server(() => {
    (tom, dana, unit) = (set_up_revisions(), add_account("dana", :designer), add_unit("P1"))
    expect tom.put("{unit}/design", to_design(logger_b)).status() == 403
    expect tom.get(unit).int_at("design_id") == logger
    moved = dana.put("{unit}/design", to_design(logger_b))
    expect moved.status() == 200 and moved.body == tom.get(unit).body
    expect moved.body == `{"id":1,"serial":"P1","design_id":2,"change_count":0,"ready":false}`
    expect tom.get("{unit}/continuity?from=main:SDA&to=main:TP").json_at("path")
      == `[{"from":"main:SDA","to":"main:TP","via":{"track":"main:probe"}}]`
    expect tom.get("{unit}/faults").body == no_faults

    gone = tom.post("{unit}/changes", cut("main:ground2"))
    expect gone.status() == 400 and gone.text_at("code") == "unknown_track"
    probe = tom.post("{unit}/changes", cut("main:probe"))
    expect probe.status() == 201 and probe.int_at("number") == 1
    expect_misfit(unit, logger, number: 1)
  })
}

test "a moved unit's log reads as before, and is done to the new design" {
  with_server(() => {
    (tom, unit) = (set_up_revisions(), add_unit("P2"))
    expect tom.post("{unit}/changes", cut("main:ground")).status() == 201
    expect tom.get("{unit}/faults").body == no_faults
    scenarios.wait(1h)
    expect_moved(unit, logger_b)
    expect tom.get("{unit}/faults").body
      == `{"accidental_joins":[],"missing_joins":[{"net":"GND","pieces":[["main:GND"],["main:J1.3","sensor:GND"]]}]}`
    expect tom.post("{unit}/changes", mend("main:ground")).int_at("number") == 2
    expect tom.get("{unit}/faults").body == no_faults
  })
}

test "a move is refused for an entry that doesn't fit, even one that was undone" {
  with_server(() => {
    (tom, unit) = (set_up_revisions(), add_unit("P3"))
    log_by_hand(unit, [wire("main:TP", "main:SDA"), cut("main:ground2"), mend("main:ground2")])
    expect_misfit(unit, logger_b, number: 2)
    expect tom.get(unit).int_at("design_id") == logger and tom.get(unit).int_at("change_count") == 3

    before = tom.get(unit).body
    expect_moved(unit, logger)
    expect tom.get(unit).body == before
  })
}

test "an entry only has to be possible after those before it" {
  with_server(() => {
    (_, p4, p5) = (set_up_revisions(), add_unit("P4"), add_unit("P5"))
    log_by_hand(p4, [unplug("main:J1")])
    expect_misfit(p4, bare, number: 1)
    log_by_hand(p5, [plug("spare", "main:J1", "sensor:J1", "[[1,1]]"), unplug("main:J1")])
    expect_moved(p5, bare)
  })
}

test "a moved unit is listed for its new design's reworks, and its entries keep their rework" {
  with_server(() => {
    (tom, unit) = (set_up_revisions(), add_unit("P6"))
    id = add_rework("Sensor on 5V", sensor_on_5v())
    expect_applied(unit, id, 1, 2)
    expect_moved(unit, logger_b)
    for at in 0..2 {
      expect tom.get("{unit}/changes").int_at("items.{at}.rework") == id
    }

    expect statuses(id).is_empty()
    expect_refused(unit, id, "wrong_design")

    same = rework_body("Sensor on 5V", sensor_on_5v())
    twin = admin().post("/designs/{logger_b}/reworks", same).int_at("id")
    expect statuses(twin) == ["in_place"]
    log_by_hand(unit, [`{"kind":"remove_wire","wire":2}`])
    expect statuses(twin) == ["not_applied"]
    expect_moved(unit, logger)
    expect statuses(id) == ["undone"] and statuses(twin).is_empty()
  })
}

test "a move is refused for its caller, then for its unit, and then for its design" {
  with_server(() => {
    (tom, unit) = (set_up_revisions(), add_unit("P3"))
    expect tom.put("/units/9/design", to_design(9)).status() == 403
    for body in [to_design(logger_b), to_design(9), "\{}"] {
      expect admin().put("/units/9/design", body).status() == 404
    }

    refused = move(unit, 9)
    expect refused.status() == 400 and refused.text_at("field") == "design_id"
    expect refused.body == tom.post("/units", `{"serial":"P9","design_id":9}`).body
    for body in [`{}`, `{"design_id":"2"}`, `{"design_id":2,"serial":"P9"}`] {
      expect admin().put("{unit}/design", body).status() == 400
    }

    expect tom.get(unit).int_at("design_id") == logger
  })
}

test "a full log doesn't prevent a move, and is still full" {
  with_server(() => {
    (tom, unit) = (set_up_revisions(), add_unit("P7"))
    fill_log(2_000)
    expect_moved(unit, logger_b)
    expect tom.get(unit).int_at("change_count") == 2_000
    refused = tom.post("{unit}/changes", cut("main:data"))
    expect refused.status() == 409 and refused.text_at("code") == "log_full"
  })
}

test "a move ends its own unit's mark, and moving back doesn't restore it" {
  with_server(() => {
    (tom, unit, other) = (set_up_revisions(), add_unit("P1"), add_unit("P2"))

    // This is harmless on a Logger, but Logger B has a track from TP to SDA.
    log_by_hand(unit, [wire("main:5V", "main:TP"), wire("main:SDA", "main:GND")])
    for marked in [unit, other] { expect tom.put("{marked}/ready", "").status() == 200 }
    expect_moved(unit, logger_b)
    expect not is_ready(unit) and is_ready(other)
    expect tom.put("{unit}/ready", "").json_at("supplies") == `["5V","GND"]`

    expect_moved(unit, logger)
    expect not is_ready(unit)
    expect tom.put("{unit}/ready", "").status() == 200 and is_ready(unit)
  })
}

test "a move that's refused or goes nowhere keeps a mark and a comparison, but any other doesn't" {
  with_server(() => {
    (tom, _) = (set_up_revisions(), begin_comparison())
    unit = "/units/{each(1, 2)}"
    log_by_hand(unit, [cut("main:ground2")])
    next = tom.get("/units/1/differences/2?limit=2").text_at("next")
    expect tom.put("{unit}/ready", "").status() == 200
    expect_moved(unit, logger)
    expect_misfit(unit, logger_b, number: tom.get(unit).int_at("change_count"))
    expect_moved("/units/3", bare)
    expect is_ready(unit)
    expect pairs_on(tom.get("/units/1/differences/2?after={next}")) == ["main:TP sensor:SDA P1"]

    for design_id in [bare, logger] {
      expect_moved(unit, design_id)
      stale = tom.get("/units/1/differences/2?after={next}")
      expect stale.status() == 409 and stale.text_at("code") == "unit_changed"
    }
  })
}

fn write_move(design_id: Int, move_count: Int) -> Int {
  run_sql("update unit set design_id = {design_id}, move_count = {move_count} where id = 1")
}

test "the database refuses a move that isn't counted, or that leaves the unit its mark" {
  with_server(() => {
    (tom, unit, other) = (set_up(), add_unit("P1"), add_unit("P2"))
    add_second_design()
    for marked in [unit, other] { expect tom.put("{marked}/ready", "").status() == 200 }
    expect write_move(2, move_count: 1) fails error.Error { status: 500, .. }
    expect tom.delete("{unit}/ready").status() == 204
    expect write_move(2, move_count: 0) fails error.Error { status: 500, .. }
    expect write_move(2, move_count: 1) == 1
    expect write_move(2, move_count: 0) fails error.Error { status: 500, .. }
  })
}

test "a comparison can't go on after a move, even if its last pair's pins are gone" {
  with_server(() => {
    (tom, next) = (set_up(), begin_comparison())
    tiny = `{"name":"Tiny","hardware":{"boards":[{"name":"main","pins":["TP","SDA"]}]},"intent":{"nets":[],"supplies":[]}}`
    expect admin().post("/designs", tiny).int_at("id") == 2
    expect_moved("/units/1", 2)
    stale = tom.get("/units/1/differences/2?after={next}")
    expect stale.status() == 409 and stale.text_at("code") == "unit_changed"
    expect pairs_on(tom.get("/units/1/differences/2")) == ["main:TP main:SDA P1"]
  })
}

fn move_request(unit: Str, design_id: Int) -> scenarios.Call {
  admin().new_request("PUT", "{unit}/design", to_design(design_id))
}

test "of a move and an entry that doesn't fit it, sent at once, just one is made" {
  set_time_limit(5m)
  with_server(() => {
    (tom, unit) = (set_up_revisions(), add_unit("P1"))
    rework = add_rework("One ground", [cut("main:ground2")])
    (route, body, code) = each<(Text, Text, Text)>(
      ("changes", cut("main:ground2"), "unknown_track"),
      ("reworks/{rework}", "", "wrong_design"),
    )
    replies =
      send_at_once([move_request(unit, logger_b), tom.new_request("POST", "{unit}/{route}", body)])
    shown = tom.get(unit)
    if replies[0].status() == 200 {
      expect replies[1].text_at("code") == code
      expect shown.int_at("design_id") == logger_b and shown.int_at("change_count") == 0
    } else {
      expect replies[0].text_at("code") == "log_does_not_fit" and replies[1].status() == 201
      expect shown.int_at("design_id") == logger and shown.int_at("change_count") == 1
    }

    expect tom.get("{unit}/faults").body == no_faults
  })
}

test "two moves and an entry that fits them, sent at once, are all made" {
  set_time_limit(5m)
  with_server(() => {
    (tom, unit) = (set_up_revisions(), add_unit("P1"))
    replies = send_at_once([
      move_request(unit, logger_b),
      move_request(unit, bare),
      tom.new_request("POST", "{unit}/changes", cut("main:data")),
    ])
    expect replies[0].int_at("design_id") == logger_b and replies[1].int_at("design_id") == bare
    expect replies[2].int_at("number") == 1
    expect tom.get("{unit}/changes").json_at("items.0.change") == cut("main:data")
  })
}

test "a mark that races with a move into a short never stands" {
  set_time_limit(5m)
  with_server(() => {
    (tom, unit) = (set_up_revisions(), add_unit("P1"))
    log_by_hand(unit, [wire("main:5V", "main:TP"), wire("main:SDA", "main:GND")])
    replies =
      send_at_once([move_request(unit, logger_b), tom.new_request("PUT", "{unit}/ready", "")])
    expect replies[0].status() == 200 and replies[1].status() is 200 | 409
    expect not is_ready(unit)
  })
}

test "whatever fails, a unit is moved and unmarked together, and a late retry doesn't move it again" {
  set_time_limit(5m)
  with_server(() => {
    (tom, unit) = (set_up_revisions(), add_unit("P1"))
    expect tom.put("{unit}/ready", "").status() == 200
    reply = simulate(() => with_key(admin(), "k").put("{unit}/design", to_design(logger_b)))
    is_moved = tom.get(unit).int_at("design_id") == logger_b
    expect is_ready(unit) != is_moved and (is_moved or reply.end is not :status(200))

    retried = with_key(admin(), "k").put("{unit}/design", to_design(logger_b))
    expect retried.int_at("design_id") == logger_b and retried.body == tom.get(unit).body
    expect_moved(unit, bare)
    expect with_key(admin(), "k").put("{unit}/design", to_design(logger_b)).body == retried.body
    expect tom.get(unit).int_at("design_id") == bare
  })
}
