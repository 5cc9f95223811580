// Moving a unit to another design.
import error
import json
import server/scenarios { TestClient }
import ../main
import ../samples
import ./actions {
  add_account, add_rework, add_second_design, add_unit, begin_comparison, expect_applied,
  expect_moved, expect_refused, fill_log, is_ready, log_by_hand, move, pairs_on, set_up, statuses,
}
import ./bodies {
  cut, edited, mend, plug, remove_wire, rework_body, sensor_on_5v, to_design, unplug, wire,
  with_test_point,
}
import ./harness { admin, run_sql, send_at_once, with_key, with_server }

with main

const logger = 1
const logger_b = 2
const bare = 3

const no_faults: Str = `{"accidental_joins":[],"missing_joins":[]}`

// Enters Logger, Logger B and Bare, and returns a technician.
fn set_up_revisions() -> TestClient {
  tom = set_up()
  sample = json.encode(json.decode<json.Tree>(samples.design_json))
  ground2 = `{"name":"ground2","from":"J1.3","to":"GND"}`
  probed = with_test_point(edited(sample, ground2, `{"name":"probe","from":"SDA","to":"TP"}`))
  ribbon = `{"name":"ribbon","from":"main:J1","to":"sensor:J1","conductors":[[1,1],[2,2],[3,3]]}`
  expect admin().post("/designs", edited(probed, "Logger", "Logger B")).int_at("id") == logger_b
  expect admin().post("/designs", edited(edited(sample, ribbon, ""), "Logger", "Bare")).int_at("id")
    == bare
  tom
}

fn move_request(unit: Str, design_id: Int) -> scenarios.Call {
  admin().new_request("PUT", "{unit}/design", to_design(design_id))
}

fn expect_misfit(unit: Str, design_id: Int, number: Int) {
  before = admin().get(unit).body
  refused = move(unit, design_id)
  expect refused.status() == 409 and refused.text_at("code") == "log_does_not_fit"
  expect refused.json_at("number") == "{number}" and admin().get(unit).body == before
}

// ## Moving

test "a designer moves a unit, which then has the new design's boards" {
  with_server(() => {
    (tom, dana, unit) = (set_up_revisions(), add_account("dana", :designer), add_unit("P1"))
    expect tom.put("{unit}/design", to_design(logger_b)).status() == 403
    expect tom.get(unit).int_at("design_id") == logger
    moved = dana.put("{unit}/design", to_design(logger_b))
    expect moved.status() == 200 and moved.body == tom.get(unit).body
    expect moved.body == `{"id":1,"serial":"P1","design_id":2,"change_count":0,"ready":false}`
    expect tom.get("{unit}/continuity?from=main:SDA&to=main:TP").json_at("path")
      == `[{"from":"main:SDA","to":"main:TP","via":{"track":"main:probe"}}]`
    expect tom.get("{unit}/faults").body == no_faults

    gone = tom.post("{unit}/changes", cut("main:ground2"))
    expect gone.status() == 400 and gone.text_at("code") == "unknown_track"
    probe = tom.post("{unit}/changes", cut("main:probe"))
    expect probe.status() == 201 and probe.int_at("number") == 1
    expect_misfit(unit, logger, number: 1)
  })
}

test "a moved unit's log reads as before, and is done to the new design" {
  with_server(() => {
    (tom, unit) = (set_up_revisions(), add_unit("P2"))
    expect tom.post("{unit}/changes", cut("main:ground")).status() == 201
    expect tom.get("{unit}/faults").body == no_faults
    scenarios.wait(1h)
    expect_moved(unit, logger_b)
    expect tom.get("{unit}/faults").body
      == `{"accidental_joins":[],"missing_joins":[{"net":"GND","pieces":[["main:GND"],["main:J1.3","sensor:GND"]]}]}`
    expect tom.post("{unit}/changes", mend("main:ground")).int_at("number") == 2
    expect tom.get("{unit}/faults").body == no_faults
  })
}

test "a move is refused for an entry that doesn't fit, even one that was undone" {
  with_server(() => {
    (tom, unit) = (set_up_revisions(), add_unit("P3"))
    log_by_hand(unit, [wire("main:TP", "main:SDA"), cut("main:ground2"), mend("main:ground2")])
    expect_misfit(unit, logger_b, number: 2)
    expect tom.get(unit).int_at("design_id") == logger and tom.get(unit).int_at("change_count") == 3

    before = tom.get(unit).body
    expect_moved(unit, logger)
    expect tom.get(unit).body == before
  })
}

test "an entry only has to be possible after those before it" {
  with_server(() => {
    (_, p4, p5) = (set_up_revisions(), add_unit("P4"), add_unit("P5"))
    log_by_hand(p4, [unplug("main:J1")])
    expect_misfit(p4, bare, number: 1)
    log_by_hand(p5, [plug("spare", "main:J1", "sensor:J1", "[[1,1]]"), unplug("main:J1")])
    expect_moved(p5, bare)
  })
}

test "a logged cable keeps its positions through a move, and links the pins that are there now" {
  with_server(() => {
    (tom, unit) = (set_up(), add_unit("P1"))
    log_by_hand(unit, [plug("spare", "main:J1", "sensor:J1", "[[1,1]]")])
    probe = "{unit}/continuity?from=main:J1.1&to="
    expect tom.get("{probe}sensor:VDD").json_at("joined") == "true"

    reversed = edited(
      edited(samples.design_json, "Logger", "Reversed"),
      `"J1", "pins": ["VDD", "SDA", "GND"]`,
      `"J1", "pins": ["GND", "SDA", "VDD"]`,
    )
    expect admin().post("/designs", reversed).int_at("id") == 2
    expect_moved(unit, 2)
    expect tom.get("{probe}sensor:GND").json_at("path")
      == `[{"from":"main:J1.1","to":"sensor:GND","via":{"cable":"spare"}}]`
    expect tom.get("{probe}sensor:VDD").body == `{"joined":false}`
  })
}

test "a moved unit is listed for its new design's reworks, and its entries keep their rework" {
  with_server(() => {
    (tom, unit) = (set_up_revisions(), add_unit("P6"))
    id = add_rework("Sensor on 5V", sensor_on_5v())
    expect_applied(unit, id, 1, 2)
    expect_moved(unit, logger_b)
    for at in 0..2 {
      expect tom.get("{unit}/changes").int_at("items.{at}.rework") == id
    }

    expect statuses(id).is_empty()
    expect_refused(unit, id, "wrong_design")

    same = rework_body("Sensor on 5V", sensor_on_5v())
    twin = admin().post("/designs/{logger_b}/reworks", same).int_at("id")
    expect statuses(twin) == ["in_place"]
    log_by_hand(unit, [remove_wire(2)])
    expect statuses(twin) == ["not_applied"]
    expect_moved(unit, logger)
    expect statuses(id) == ["undone"] and statuses(twin).is_empty()
  })
}

test "a move is refused for its caller, then for its unit, and then for its design" {
  with_server(() => {
    (tom, unit) = (set_up_revisions(), add_unit("P3"))
    expect tom.put("/units/9/design", to_design(9)).status() == 403
    for body in [to_design(logger_b), to_design(9), "\{}"] {
      expect admin().put("/units/9/design", body).status() == 404
    }

    refused = move(unit, 9)
    expect refused.status() == 400 and refused.text_at("field") == "design_id"
    expect refused.body == tom.post("/units", `{"serial":"P9","design_id":9}`).body
    for body in [`{}`, `{"design_id":"2"}`, `{"design_id":2,"serial":"P9"}`] {
      expect admin().put("{unit}/design", body).status() == 400
    }

    expect tom.get(unit).int_at("design_id") == logger
  })
}

test "a full log doesn't prevent a move, and is still full" {
  with_server(() => {
    (tom, unit) = (set_up_revisions(), add_unit("P7"))
    fill_log(2_000)
    expect_moved(unit, logger_b)
    expect tom.get(unit).int_at("change_count") == 2_000
    refused = tom.post("{unit}/changes", cut("main:data"))
    expect refused.status() == 409 and refused.text_at("code") == "log_full"
  })
}

// ## Marks and comparisons

test "a move ends its own unit's mark, and moving back doesn't restore it" {
  with_server(() => {
    (tom, unit, other) = (set_up_revisions(), add_unit("P1"), add_unit("P2"))

    // This is harmless on a Logger, but Logger B has a track from TP to SDA.
    log_by_hand(unit, [wire("main:5V", "main:TP"), wire("main:SDA", "main:GND")])
    for marked in [unit, other] { expect tom.put("{marked}/ready", "").status() == 200 }
    expect_moved(unit, logger_b)
    expect not is_ready(unit) and is_ready(other)
    expect tom.put("{unit}/ready", "").json_at("supplies") == `["5V","GND"]`

    expect_moved(unit, logger)
    expect not is_ready(unit)
    expect tom.put("{unit}/ready", "").status() == 200 and is_ready(unit)
  })
}

test "a move that's refused or goes nowhere keeps a mark and a comparison, but any other doesn't" {
  with_server(() => {
    (tom, _) = (set_up_revisions(), begin_comparison())
    unit = "/units/{each(1, 2)}"
    log_by_hand(unit, [cut("main:ground2")])
    next = tom.get("/units/1/differences/2?limit=2").text_at("next")
    expect tom.put("{unit}/ready", "").status() == 200
    expect_moved(unit, logger)
    expect_misfit(unit, logger_b, number: tom.get(unit).int_at("change_count"))
    expect_moved("/units/3", bare)
    expect is_ready(unit)
    expect pairs_on(tom.get("/units/1/differences/2?after={next}")) == ["main:TP sensor:SDA P1"]

    for design_id in [bare, logger] {
      expect_moved(unit, design_id)
      stale = tom.get("/units/1/differences/2?after={next}")
      expect stale.status() == 409 and stale.text_at("code") == "unit_changed"
    }
  })
}

test "a comparison can't go on after a move, even if its last pair's pins are gone" {
  with_server(() => {
    (tom, next) = (set_up(), begin_comparison())
    tiny = `{"name":"Tiny","hardware":{"boards":[{"name":"main","pins":["TP","SDA"]}]},"intent":{"nets":[],"supplies":[]}}`
    expect admin().post("/designs", tiny).int_at("id") == 2
    expect_moved("/units/1", 2)
    stale = tom.get("/units/1/differences/2?after={next}")
    expect stale.status() == 409 and stale.text_at("code") == "unit_changed"
    expect pairs_on(tom.get("/units/1/differences/2")) == ["main:TP main:SDA P1"]
  })
}

// ## Requests at once, and failures

test "of a move and an entry that doesn't fit it, sent at once, just one is made" {
  set_time_limit(5m)
  with_server(() => {
    (tom, unit) = (set_up_revisions(), add_unit("P1"))
    rework = add_rework("One ground", [cut("main:ground2")])
    (route, body, code) = each<(Text, Text, Text)>(
      ("changes", cut("main:ground2"), "unknown_track"),
      ("reworks/{rework}", "", "wrong_design"),
    )
    replies =
      send_at_once([move_request(unit, logger_b), tom.new_request("POST", "{unit}/{route}", body)])
    shown = tom.get(unit)
    if replies[0].status() == 200 {
      expect replies[1].text_at("code") == code
      expect shown.int_at("design_id") == logger_b and shown.int_at("change_count") == 0
    } else {
      expect replies[0].text_at("code") == "log_does_not_fit" and replies[1].status() == 201
      expect shown.int_at("design_id") == logger and shown.int_at("change_count") == 1
    }

    expect tom.get("{unit}/faults").body == no_faults
  })
}

test "two moves and an entry that fits them, sent at once, are all made" {
  set_time_limit(5m)
  with_server(() => {
    (tom, unit) = (set_up_revisions(), add_unit("P1"))
    replies = send_at_once([
      move_request(unit, logger_b),
      move_request(unit, bare),
      tom.new_request("POST", "{unit}/changes", cut("main:data")),
    ])
    expect replies[0].int_at("design_id") == logger_b and replies[1].int_at("design_id") == bare
    expect replies[2].int_at("number") == 1
    expect tom.get("{unit}/changes").json_at("items.0.change") == cut("main:data")
  })
}

test "a mark that races with a move into a short never stands" {
  set_time_limit(5m)
  with_server(() => {
    (tom, unit) = (set_up_revisions(), add_unit("P1"))
    log_by_hand(unit, [wire("main:5V", "main:TP"), wire("main:SDA", "main:GND")])
    replies =
      send_at_once([move_request(unit, logger_b), tom.new_request("PUT", "{unit}/ready", "")])
    expect replies[0].status() == 200 and replies[1].status() is 200 | 409
    expect not is_ready(unit)
  })
}

test "whatever fails, a unit is moved and unmarked together, and a late retry doesn't move it again" {
  set_time_limit(5m)
  with_server(() => {
    (tom, unit) = (set_up_revisions(), add_unit("P1"))
    expect tom.put("{unit}/ready", "").status() == 200
    reply = simulate(() => with_key(admin(), "k").put("{unit}/design", to_design(logger_b)))
    is_moved = tom.get(unit).int_at("design_id") == logger_b
    expect is_ready(unit) != is_moved and (is_moved or reply.end is not :status(200))

    retried = with_key(admin(), "k").put("{unit}/design", to_design(logger_b))
    expect retried.int_at("design_id") == logger_b and retried.body == tom.get(unit).body
    expect_moved(unit, bare)
    expect with_key(admin(), "k").put("{unit}/design", to_design(logger_b)).body == retried.body
    expect tom.get(unit).int_at("design_id") == bare
  })
}

// ## The database's rules

fn write_move(design_id: Int, move_count: Int) -> Int {
  run_sql("update unit set design_id = {design_id}, move_count = {move_count} where id = 1")
}

test "the database refuses a move that isn't counted, or that leaves the unit its mark" {
  with_server(() => {
    (tom, unit, other) = (set_up(), add_unit("P1"), add_unit("P2"))
    add_second_design()
    for marked in [unit, other] { expect tom.put("{marked}/ready", "").status() == 200 }
    expect write_move(2, move_count: 1) fails error.Error { status: 500, .. }
    expect tom.delete("{unit}/ready").status() == 204
    expect write_move(2, move_count: 0) fails error.Error { status: 500, .. }
    expect write_move(2, move_count: 1) == 1
    expect write_move(2, move_count: 0) fails error.Error { status: 500, .. }
  })
}
