// Each kind of refusal that has details, word for word, and the two for a full log.
import server/scenarios { Reply }
import ../main
import ../samples
import ./actions {
  add_rework, add_unit, apply, expect_applied, fill_log, is_name_taken, log_by_hand, move,
  preview_of, request_rework, set_up,
}
import ./bodies { based_on, clashing_intent, cut, edited, remove_wire, unwire, wire }
import ./harness { admin, with_server }

with main

fn expect_reply(reply: Reply, status: Int, body: Str) {
  expect reply.status() == status and reply.body == body
}

test "a wire that isn't there has one code, whether it's named by its number or by its pins" {
  with_server(() => {
    (tom, unit) = (set_up(), add_unit("P1"))
    expect_reply(
      tom.post("{unit}/changes", remove_wire(7)),
      409,
      `{"error":"the unit has no wire with this number","code":"no_such_wire","name":"7"}`,
    )
    expect_reply(
      apply(unit, add_rework("Fix", [cut("main:data"), unwire("main:TP", "main:5V")])),
      409,
      `{"error":"no added wire runs from this pin to the other","code":"no_such_wire","name":"main:TP","step":2}`,
    )
  })
}

test "a preview and a refused mark show a short alike, even if a supply's name has quotes" {
  with_server(() => {
    quoted = edited(samples.design_json, `"name": "5V"`, `"name": "USB \"A\""`)
    expect admin().post("/designs", quoted).status() == 201
    (unit, id) = (add_unit("P1"), add_rework("Short", [wire("main:5V", "main:GND")]))
    short =
      `"supplies":["USB \"A\"","GND"],"path":[{"from":"main:5V","to":"main:GND","via":{"wire":1}}]`
    expect preview_of(unit, id).json_at("short") == "\{{short}}"

    expect_applied(unit, id, 1, 1)
    reason = `"error":"two different power supplies are connected","code":"supplies_connected"`
    expect_reply(admin().put("{unit}/ready", ""), 409, "\{{reason},{short}}")
  })
}

test "a faulty step gets its 400, even if the rework's name is taken too" {
  with_server(() => {
    _ = set_up()
    expect request_rework("Fix", [cut("main:power")]).status() == 201
    expect_reply(
      request_rework("Fix", [cut("main:nope")]),
      400,
      `{"error":"the design has no such track","code":"unknown_track","name":"main:nope","step":1}`,
    )
    expect is_name_taken(request_rework("Fix", [cut("main:data")]))
  })
}

test "a stale edit is told the present revision, and a move the entry that doesn't fit" {
  with_server(() => {
    (_, unit) = (set_up(), add_unit("P1"))
    expect_reply(
      admin().put("/designs/1/intent", based_on(2, clashing_intent)),
      409,
      `{"error":"this edit isn't based on the design's present revision","code":"stale_revision","revision":1}`,
    )

    log_by_hand(unit, [cut("main:power"), cut("main:data")])
    renamed = edited(edited(samples.design_json, "Logger", "B"), `"data"`, `"signal"`)
    expect_reply(
      move(unit, admin().post("/designs", renamed).int_at("id")),
      409,
      `{"error":"the design would have refused this entry of the unit's log","code":"log_does_not_fit","number":2}`,
    )
  })
}

test "a full log has one message for a change or a mark, and another for a rework" {
  with_server(() => {
    (tom, unit) = (set_up(), add_unit("P1"))
    fill_log(2_000)
    full = `{"error":"this unit's log is full, at 2000 changes","code":"log_full"}`
    expect_reply(tom.post("{unit}/changes", cut("main:power")), 409, full)
    expect_reply(tom.put("{unit}/ready", ""), 409, full)
    expect_reply(
      apply(unit, add_rework("Fix", [cut("main:power")])),
      409,
      `{"error":"the steps would take this unit's log past 2000 changes","code":"log_full"}`,
    )
  })
}
