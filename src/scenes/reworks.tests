// Entering reworks, applying them, and listing the units that have them.
import error
import ../main
import ./actions {
  add_account, add_rework, add_second_design, add_unit, apply, begin_comparison, expect_applied,
  expect_refused, fill_log, is_name_taken, is_ready, log_by_hand, preview_of, request_rework,
  set_up, statuses,
}
import ./bodies {
  back_to_3v3, cut, every_kind_of_step, mend, plug, remove_wire, rework_body, sensor_on_5v, unplug,
  unwire, wire,
}
import ./harness { admin, run_sql, send_at_once, with_key, with_server }

with main

// ## Entering reworks

test "a designer enters a rework, under a name that's unique within its design" {
  with_server(() => {
    (tom, dana) = (set_up(), add_account("dana", :designer))
    add_second_design()
    body = rework_body("Sensor on 5V", sensor_on_5v())
    expect tom.post("/designs/1/reworks", body).status() == 403
    added = dana.post("/designs/1/reworks", body)
    expect added.status() == 201 and added.int_at("id") == 1
    expect is_name_taken(dana.post("/designs/1/reworks", body))
    expect dana.post("/designs/2/reworks", body).status() == 201
    expect dana.post("/designs/3/reworks", body).status() == 404
  })
}

test "a rework reads back as it was sent, with every kind of step" {
  with_server(() => {
    tom = set_up()
    steps = every_kind_of_step()
    reason = " It's \"noisy\".\nSee the scope. "
    id = request_rework("Everything", steps, reason).int_at("id")
    sent = rework_body("Everything", steps, reason)
    expect tom.get("/reworks/{id}").body == "\{\"id\":{id},\"design_id\":1,{sent[1..]}"
    expect tom.get("/reworks/9").status() == 404
  })
}

test "a design's reworks are listed a page at a time, oldest first" {
  with_server(() => {
    tom = set_up()
    add_second_design()
    for name in ["C", "A", "B"] { _ = add_rework(name, sensor_on_5v()) }
    first = tom.get("/designs/1/reworks?limit=2")
    last = tom.get("/designs/1/reworks?limit=2&after={first.text_at("next")}")
    expect first.text_at("items.0.name") == "C" and first.text_at("items.1.name") == "A"
    expect last.body == `{"items":[{"id":3,"name":"B","reason":"It browns out."}]}`
    expect tom.get("/designs/2/reworks").body == `{"items":[]}`
    expect tom.get("/designs/3/reworks").status() == 404
  })
}

test "a rework has a design's kind of name, 1 to 1,000 characters of reason and 1 to 100 steps" {
  with_server(() => {
    (_, steps) = (set_up(), sensor_on_5v())
    for name in ["", " A", "A\nB", "x".repeat(65)] {
      expect request_rework(name, steps).status() == 400
    }

    for reason in ["", "x".repeat(1_001), "a\0"] {
      expect request_rework("A", steps, reason).status() == 400
    }

    for count in [0, 101] {
      expect request_rework("A", List.filled(count, steps[1])).status() == 400
    }

    for step in [`{"kind":"remove_wire","wire":1}`, `{"kind":"drill"}`, `{"kind":"cut_track"}`] {
      expect request_rework("A", [step]).status() == 400
    }

    expect request_rework("A", List.filled(100, steps[1]), "𠮷".repeat(1_000)).status() == 201
  })
}

test "a rework's first faulty step gets the log's 400, with its number" {
  with_server(() => {
    (tom, unit) = (set_up(), add_unit("P1"))
    faulty: List<(Text, Text)> = [
      (wire("main:NOPE", "main:5V"), "unknown_pin"),
      (unwire("main:5V", "main:NOPE"), "unknown_pin"),
      (wire("main:5V", "main:5V"), "same_ends"),
      (unwire("main:5V", "main:5V"), "same_ends"),
      (cut("main:NOPE"), "unknown_track"),
      (mend("main:NOPE"), "unknown_track"),
      (unplug("main:NOPE"), "unknown_connector"),
      (plug("spare", "main:J1", "main:NOPE", "[]"), "unknown_connector"),
      (plug("spare", "main:J1", "main:J1", "[]"), "same_ends"),
      (plug("spare", "main:J1", "sensor:J1", "[[1,4]]"), "unknown_position"),
      (plug("spare", "main:J1", "sensor:J1", "[[1,1],[1,1]]"), "conductor_used_twice"),
    ]
    for (step, code) in faulty {
      // The first step is impossible on a new unit, but not on every unit.
      refused = request_rework("A", [mend("main:data"), step, cut("main:nothing")])
      expect refused.status() == 400 and refused.text_at("code") == code
      in_log = tom.post("{unit}/changes", step.replace("remove_wire", "add_wire"))
      expect refused.body == in_log.body.replace("}", `,"step":2}`)
    }

    expect tom.get("/designs/1/reworks").int_at("items.size") == 0
  })
}

test "the database refuses to edit or delete a rework" {
  with_server(() => {
    (_, _) = (set_up(), add_rework("Sensor on 5V", sensor_on_5v()))
    expect run_sql("update rework set reason = 'None'") fails error.Error { status: 500, .. }
    expect run_sql("delete from rework") fails error.Error { status: 500, .. }
  })
}

// ## Who has a rework

test "a rework's units are those of its design, a page at a time, oldest first" {
  with_server(() => {
    (tom, id) = (set_up(), add_rework("Sensor on 5V", sensor_on_5v()))
    add_second_design()
    expect tom.get("/reworks/{id}/units").body == `{"items":[]}`
    for (serial, design_id) in [("P4", 1), ("B1", 2), ("P2", 1), ("P3", 1), ("P1", 1)] {
      _ = add_unit(serial, design_id)
    }

    expect statuses(id) == List.filled(4, "not_applied")
    first = tom.get("/reworks/{id}/units?limit=3")
    last = tom.get("/reworks/{id}/units?limit=3&after={first.text_at("next")}")
    expect first.text_at("items.0.serial") == "P4" and first.int_at("items.1.id") == 3
    expect last.body == `{"items":[{"id":5,"serial":"P1","status":"not_applied"}]}`
    expect tom.get("/reworks/9/units").status() == 404
  })
}

test "a rework is in place where all of it was logged by hand, or the unit was built so" {
  with_server(() => {
    (_, id) = (set_up(), add_rework("Sensor on 5V", sensor_on_5v()))
    back = add_rework("Back to 3V3", back_to_3v3())
    _ = add_unit("P1")
    log_by_hand(add_unit("P2"), [cut("main:power")])
    log_by_hand(add_unit("P3"), [wire("sensor:VDD", "main:5V"), cut("main:power")])
    expect statuses(id) == ["not_applied", "not_applied", "in_place"]
    expect statuses(back) == ["in_place", "not_applied", "not_applied"]
  })
}

// ## Applying a rework

test "a rework's steps are logged under the caller's name, and end the unit's mark" {
  with_server(() => {
    (tom, unit, id) = (set_up(), add_unit("P1"), add_rework("Sensor on 5V", sensor_on_5v()))
    design = tom.get("/designs/1").body
    expect tom.put("{unit}/ready", "").status() == 200
    applied = tom.post("{unit}/reworks/{id}", "")
    expect applied.status() == 201 and applied.body == `{"first":1,"last":2}`

    log = tom.get("{unit}/changes")
    expect log.int_at("items.size") == 2
    for at, step in sensor_on_5v() {
      expect log.json_at("items.{at}.change") == step and log.text_at("items.{at}.author") == "tom"
      expect log.int_at("items.{at}.rework") == id
    }

    expect statuses(id) == ["in_place"] and not is_ready(unit)
    expect tom.get("/designs/1").body == design
  })
}

test "a rework spoils a comparison of its unit" {
  with_server(() => {
    (tom, next) = (set_up(), begin_comparison())
    expect_applied("/units/2", add_rework("Sensor on 5V", sensor_on_5v()), 1, 2)
    expect tom.get("/units/1/differences/2?after={next}").text_at("code") == "unit_changed"
  })
}

test "a rework with an impossible step logs nothing, and can be finished by hand" {
  with_server(() => {
    (tom, unit, id) = (set_up(), add_unit("P3"), add_rework("Sensor on 5V", sensor_on_5v()))
    log_by_hand(unit, [cut("main:power")])
    expect tom.put("{unit}/ready", "").status() == 200
    probe = add_rework("Probe", [wire("main:TP", "main:SDA"), cut("main:power")])
    expect_refused(unit, probe, "already_cut", step: 2)
    expect is_ready(unit) and tom.get(unit).int_at("change_count") == 1
    expect statuses(id) == ["not_applied"]

    log_by_hand(unit, [wire("sensor:VDD", "main:5V")])
    expect statuses(id) == ["in_place"]
    expect_refused(unit, id, "already_applied")
  })
}

test "a rework can be undone, by hand or by another, and applied again" {
  with_server(() => {
    (tom, id) = (set_up(), add_rework("Sensor on 5V", sensor_on_5v()))
    (p1, p2, p3, _) = (add_unit("P1"), add_unit("P2"), add_unit("P3"), add_unit("P4"))
    for unit in [p1, p2] { expect_applied(unit, id, 1, 2) }
    log_by_hand(p3, sensor_on_5v())

    log_by_hand(p1, [remove_wire(2)])
    expect statuses(id)[0] == "undone"
    expect_refused(p1, id, "already_cut", step: 1)
    log_by_hand(p1, [mend("main:power")])
    expect_applied(p1, id, 5, 6)
    back = add_rework("Back to 3V3", back_to_3v3())
    expect_applied(p1, back, 7, 8)
    expect tom.get("{p1}/changes").json_at("items.6.change") == remove_wire(6)
    expect statuses(id) == ["undone", "in_place", "in_place", "not_applied"]
    expect statuses(back) == ["in_place", "not_applied", "not_applied", "in_place"]
  })
}

test "a cable that's swapped for one like it only shows as a rework if it has another name" {
  with_server(() => {
    (_, unit, straight) = (set_up(), add_unit("P4"), "[[1,1],[2,2],[3,3]]")
    alike =
      add_rework("Alike", [unplug("main:J1"), plug("ribbon", "main:J1", "sensor:J1", straight)])
    expect statuses(alike) == ["in_place"]
    expect_refused(unit, alike, "already_applied")

    new_cable = plug("ribbon, batch 2", "main:J1", "sensor:J1", straight)
    renamed = add_rework("Renamed", [unplug("main:J1"), new_cable])
    expect statuses(renamed) == ["not_applied"]
    expect_applied(unit, renamed, 1, 2)
    expect statuses(renamed) == ["in_place"]
  })
}

test "a rework that contradicts itself only shows its mistake on a unit where it isn't in place" {
  with_server(() => {
    (_, untouched, rewired) = (set_up(), add_unit("P1"), add_unit("P2"))
    log_by_hand(rewired, [cut("main:power")])
    twice = add_rework("Twice", [mend("main:power"), mend("main:power")])
    expect statuses(twice) == ["in_place", "not_applied"]
    expect_refused(untouched, twice, "already_applied")
    expect_refused(rewired, twice, "not_cut", step: 2)
  })
}

test "a step removes a wire only if just one runs between its pins" {
  with_server(() => {
    (_, unit, back) = (set_up(), add_unit("P3"), add_rework("Back to 3V3", back_to_3v3()))
    log_by_hand(unit, [
      cut("main:power"),
      wire("sensor:VDD", "main:5V"),
      wire("main:5V", "sensor:VDD"),
    ])
    expect_refused(unit, back, "ambiguous_wire", step: 1)
    log_by_hand(unit, [remove_wire(2), remove_wire(3)])
    expect_refused(unit, back, "no_such_wire", step: 1)

    // The wire may be one that an earlier step added.
    expect_applied(
      unit,
      add_rework("Jumper", [wire("main:5V", "sensor:VDD")] + back_to_3v3()),
      6,
      8,
    )
    expect admin().get("{unit}/changes").int_at("items.6.change.wire") == 6
  })
}

test "a rework is only applied to its own design's units, and only if every step fits the log" {
  with_server(() => {
    (tom, id) = (set_up(), add_rework("Sensor on 5V", sensor_on_5v()))
    add_second_design()
    (fuller, roomier, other) = (add_unit("P1"), add_unit("P2"), add_unit("B1", design_id: 2))
    fill_log(1_999, unit_id: 1)
    fill_log(1_998, unit_id: 2)
    expect_refused(other, id, "wrong_design")
    expect_refused(fuller, id, "log_full")
    expect tom.get(fuller).int_at("change_count") == 1_999
    expect_applied(roomier, id, 1_999, 2_000)

    // Each of these has a later reason to be refused too.
    expect apply(other, 9).status() == 404 and apply("/units/9", id).status() == 404
    expect preview_of(other, 9).status() == 404 and preview_of("/units/9", id).status() == 404
    expect_refused(other, add_rework("Back to 3V3", back_to_3v3()), "wrong_design")
    expect_refused(roomier, id, "already_applied")
    expect_refused(fuller, add_rework("Twice", [cut("main:data"), cut("main:power")]), "log_full")
  })
}

test "of ten requests at once to apply a rework, one logs it, and repeating that logs no more" {
  set_time_limit(5m)
  with_server(() => {
    (tom, unit, id) = (set_up(), add_unit("P1"), add_rework("Sensor on 5V", sensor_on_5v()))
    route = "{unit}/reworks/{id}"
    replies = send_at_once(
      List.filled_by(10, i => with_key(admin(), "k{i}").new_request("POST", route, ""))
    )
    winner = replies.find_where(reply => reply.status() == 201) else panic("it wasn't applied")
    for at, reply in replies {
      expect at == winner or (reply.status() == 409 and reply.text_at("code") == "already_applied")
    }

    repeated = with_key(admin(), "k{winner}").post(route, "")
    expect repeated.status() == 201 and repeated.body == replies[winner].body
    expect tom.get(unit).int_at("change_count") == 2
  })
}

test "no entry comes between a rework's steps, whatever is logged at the same time" {
  set_time_limit(5m)
  with_server(() => {
    (tom, unit) = (set_up(), add_unit("P1"))
    reworks = [sensor_on_5v(), [cut("main:data"), wire("main:TP", "sensor:SDA"), unplug("main:J1")]]
    ids = reworks.map(steps => add_rework("{steps.size} steps", steps))
    replies = send_at_once([
      admin().new_request("POST", "{unit}/reworks/{ids[0]}", ""),
      admin().new_request("POST", "{unit}/reworks/{ids[1]}", ""),
      tom.new_request("POST", "{unit}/changes", cut("main:ground")),
    ])

    log = tom.get("{unit}/changes")
    expect replies.all(reply => reply.status() == 201) and log.int_at("items.size") == 6
    for i, steps in reworks {
      first = replies[i].int_at("first")
      expect replies[i].int_at("last") == first + steps.size - 1
      for at, step in steps {
        entry = "items.{first - 1 + at}"
        expect log.json_at("{entry}.change") == step and log.int_at("{entry}.rework") == ids[i]
      }
    }
  })
}

test "whatever fails, a rework is logged whole or not at all, and a retry logs it once" {
  set_time_limit(5m)
  with_server(() => {
    (tom, unit, id) = (set_up(), add_unit("P1"), add_rework("Sensor on 5V", sensor_on_5v()))
    reply = simulate(() => with_key(admin(), "k").post("{unit}/reworks/{id}", ""))
    count = tom.get(unit).int_at("change_count")
    expect count == 2 or (count == 0 and reply.end is not :status(201))
    expect with_key(admin(), "k").post("{unit}/reworks/{id}", "").body == `{"first":1,"last":2}`
    expect tom.get(unit).int_at("change_count") == 2 and statuses(id) == ["in_place"]
  })
}
