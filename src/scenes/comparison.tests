// Comparing two units, a page at a time.
import server/scenarios { kill, start }
import ../main
import ../samples
import ./actions { add_unit, begin_comparison, pairs_on, set_up }
import ./bodies { based_on, cut, mend, remove_wire, wire }
import ./harness { admin, send_at_once, with_server }

with main

test "a meter tells two units apart by their connections, and not by their logs" {
  with_server(() => {
    tom = set_up()
    (first, second) = (add_unit("P1"), add_unit("P2"))
    _ = tom.post("{first}/changes", cut("main:ground"))
    expect tom.get("{first}/differences/2").body
      == `{"items":[],"pins_only_in_first":[],"pins_only_in_second":[]}`

    _ = tom.post("{first}/changes", wire("main:TP", "main:5V"))
    _ = tom.post("{second}/changes", cut("main:data"))
    page = tom.get("{first}/differences/2?limit=2")
    expect page.json_at("items.0") == `{"from":"main:5V","to":"main:TP","joined_in":"P1"}`
    expect page.json_at("items.1") == `{"from":"main:SDA","to":"main:J1.2","joined_in":"P1"}`
    last = tom.get("{first}/differences/2?limit=1&after={page.text_at("next")}")
    expect last.json_at("items") == `[{"from":"main:SDA","to":"sensor:SDA","joined_in":"P1"}]`
    expect not last.contains("next")

    expect tom.get("{second}/differences/1").text_at("items.0.joined_in") == "P1"
    expect tom.get("{first}/differences/1").int_at("items.size") == 0
    expect tom.get("{first}/differences/3").status() == 404
    for cursor in ["x", "1", "2-1", "-1-2", "0-11", "0-9223372036854775807", "0-4", "1.2_2.1"] {
      expect tom.get("{first}/differences/2?after={cursor}").status() == 400
    }

    // These are for the right units, and only their pairs are wrong.
    subject = page.text_at("next").cut_last('_').0
    expect tom.get("{first}/differences/2?after={subject}_0.10").status() == 200
    for pair in ["x", "1", "2.1", "1.1", "-1.2", "0.11", "0.9223372036854775807", "0.4_0.4"] {
      expect tom.get("{first}/differences/2?after={subject}_{pair}").status() == 400
    }
  })
}

test "units of two designs are compared on the pins that both have" {
  with_server(() => {
    tom = set_up()
    revised = samples.design_json
      .replace("Logger", "Logger B")
      .replace(`"TP", `, "")
      .replace(`["5V", `, `["LED", "EN", "5V", `)
    expect admin().post("/designs", revised).int_at("id") == 2
    (first, second) = (add_unit("P1"), add_unit("P2", design_id: 2))
    _ = tom.post("{second}/changes", wire("main:5V", "main:LED"))
    _ = tom.post("{second}/changes", cut("main:power"))

    found = tom.get("{first}/differences/2")
    expect found.int_at("items.size") == 2
    expect found.json_at("items.1") == `{"from":"main:3V3","to":"sensor:VDD","joined_in":"P1"}`
    expect found.json_at("pins_only_in_first") == `["main:TP"]`
    expect found.json_at("pins_only_in_second") == `["main:LED","main:EN"]`
  })
}

test "a comparison can't go on once a unit has been rewired, and has to start again" {
  with_server(() => {
    (tom, next) = (set_up(), begin_comparison())
    _ = tom.post("/units/1/changes", remove_wire(1))
    _ = tom.post("/units/1/changes", wire("main:5V", "main:3V3"))
    stale = tom.get("/units/1/differences/2?after={next}")
    expect stale.status() == 409 and stale.text_at("code") == "unit_changed"
    expect pairs_on(tom.get("/units/1/differences/2"))
      == ["main:5V main:3V3 P1", "main:5V main:J1.1 P1", "main:5V sensor:VDD P1"]
  })
}

test "only a change to one of its two units spoils a comparison, even if it's undone" {
  with_server(() => {
    (tom, next) = (set_up(), begin_comparison())
    renamed = tom.get("/designs/1").json_at("intent").replace(`"SDA"`, `"data"`)
    expect tom.put("/units/1/ready", "").status() == 200
    expect tom.post("/units/3/changes", cut("main:data")).status() == 201
    expect admin().put("/designs/1/intent", based_on(1, renamed)).int_at("revision") == 2
    expect tom.post("/units/2/changes", mend("main:data")).status() == 409
    kill()
    start([])
    last = tom.get("/units/1/differences/2?limit=5&after={next}")
    expect pairs_on(last) == ["main:TP sensor:SDA P1"] and not last.contains("next")

    changed = each(2, 1)
    expect tom.post("/units/{changed}/changes", cut("main:data")).status() == 201
    expect tom.post("/units/{changed}/changes", mend("main:data")).status() == 201
    stale = tom.get("/units/1/differences/2?after={next}")
    expect stale.status() == 409 and stale.text_at("code") == "unit_changed"
  })
}

test "a page's `next` is only for the same two units in the same order, changed or not" {
  with_server(() => {
    (tom, next) = (set_up(), begin_comparison())
    if each(false, true) {
      for id in 1..=3 { _ = tom.post("/units/{id}/changes", cut("main:data")) }
    }

    for (id, other_id) in [(2, 1), (1, 3), (3, 2), (1, 1)] {
      refused = tom.get("/units/{id}/differences/{other_id}?after={next}")
      expect refused.status() == 400 and refused.text_at("field") == "after"
    }
  })
}

test "a page that races with a change is wholly from before it or after it" {
  set_time_limit(5m)
  with_server(() => {
    (tom, _) = (set_up(), begin_comparison())
    replies = send_at_once([
      tom.new_request("GET", "/units/1/differences/2?limit=2", ""),
      tom.new_request("POST", "/units/{each(1, 2)}/changes", cut("main:power")),
    ])
    expect replies[1].status() == 201

    // The cut adds two pairs ahead of the wire's, so the first page shows whether it was seen.
    rest = tom.get("/units/1/differences/2?after={replies[0].text_at("next")}")
    if pairs_on(replies[0]) == ["main:SDA main:TP P1", "main:TP main:J1.2 P1"] {
      expect rest.status() == 409
    } else {
      expect pairs_on(replies[0]) + pairs_on(rest) == pairs_on(tom.get("/units/1/differences/2"))
    }
  })
}
