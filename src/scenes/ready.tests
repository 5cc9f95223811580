// Marking a unit ready, and what ends the mark.
import error
import server/scenarios { Reply, TestClient, kill, move_clock, start, wait }
import server/test_db
import ../bench
import ../main
import ./actions {
  add_account, add_second_design, add_unit, expect_moved, fill_log, is_ready, log_by_hand, set_up,
}
import ./bodies { based_on, clashing_intent, cut, remove_wire, to_design, wire }
import ./harness { admin, run_sql, send_at_once, with_key, with_server }

with main

fn mark_request(client: TestClient, unit: Str, key: Str) -> scenarios.Call {
  with_key(client, key).new_request("PUT", "{unit}/ready", "")
}

// Expects a 200 with the unit as it is, and no row to change.
fn expect_repeated(request: scenarios.Call, unit: Str, ready: Bool) -> Reply {
  before = test_db.read_rows()
  reply = request.send()
  expect reply.status() == 200 and reply.body == admin().get(unit).body
  expect is_ready(unit) == ready and test_db.read_rows() == before
  reply
}

fn write_mark(change_count: Int, revision: Int) -> Int {
  run_sql("""
    insert into ready_mark (unit_id, change_count, design_revision, author_id)
    values (1, {change_count}, {revision}, 1)
    on conflict (unit_id) do update
    set change_count = excluded.change_count, design_revision = excluded.design_revision
    """)
}

// ## Marking

test "a unit isn't marked ready while two supplies are connected, and the refusal shows the path" {
  with_server(() => {
    (tom, unit) = (set_up(), add_unit("P1"))
    _ = tom.post("{unit}/changes", wire("sensor:VDD", "main:5V"))
    refused = tom.put("{unit}/ready", "")
    expect refused.status() == 409 and not is_ready(unit)
    expect refused.text_at("code") == "supplies_connected"
      and refused.json_at("supplies") == `["5V","3V3"]`
    expect refused.int_at("path.size") == 3
    expect refused.json_at("path.0") == `{"from":"main:5V","to":"sensor:VDD","via":{"wire":1}}`
    expect refused.json_at("path.1")
      == `{"from":"sensor:VDD","to":"main:J1.1","via":{"cable":"ribbon"}}`
    expect refused.json_at("path.2")
      == `{"from":"main:J1.1","to":"main:3V3","via":{"track":"main:power"}}`

    // The sensor now runs on 5V alone, which isn't as designed, but is no short.
    _ = tom.post("{unit}/changes", cut("main:power"))
    expect tom.put("{unit}/ready", "").text_at("marked_by") == "tom" and is_ready(unit)
  })
}

test "a refusal shows one short, and the next try shows the next" {
  with_server(() => {
    (tom, unit) = (set_up(), add_unit("P1"))
    log_by_hand(unit, [wire("main:5V", "main:3V3"), wire("main:GND", "main:3V3")])
    first = tom.put("{unit}/ready", "")
    expect first.status() == 409 and first.json_at("supplies") == `["5V","3V3"]`
    expect first.json_at("path") == `[{"from":"main:5V","to":"main:3V3","via":{"wire":1}}]`

    log_by_hand(unit, [remove_wire(1)])
    second = tom.put("{unit}/ready", "")
    expect second.status() == 409 and second.json_at("supplies") == `["3V3","GND"]`
    expect second.json_at("path") == `[{"from":"main:3V3","to":"main:GND","via":{"wire":2}}]`

    log_by_hand(unit, [remove_wire(2)])
    marked = tom.put("{unit}/ready", "")
    expect marked.status() == 200 and marked.int_at("change_count") == 4
  })
}

test "a change ends its own unit's mark, and a repeated request doesn't bring it back" {
  with_server(() => {
    tom = set_up()
    (first, second) = (add_unit("P1"), add_unit("P2"))
    retrying = with_key(tom, "k")
    expect retrying.put("{first}/ready", "").status() == 200 and not is_ready(second)
    expect tom.put("{second}/ready", "").status() == 200

    expect tom.post("{first}/changes", wire("main:GND", "main:5V")).status() == 201
    expect retrying.put("{first}/ready", "").json_at("ready") == "false"
    expect tom.put("{first}/ready", "").status() == 409
    expect not is_ready(first) and is_ready(second)

    _ = tom.post("{first}/changes", remove_wire(1))
    expect not is_ready(first)
    expect tom.put("{first}/ready", "").status() == 200 and is_ready(first)
    expect tom.delete("{first}/ready").status() == 204 and not is_ready(first) and is_ready(second)
  })
}

// ## Repeated requests

test "a repeated mark doesn't undo a withdrawal, or take over a colleague's mark" {
  with_server(() => {
    (tom, ann, unit) = (set_up(), add_account("Ann", :admin), add_unit("P2"))
    k1 = mark_request(tom, unit, "k1")
    first = k1.send()
    expect first.status() == 200 and first.json_at("ready") == "true"
    wait(1s)
    expect expect_repeated(k1, unit, ready: true).text_at("marked_at") == first.text_at("marked_at")

    expect ann.delete("{unit}/ready").status() == 204
    _ = expect_repeated(k1, unit, ready: false)
    expect ann.put("{unit}/ready", "").status() == 200
    expect expect_repeated(k1, unit, ready: true).text_at("marked_by") == "Ann"
  })
}

test "a repeated withdrawal doesn't end a later mark" {
  with_server(() => {
    (tom, unit) = (set_up(), add_unit("P1"))
    withdrawal = with_key(tom, "k1").new_request("DELETE", "{unit}/ready", "")
    expect tom.put("{unit}/ready", "").status() == 200
    expect withdrawal.send().status() == 204 and not is_ready(unit)
    expect tom.put("{unit}/ready", "").status() == 200
    expect withdrawal.send().status() == 204 and is_ready(unit)
  })
}

test "a repeated mark shows what was logged since, even a short, but a refused one is tried again" {
  with_server(() => {
    (tom, unit) = (set_up(), add_unit("P3"))
    (k2, k3) = (mark_request(tom, unit, "k2"), mark_request(tom, unit, "k3"))
    expect k2.send().status() == 200
    log_by_hand(unit, [cut("main:data")])
    expect expect_repeated(k2, unit, ready: false).int_at("change_count") == 1
    log_by_hand(unit, [wire("main:5V", "main:3V3")])
    expect expect_repeated(k2, unit, ready: false).int_at("change_count") == 2

    refused = k3.send()
    expect refused.status() == 409 and refused.text_at("code") == "supplies_connected"
    expect refused.json_at("path") == `[{"from":"main:5V","to":"main:3V3","via":{"wire":2}}]`
    log_by_hand(unit, [remove_wire(2)])
    _ = expect_repeated(k2, unit, ready: false)
    expect k3.send().json_at("ready") == "true"
  })
}

test "a mark's key is its caller's, is for one request, and is remembered for a day" {
  with_server(() => {
    (tom, unit, other) = (set_up(), add_unit("P1"), add_unit("P2"))
    expect mark_request(tom, unit, "k").send().status() == 200
    expect mark_request(tom, other, "k").send().text_at("code") == "key_reused"
      and not is_ready(other)
    expect mark_request(admin(), unit, "k").send().text_at("marked_by") == "admin"

    expect tom.delete("{unit}/ready").status() == 204
    kill()
    start([])
    move_clock(23h)
    _ = expect_repeated(mark_request(tom, unit, "k"), unit, ready: false)
    move_clock(2h)
    expect mark_request(tom, unit, "k").send().json_at("ready") == "true"
  })
}

test "whatever fails, a mark that was saved isn't made again by a retry" {
  set_time_limit(5m)
  with_server(() => {
    (tom, unit) = (set_up(), add_unit("P1"))
    request = mark_request(tom, unit, "k")
    reply = simulate(() => request.send())
    was_marked = is_ready(unit)
    expect was_marked or reply.end is not :status(200)
    expect admin().delete("{unit}/ready").status() == 204
    expect request.send().status() == 200 and is_ready(unit) != was_marked
  })
}

test "repeats of a mark that race with its withdrawal leave the unit unmarked" {
  set_time_limit(5m)
  with_server(() => {
    (tom, unit) = (set_up(), add_unit("P1"))
    request = mark_request(tom, unit, "k")
    expect send_at_once([request, request]).all(reply => reply.json_at("ready") == "true")
    replies = send_at_once([request, admin().new_request("DELETE", "{unit}/ready", ""), request])
    expect replies.map(reply => reply.status()) == [200, 204, 200] and not is_ready(unit)
  })
}

test "a repeated move that went nowhere doesn't show a mark that has since ended" {
  with_server(() => {
    (tom, unit) = (set_up(), add_unit("P1"))
    expect tom.put("{unit}/ready", "").status() == 200
    staying = with_key(admin(), "k").new_request("PUT", "{unit}/design", to_design(1))
    expect staying.send().json_at("ready") == "true"
    _ = expect_repeated(staying, unit, ready: true)
    log_by_hand(unit, [wire("main:5V", "main:3V3")])
    _ = expect_repeated(staying, unit, ready: false)

    add_second_design()
    expect_moved(unit, 2)
    expect expect_repeated(staying, unit, ready: false).int_at("design_id") == 2
  })
}

// ## Full logs and edited designs

test "a unit whose log is too full to take a short isn't ready, and can't be marked" {
  with_server(() => {
    (tom, unit) = (set_up(), add_unit("P1"))
    fill_log(2_000)

    // An earlier version may have left it a mark.
    if each(true, false) { _ = write_mark(2_000, 1) }

    expect tom.post("{unit}/changes", wire("main:3V3", "main:5V")).text_at("code") == "log_full"
    refused = tom.put("{unit}/ready", "")
    expect not is_ready(unit)
    expect refused.status() == 409 and refused.text_at("code") == "log_full"
  })
}

test "a unit can be ready until the last change that its log takes" {
  with_server(() => {
    (tom, unit) = (set_up(), add_unit("P1"))
    fill_log(1_999)
    expect tom.put("{unit}/ready", "").status() == 200 and is_ready(unit)
    expect tom.post("{unit}/changes", wire("main:3V3", "main:5V")).int_at("number") == 2_000
    expect not is_ready(unit) and tom.put("{unit}/ready", "").int_at("path.size") == 1
  })
}

test "revising a design ends its units' marks" {
  with_server(() => {
    (tom, unit) = (set_up(), add_unit("P1"))
    expect tom.put("{unit}/ready", "").status() == 200
    _ = admin().put("/designs/1/intent", based_on(1, admin().get("/designs/1").json_at("intent")))
    expect is_ready(unit)

    expect admin().put("/designs/1/intent", based_on(1, clashing_intent)).status() == 200
    expect not is_ready(unit) and tom.put("{unit}/ready", "").status() == 409
  })
}

test "the same nets and supplies in another order don't end a mark, but a small change does" {
  with_server(() => {
    (tom, unit) = (set_up(), add_unit("P1"))
    (data_net, ground_net) =
      (`{"name":"SDA","pins":["main:SDA","sensor:SDA"]}`, `{"name":"GND","pins":["main:GND"]}`)
    (usb, rail) = (`{"name":"USB","pins":["main:5V"]}`, `{"name":"3V3","pins":["main:3V3"]}`)
    first = "\{\"nets\":[{data_net},{ground_net}],\"supplies\":[{usb},{rail}]}"
    expect admin().put("/designs/1/intent", based_on(1, first)).int_at("revision") == 2
    expect tom.put("{unit}/ready", "").status() == 200

    (before, after, revision) = each<(Text, Text, Int)>(
      ("{data_net},{ground_net}", "{ground_net},{data_net}", 2),
      ("{usb},{rail}", "{rail},{usb}", 2),
      (`"main:SDA","sensor:SDA"`, `"sensor:SDA","main:SDA"`, 2),
      (`"SDA"`, `"data"`, 3),
      (`"USB"`, `"5V"`, 3),
      (`,"sensor:SDA"`, "", 3),
      (`"main:5V"`, `"main:5V","main:TP"`, 3),
    )
    second = first.replace(before, after)
    expect admin().put("/designs/1/intent", based_on(2, second)).int_at("revision") == revision
    expect is_ready(unit) == (revision == 2)
    expect tom.get("/designs/1").json_at("intent") == if revision == 2 { first } else { second }
  })
}

// ## Requests at once

test "a mark that races with a new short never stands" {
  with_server(() => {
    (tom, unit) = (set_up(), add_unit("P1"))
    short = if each(true, false) {
      tom.new_request("POST", "{unit}/changes", wire("main:3V3", "main:5V"))
    } else {
      admin().new_request("PUT", "/designs/1/intent", based_on(1, clashing_intent))
    }

    replies = send_at_once([tom.new_request("PUT", "{unit}/ready", ""), short])
    expect replies[0].status() is 200 | 409 and replies[1].status() is 200 | 201
    expect not is_ready(unit)
  })
}

test "several technicians can mark a unit at once, and the next mark is its new author's" {
  with_server(() => {
    (tom, unit) = (set_up(), add_unit("P1"))
    replies = send_at_once(List.filled(3, tom.new_request("PUT", "{unit}/ready", "")))
    expect replies.map(reply => reply.status()) == [200, 200, 200] and is_ready(unit)
    expect admin().put("{unit}/ready", "").text_at("marked_by") == "admin"
  })
}

// ## The database's rules

test "the database refuses to change what a mark stands for" {
  with_server(() => {
    (_, _) = (set_up(), add_unit("P1"))
    _ = admin().post("/designs", bench.sample.body("Bench"))
    expect admin().put("/designs/1/intent", based_on(1, clashing_intent)).int_at("revision") == 2
    expect run_sql("update unit set design_id = 2") fails error.Error { status: 500, .. }
    expect run_sql("update design set revision = 1") fails error.Error { status: 500, .. }
    expect run_sql("update design set intent = '[]'") fails error.Error { status: 500, .. }
    expect run_sql("update design set intent = '[]', revision = 3") == 2
  })
}

test "the database only takes a mark for a unit as it is now" {
  with_server(() => {
    (tom, unit) = (set_up(), add_unit("P1"))
    if each(true, false) { expect tom.put("{unit}/ready", "").status() == 200 }
    _ = tom.post("{unit}/changes", cut("main:data"))
    _ = admin().put("/designs/1/intent", based_on(1, `{"nets":[],"supplies":[]}`))
    for (change_count, revision) in [(0, 2), (2, 2), (1, 1), (1, 3)] {
      expect write_mark(change_count, revision) fails error.Error { status: 500, .. }
    }

    expect write_mark(1, 2) == 1
  })
}
