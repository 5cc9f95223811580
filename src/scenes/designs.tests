// Entering designs, and editing them.
import json
import server/scenarios { anonymous }
import ../intent
import ../main
import ../samples
import ./actions { add_account, add_unit, is_ready }
import ./bodies { based_on, wire, with_test_point }
import ./harness { admin, send_at_once, with_server }

with main

const ground_supply: Str = `,{"name":"GND","pins":["main:GND"]}`

// Enters the sample design without its GND supply, and returns its intent as a designer reads it.
fn enter_without_ground() -> Text {
  entered = json.encode(json.decode<json.Tree>(samples.design_json)).replace(ground_supply, "")
  expect admin().post("/designs", entered).status() == 201
  expect admin().get("/designs/1").int_at("intent.supplies.size") == 2
  admin().get("/designs/1").json_at("intent")
}

fn with_ground(intent: Str) -> Text { "{intent.trim_suffix("]}")}{ground_supply}]}" }

// ## Entering a design

test "a designer enters a design, and a technician can't" {
  with_server(() => {
    (dana, tom) = (add_account("dana", :designer), add_account("tom", :technician))
    body = samples.design_json
    expect anonymous().post("/designs", body).status() == 401
    expect tom.post("/designs", body).status() == 403
    expect dana.post("/designs", body).status() == 201
    expect dana.post("/designs", body).text_at("code") == "name_taken"
  })
}

test "a design with a mistake is refused, with the name that's at fault" {
  with_server(() => {
    refused = admin().post("/designs", samples.design_json.replace("sensor:J1", "sensor:J2"))
    expect refused.status() == 400
    expect refused.body
      == `{"error":"the design has no such connector","code":"unknown_connector","name":"sensor:J2"}`
    expect admin().post("/designs", samples.design_json).status() == 201
  })
}

test "a design reads back as it was entered" {
  with_server(() => {
    id = admin().post("/designs", samples.design_json).int_at("id")
    tom = add_account("tom", :technician)
    expect tom.get("/designs").json_at("items") == `[{"id":1,"name":"Logger","revision":1}]`
    shown = tom.get("/designs/{id}")
    expect samples.hardware_in(shown.body) == samples.hardware_in(samples.design_json)
    expect shown.text_at("intent.nets.1.pins.2") == "sensor:SDA"
    expect tom.get("/designs/99").status() == 404
  })
}

// ## Editing its nets and supplies

test "a designer revises a design's nets and supplies" {
  with_server(() => {
    path = "/designs/{admin().post("/designs", samples.design_json).int_at("id")}"
    (dana, tom) = (add_account("dana", :designer), add_account("tom", :technician))
    revised = `{"nets":[{"name":"probe","pins":["main:TP","main:5V"]}],"supplies":[]}`
    body = based_on(1, revised)
    expect tom.put("{path}/intent", body).status() == 403
    expect dana.put("{path}/intent", body.replace("TP", "TQ")).text_at("name") == "main:TQ"
    expect dana.put("{path}/intent", based_on(1, `{"nets":[]}`)).status() == 400
    expect dana.put("{path}/intent", body).int_at("revision") == 2
    expect dana.put("{path}/intent", body).int_at("revision") == 2
    expect tom.get(path).json_at("intent") == revised
  })
}

test "an edit that doesn't say what it was based on replaces nothing" {
  with_server(() => {
    read = enter_without_ground()
    expect admin().put("/designs/1/intent", with_test_point(read)).status() == 400
    expect admin().get("/designs/1").json_at("intent") == read
  })
}

test "an edit of an earlier copy doesn't drop a supply that was added since" {
  with_server(() => {
    read = enter_without_ground()
    (wired, unchanged) = (add_unit("P1"), add_unit("P2"))
    _ = admin().post("{wired}/changes", wire("main:5V", "main:GND"))
    added = admin().put("/designs/1/intent", based_on(1, with_ground(read)))
    expect added.status() == 200 and added.int_at("revision") == 2
    expect admin().put("{unchanged}/ready", "").status() == 200

    // The revision may be an earlier one, or one that the design hasn't reached.
    stale = admin().put("/designs/1/intent", based_on(each(1, 3), with_test_point(read)))
    expect stale.status() == 409 and stale.text_at("code") == "stale_revision"
    expect stale.json_at("revision") == "2"
    expect admin().get("/designs/1").json_at("intent") == with_ground(read) and is_ready(unchanged)
    refused = admin().put("{wired}/ready", "")
    expect refused.status() == 409 and refused.text_at("code") == "supplies_connected"
    expect refused.json_at("supplies") == `["5V","GND"]`
  })
}

test "a faulty edit is refused and a repeated one is harmless, before either is found stale" {
  with_server(() => {
    grounded = with_ground(enter_without_ground())
    unit = add_unit("P1")
    expect admin().put("/designs/1/intent", based_on(1, grounded)).int_at("revision") == 2
    expect admin().put("{unit}/ready", "").status() == 200

    var reordered = json.decode<intent.Intent>(grounded)
    reordered.nets.reverse()
    again = json.encode(reordered)
    for revision in [1, 2, 3] {
      repeated = admin().put("/designs/1/intent", based_on(revision, again))
      expect repeated.status() == 200 and repeated.int_at("revision") == 2
    }

    expect admin().put("/designs/1/intent", again).status() == 400
    for revision in ["0", "-1", "1.5", `"2"`, "null"] {
      body = based_on(1, again).replace(`"revision":1`, "\"revision\":{revision}")
      expect admin().put("/designs/1/intent", body).status() == 400
    }

    faulty = admin().put("/designs/1/intent", based_on(1, again.replace("main:SDA", "main:NOPE")))
    expect faulty.status() == 400 and faulty.text_at("name") == "main:NOPE"
    expect admin().get("/designs/1").json_at("intent") == grounded and is_ready(unit)
  })
}

test "of ten edits at once to one revision, one is made and the others are told" {
  set_time_limit(5m)
  with_server(() => {
    grounded = with_ground(enter_without_ground())
    expect admin().put("/designs/1/intent", based_on(1, grounded)).int_at("revision") == 2
    edits = List.filled_by(10, i => grounded.replace(`"SDA"`, "\"data {i}\""))
    replies = send_at_once(
      edits.map(sent => admin().new_request("PUT", "/designs/1/intent", based_on(2, sent)))
    )

    winner = replies.find_where(reply => reply.status() == 200) else panic("no edit was made")
    for at, reply in replies {
      expect reply.int_at("revision") == 3
      expect at == winner or (reply.status() == 409 and reply.text_at("code") == "stale_revision")
    }

    expect admin().get("/designs/1").json_at("intent") == edits[winner]
  })
}
