// These tests run the real server beside an empty database, on a simulated network and clock.
import json
import keys { FakeKeys }
import server/db { Schema }
import server/scenarios { TestClient, anonymous, as_user }
import server/test_db
import ./samples

with scenarios

const admin_token: Str = "the admin's token for tests"

// The test database accepts any client, so its password is empty.
with Keys, KeyChecks =
  FakeKeys.with_keys([("DATABASE_URL", "".bytes), ("ADMIN_TOKEN", admin_token.bytes)])

fn with_server(scene: fn()) { test_db.run(main, database.Migrations.steps, scene) }

fn with_token(name: Str, token: Str) -> TestClient {
  as_user(name).with_header("authorization", "Bearer {token}")
}

fn admin() -> TestClient { with_token("admin", admin_token) }

fn add_account(name: Str, role: Role) -> TestClient {
  body = json.object().text("name", name).text("role", role.name).finish()
  id = admin().post("/accounts", body).int_at("id")
  with_token(name, admin().post("/accounts/{id}/token", "").text_at("token"))
}

// ## Accounts

test "only the admin hands out tokens, and a new token ends the last one" {
  with_server(() => {
    dana = add_account("dana", :designer)
    expect dana.post("/accounts", `{"name":"eve","role":"admin"}`).status() == 403
    expect dana.post("/accounts/2/token", "").status() == 403
    expect admin().post("/accounts/2/token", "").status() == 201
    expect dana.get("/designs").status() == 401
  })
}

// ## Designs

test "a designer enters a design, and a technician can't" {
  with_server(() => {
    (dana, tom) = (add_account("dana", :designer), add_account("tom", :technician))
    body = samples.design_json
    expect anonymous().post("/designs", body).status() == 401
    expect tom.post("/designs", body).status() == 403
    expect dana.post("/designs", body).status() == 201
    expect dana.post("/designs", body).text_at("code") == "name_taken"
  })
}

test "a design with a mistake is refused, with the name that's at fault" {
  with_server(() => {
    refused = admin().post("/designs", samples.design_json.replace("sensor:J1", "sensor:J2"))
    expect refused.status() == 400
    expect refused.body
      == `{"error":"the design has no such connector","code":"unknown_connector","name":"sensor:J2"}`
    expect admin().post("/designs", samples.design_json).status() == 201
  })
}

test "a design reads back as it was entered" {
  with_server(() => {
    id = admin().post("/designs", samples.design_json).int_at("id")
    tom = add_account("tom", :technician)
    expect tom.get("/designs").json_at("items") == `[{"id":1,"name":"Logger","revision":1}]`
    shown = tom.get("/designs/{id}")
    expect samples.hardware_in(shown.body) == samples.hardware_in(samples.design_json)
    expect shown.text_at("intent.nets.1.pins.2") == "sensor:SDA"
    expect tom.get("/designs/99").status() == 404
  })
}

test "a designer revises a design's nets and supplies" {
  with_server(() => {
    path = "/designs/{admin().post("/designs", samples.design_json).int_at("id")}"
    (dana, tom) = (add_account("dana", :designer), add_account("tom", :technician))
    body = `{"nets":[{"name":"probe","pins":["main:TP","main:5V"]}],"supplies":[]}`
    expect tom.put("{path}/intent", body).status() == 403
    expect dana.put("{path}/intent", body.replace("TP", "TQ")).text_at("name") == "main:TQ"
    expect dana.put("{path}/intent", `{"nets":[]}`).status() == 400
    expect dana.put("{path}/intent", body).int_at("revision") == 2
    expect dana.put("{path}/intent", body).int_at("revision") == 2
    expect tom.get(path).json_at("intent") == body
  })
}
