// What the tests of several subjects do to the server, and read from it. The first admin sends each
// request, and a `unit` is the start of a URL, such as "/units/1".
import json
import server/scenarios { Reply, TestClient }
import ../access { Role }
import ../samples
import ./bodies { account_body, rework_body, to_design, wire }
import ./harness { admin, run_sql, with_token }

// ## Accounts and designs

pub fn request_account(name: Str, role: Role = :technician) -> Reply {
  admin().post("/accounts", account_body(name, role))
}

pub fn add_account(name: Str, role: Role) -> TestClient {
  id = request_account(name, role).int_at("id")
  with_token(name, admin().post("/accounts/{id}/token", "").text_at("token"))
}

pub fn is_name_taken(reply: Reply) -> Bool {
  reply.status() == 409 and reply.text_at("code") == "name_taken"
}

// Enters the sample design, and returns a technician.
pub fn set_up() -> TestClient {
  expect admin().post("/designs", samples.design_json).status() == 201
  add_account("tom", :technician)
}

pub fn add_second_design() {
  expect admin().post("/designs", samples.design_json.replace("Logger", "B")).int_at("id") == 2
}

// ## Units, logs and marks

// Returns the start of the new unit's URLs.
pub fn add_unit(serial: Str, design_id: Int = 1) -> Text {
  body = json.object().text("serial", serial).int("design_id", design_id).finish()
  "/units/{admin().post("/units", body).int_at("id")}"
}

pub fn log_by_hand(unit: Str, changes: [Text]) {
  for change in changes {
    expect admin().post("{unit}/changes", change).status() == 201
  }
}

// Logs `count` changes for a unit, which cut and mend one track in turn. They're written straight
// to the database, and the last is stored first.
pub fn fill_log(count: Int, unit_id: Int = 1) {
  _ = run_sql("""
    insert into change (unit_id, number, details, author_id)
    select {unit_id}, number, jsonb_build_object('track', 'main:data',
      'kind', case when number % 2 = 1 then 'cut_track' else 'mend_track' end), 1
    from generate_series({count}::int, 1, -1) number
    """)
}

pub fn is_ready(unit: Str) -> Bool { admin().get(unit).json_at("ready") == "true" }

// ## Comparisons

// The pairs on a page of a comparison, each as "from to joined_in".
pub fn pairs_on(page: Reply) -> List<Text> {
  items = json.parse(page.body).at("items").items()
  items.map(item => "{item.at("from").text()} {item.at("to").text()} {item.at("joined_in").text()}")
}

// Adds P1, P2 and P3, with a wire on P1. Returns the `next` after two pairs of P1 against P2.
pub fn begin_comparison() -> Text {
  for serial in ["P1", "P2", "P3"] { _ = add_unit(serial) }
  _ = admin().post("/units/1/changes", wire("main:TP", "main:SDA"))
  page = admin().get("/units/1/differences/2?limit=2")
  expect pairs_on(page) == ["main:SDA main:TP P1", "main:TP main:J1.2 P1"]
  page.text_at("next")
}

// ## Reworks

pub fn request_rework(name: Str, steps: [Text], reason: Str = "It browns out.") -> Reply {
  admin().post("/designs/1/reworks", rework_body(name, steps, reason))
}

pub fn add_rework(name: Str, steps: [Text]) -> Int { request_rework(name, steps).int_at("id") }

pub fn statuses(rework: Int) -> List<Text> {
  items = json.parse(admin().get("/reworks/{rework}/units").body).at("items").items()
  items.map(item => copy item.at("status").text())
}

pub fn apply(unit: Str, rework: Int) -> Reply { admin().post("{unit}/reworks/{rework}", "") }

pub fn expect_applied(unit: Str, rework: Int, first: Int, last: Int) {
  reply = apply(unit, rework)
  expect reply.status() == 201 and reply.int_at("first") == first and reply.int_at("last") == last
}

pub fn preview_of(unit: Str, rework: Int) -> Reply {
  admin().get("{unit}/reworks/{rework}/preview")
}

// Expects a 409 that leaves the unit as it was, and the same from a preview.
pub fn expect_refused(unit: Str, rework: Int, code: Str, step: Int? = none) {
  before = admin().get(unit).body
  (previewed, refused) = (preview_of(unit, rework), apply(unit, rework))
  expect previewed.status() == 409 and previewed.body == refused.body
  expect refused.status() == 409 and refused.text_at("code") == code
  expect json.parse(refused.body).at("step").opt_int() == step
  expect admin().get(unit).body == before
}

// ## Moves

pub fn move(unit: Str, design_id: Int) -> Reply {
  admin().put("{unit}/design", to_design(design_id))
}

pub fn expect_moved(unit: Str, design_id: Int) {
  log = admin().get("{unit}/changes").body
  moved = move(unit, design_id)
  expect moved.status() == 200 and moved.int_at("design_id") == design_id
  expect admin().get(unit).body == moved.body and admin().get("{unit}/changes").body == log
}
