// Handing out tokens, and replacing them.
import tasks
import server/scenarios { Reply, TestClient, kill, set_peer, start, wait }
import server/test_db
import ../main
import ../samples
import ./actions {
  add_account, add_rework, add_second_design, add_unit, is_ready, request_account, set_up,
}
import ./bodies { back_to_3v3, based_on, cut, rework_body, sensor_on_5v, to_design, wire }
import ./harness { admin, hold_locks, with_key, with_server, with_token }

with main

// Has the first admin replace an account's token.
fn renew(id: Int) -> TestClient {
  with_token("account {id}", admin().post("/accounts/{id}/token", "").text_at("token"))
}

// Sends a request's body over a second, and replaces the account's token partway through.
fn renew_during(id: Int, request: scenarios.Call) -> (Reply, TestClient) {
  tasks.all(
    () => scenarios.Call { ..request, send_duration: 1s }.send(),
    () => {
      wait(300ms)
      renew(id)
    },
  )
}

// ## Handing out tokens

test "only the admin hands out tokens, and a new token ends the last one" {
  with_server(() => {
    dana = add_account("dana", :designer)
    expect dana.post("/accounts", `{"name":"eve","role":"admin"}`).status() == 403
    expect dana.post("/accounts/2/token", "").status() == 403
    expect admin().post("/accounts/2/token", "").status() == 201
    expect dana.get("/designs").status() == 401
  })
}

test "a token's replacement is made again when it's repeated, whatever its key" {
  with_server(() => {
    _ = request_account("Tom")
    request = with_key(admin(), "k").new_request("POST", "/accounts/2/token", "")
    (first, second) = (request.send(), request.send())
    expect first.status() == 201 and second.status() == 201
    expect with_token("first", first.text_at("token")).get("/units").status() == 401
    expect with_token("second", second.text_at("token")).get("/units").status() == 200
  })
}

test "the first admin's token is a setting, so a request can't replace it" {
  with_server(() => {
    refused = admin().post("/accounts/1/token", "")
    expect refused.status() == 409 and refused.text_at("code") == "token_is_setting"
    expect admin().get("/designs").status() == 200
  })
}

type AccountId = Int where 1 <= it <= 3
type Renewal = by_request(AccountId) | by_setting

test "an account's newest token is the only one that works, however it was renewed" (
  renewals: [Renewal; 6],
) {
  set_time_limit(5m)
  with_server(() => {
    // Each account's tokens, with its newest last.
    var held: List<List<TestClient>> = [
      [admin()],
      [add_account("ada", :admin)],
      [add_account("tom", :technician)],
    ]
    for round, renewal in renewals {
      match renewal {
        :by_request(id) => {
          reply = held[1][held[1].size - 1].post("/accounts/{id}/token", "")
          if reply.status() == 201 {
            held[id - 1].push(with_token("token {round}", reply.text_at("token")))
          } else {
            expect id == 1 and reply.status() == 409
          }
        }
        :by_setting => {
          token = "the admin's token since round {round}"
          kill()
          Keys.put("ADMIN_TOKEN", token.bytes)
          start([])
          held[0].push(with_token("token {round}", token))
        }
      }

      for tokens in held {
        for at, holder in tokens {
          expect holder.get("/designs").status() == if at == tokens.size - 1 { 200 } else { 401 }
        }
      }
    }
  })
}

// ## Replacing a token that's in use

test "a token that's replaced during a request can't take its account back" {
  with_server(() => {
    first = add_account("Ann", :admin)
    (held, second) = renew_during(2, first.new_request("POST", "/accounts/2/token", "\{}"))
    expect held.status() == 401
    expect second.get("/units").status() == 200 and first.get("/units").status() == 401
    expect held.body == first.get("/units").body

    own = second.post("/accounts/2/token", "")
    expect own.status() == 201 and second.get("/units").status() == 401
    expect with_token("third", own.text_at("token")).get("/units").status() == 200
  })
}

test "a token that's replaced during a request saves no edit or change, and uses up no key" {
  with_server(() => {
    (tom, dana, unit) = (set_up(), add_account("dana", :designer), add_unit("P1"))
    emptied = based_on(1, `{"nets":[],"supplies":[]}`)
    expect renew_during(3, dana.new_request("PUT", "/designs/1/intent", emptied)).0.status() == 401
    expect admin().get("/designs/1").int_at("revision") == 1

    (route, body) = ("{unit}/changes", cut("main:data"))
    (held, renewed) = renew_during(2, with_key(tom, "k").new_request("POST", route, body))
    expect held.status() == 401 and admin().get(route).int_at("items.size") == 0
    again = with_key(renewed, "k").post(route, body)
    expect again.status() == 201 and again.int_at("number") == 1
  })
}

// Renews account 2's token up to `rounds` times, each with the last that it got, and returns that.
fn keep_renewing(take holder: TestClient, rounds: Int) -> TestClient {
  if rounds == 0 { return holder }
  reply = holder.post("/accounts/2/token", "")
  if reply.status() == 401 { return holder }
  keep_renewing(with_token("Ann", reply.text_at("token")), rounds - 1)
}

test "a client that keeps renewing its token loses the account once the first admin replaces it" {
  set_time_limit(5m)
  with_server(() => {
    ann = add_account("Ann", :admin)
    delay = 10ms * each(0..8)
    set_peer("sql", :slow(10ms))
    (last, given) = tasks.all(
      () => keep_renewing(ann, rounds: 3),
      () => {
        wait(delay)
        renew(2)
      },
    )

    expect given.get("/units").status() == 200 and last.get("/units").status() == 401
  })
}

// A request for each route that writes. Each changes something after `set_up_writes`.
fn every_write() -> List<(Text, Text, Text)> {
  [
    ("POST", "/accounts", `{"name":"Eve","role":"admin"}`),
    ("POST", "/accounts/3/token", "\{}"),
    ("POST", "/designs", samples.design_json.replace("Logger", "Other")),
    ("PUT", "/designs/1/intent", based_on(1, `{"nets":[],"supplies":[]}`)),
    ("POST", "/designs/1/reworks", rework_body("Back", back_to_3v3())),
    ("POST", "/units", `{"serial":"P3","design_id":1}`),
    ("POST", "/units/1/changes", cut("main:data")),
    ("POST", "/units/1/reworks/1", "\{}"),
    ("DELETE", "/units/1/ready", "\{}"),
    ("PUT", "/units/2/design", to_design(2)),
    ("PUT", "/units/2/ready", "\{}"),
  ]
}

// Returns Ann, an admin, who has account 2. Of the two units, the first is ready.
fn set_up_writes() -> TestClient {
  (ann, _) = (add_account("Ann", :admin), set_up())
  add_second_design()
  _ = add_rework("Sensor on 5V", sensor_on_5v())
  (first, _) = (add_unit("P1"), add_unit("P2"))
  expect admin().put("{first}/ready", "").status() == 200
  ann
}

// Every row, apart from that of Ann's account.
fn rows_apart_from_ann() -> List<scenarios.StoredRow> {
  test_db.read_rows().filter(row => not row.value.contains(`"Ann"`))
}

test "whatever the route, a write that's still arriving when its token is replaced gets 401" {
  with_server(() => {
    var ann = set_up_writes()
    (before, has_key) = (rows_apart_from_ann(), each(true, false))
    for (method, path, body) in every_write() {
      client = if has_key { with_key(ann, "k") } else { copy ann }
      (held, renewed) = renew_during(2, client.new_request(method, path, body))
      expect held.status() == 401 and rows_apart_from_ann() == before
      ann = renewed
    }
  })
}

type Milliseconds = Int where 0 <= it < 120

// The database is slow to answer, so that the replacement may fall between any two statements.
test "whatever the route and the moment, nothing is saved with a token once it's been replaced" (
  delays: [Milliseconds; 11],
) {
  set_time_limit(5m)
  with_server(() => {
    var ann = set_up_writes()
    set_peer("sql", :slow(10ms))
    for at, (method, path, body) in every_write() {
      before = rows_apart_from_ann()
      (reply, (renewed, when_replaced)) = tasks.all(
        () => ann.call(method, path, body),
        () => {
          wait(1ms * delays[at])
          (renew(2), rows_apart_from_ann())
        },
      )

      expect rows_apart_from_ann() == when_replaced
      expect (reply.status() == 401) == (when_replaced == before)
      ann = renewed
    }
  })
}

// Otherwise a stream of writes could put off the replacement for ever.
test "a replacement waits for a write that's being saved, and a later write doesn't overtake it" {
  with_server(() => {
    (tom, unit) = (set_up(), add_unit("P1"))
    expect tom.put("{unit}/ready", "").status() == 200
    requests = [
      tom.new_request("DELETE", "{unit}/ready", ""),
      admin().new_request("POST", "/accounts/2/token", ""),
      tom.new_request("POST", "/units", `{"serial":"P2","design_id":1}`),
    ]

    (statuses, _) = tasks.all(
      () => tasks.map_index(3, i => {
        wait(100ms * (i + 1))
        requests[i].send().status()
      }),
      () => hold_locks("select unit_id from ready_mark for update", 1s),
    )

    expect statuses == [204, 201, 401] and not is_ready(unit)
  })
}

test "of two admins who replace each other's tokens at once, or one twice, just one gets a token" {
  set_time_limit(5m)
  with_server(() => {
    (ann, bob) = (add_account("Ann", :admin), add_account("Bob", :admin))
    requests = if each(true, false) {
      [
        ann.new_request("POST", "/accounts/3/token", ""),
        bob.new_request("POST", "/accounts/2/token", ""),
      ]
    } else {
      [
        ann.new_request("POST", "/accounts/2/token", ""),
        ann.new_request("POST", "/accounts/2/token", ""),
      ]
    }

    set_peer("sql", :slow(10ms))
    replies = tasks.map_index(2, i => requests[i].send())
    expect replies.map(reply => reply.status()).sorted() == [201, 401]
    for reply in replies.filter(reply => reply.status() == 201) {
      expect with_token("winner", reply.text_at("token")).get("/units").status() == 200
    }
  })
}

test "a write that was saved stands, and its key is still known under the account's next token" {
  with_server(() => {
    (tom, route, body) = (set_up(), "{add_unit("P1")}/changes", wire("main:TP", "main:5V"))
    retry = with_key(tom, "k").new_request("POST", route, body)
    expect retry.send().int_at("number") == 1

    (held, renewed) = renew_during(2, retry)
    expect held.status() == 409 and held.text_at("code") == "already_done"
    expect retry.send().status() == 401
    expect with_key(renewed, "k").post(route, body).int_at("number") == 1
    expect renewed.get(route).int_at("items.size") == 1
  })
}
