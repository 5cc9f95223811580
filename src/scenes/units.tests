// Adding units, and logging their changes.
import error
import tasks
import server/scenarios { kill, start }
import ../main
import ./actions { add_unit, fill_log, set_up }
import ./bodies { cut, wire }
import ./harness { admin, run_sql, with_key, with_server }

with main

// ## Units

test "a unit has a serial of its own, and a design" {
  with_server(() => {
    tom = set_up()
    added = tom.post("/units", `{"serial":"P1","design_id":1}`)
    expect added.status() == 201 and added.text_at("serial") == "P1"
    expect tom.get("/units/1").body == added.body
      and tom.get("/units").json_at("items.0") == added.body
    expect tom.post("/units", `{"serial":"P1","design_id":1}`).text_at("code") == "serial_taken"
    expect tom.post("/units", `{"serial":"P2","design_id":2}`).text_at("field") == "design_id"
    expect tom.get("/units/9").status() == 404 and tom.get("/units/9/changes").status() == 404
    expect tom.post("/units/9/changes", cut("main:data")).status() == 404
  })
}

test "units are listed a page at a time" {
  with_server(() => {
    tom = set_up()
    for serial in ["P1", "P2", "P3"] { _ = add_unit(serial) }
    first = tom.get("/units?limit=2")
    last = tom.get("/units?limit=2&after={first.text_at("next")}")
    expect first.int_at("items.size") == 2 and first.text_at("items.1.serial") == "P2"
    expect last.json_at("items") == "[{tom.get("/units/3").body}]" and not last.contains("next")
  })
}

test "text that Postgres can't store is refused" {
  with_server(() => {
    (tom, unit) = (set_up(), add_unit("P1"))
    expect admin().post("/accounts", `{"name":"a\u0000","role":"admin"}`).status() == 400
    expect tom.post("/units", `{"serial":"a\u0000","design_id":1}`).status() == 400
    expect tom.post("{unit}/changes", cut("main:data\0")).status() == 400
    expect tom.get(unit).int_at("change_count") == 0
  })
}

// ## Logs

test "each unit has its own log, which outlasts a crash" {
  with_server(() => {
    tom = set_up()
    (first, second) = (add_unit("P1"), add_unit("P2"))
    expect tom.post("{first}/changes", cut("main:data")).int_at("number") == 1
    expect admin().post("{first}/changes", wire("main:TP", "main:5V")).int_at("number") == 2

    kill()
    start([])
    again = tom.post("{first}/changes", cut("main:data"))
    expect again.status() == 409 and again.text_at("code") == "already_cut"
    expect tom.post("{second}/changes", cut("main:data")).int_at("number") == 1

    log = tom.get("{first}/changes")
    expect log.int_at("items.size") == 2 and tom.get(first).int_at("change_count") == 2
    expect log.json_at("items.0.change") == cut("main:data")
    expect log.text_at("items.0.author") == "tom" and log.text_at("items.1.author") == "admin"
  })
}

test "changes that are logged at once are all kept, but a track is cut only once" {
  with_server(() => {
    (tom, unit) = (set_up(), add_unit("P1"))
    numbers = tasks.map_index(
      4,
      _ => tom.post("{unit}/changes", wire("main:TP", "main:5V")).int_at("number"),
    )
    expect numbers.sorted() == [1, 2, 3, 4]
    statuses = tasks.map_index(3, _ => tom.post("{unit}/changes", cut("main:data")).status())
    expect statuses.sorted() == [201, 409, 409]
  })
}

test "a retry doesn't add a wire twice, even if a reply is lost" {
  set_time_limit(120s)
  with_server(() => {
    (tom, unit) = (with_key(set_up(), "k"), add_unit("P1"))
    _ = simulate(only: [:lost_reply], () => tom.post("{unit}/changes", wire("main:TP", "main:5V")))
    expect tom.post("{unit}/changes", wire("main:TP", "main:5V")).int_at("number") == 1
    expect tom.get(unit).int_at("change_count") == 1
  })
}

test "whatever fails, a change that was acknowledged is in the log, and a retry adds it once" {
  set_time_limit(5m)
  with_server(() => {
    (tom, unit) = (with_key(set_up(), "k"), add_unit("P1"))
    body = wire("main:TP", "main:5V")
    reply = simulate(() => tom.post("{unit}/changes", body))
    if reply.end is :status(201) { expect tom.get(unit).int_at("change_count") == 1 }
    expect tom.post("{unit}/changes", body).int_at("number") == 1
    log = tom.get("{unit}/changes")
    expect log.int_at("items.size") == 1 and log.json_at("items.0.change") == body
  })
}

test "a log is replayed and listed in order, however its rows are stored" {
  with_server(() => {
    (tom, unit) = (set_up(), add_unit("P1"))
    fill_log(150)
    expect tom.post("{unit}/changes", cut("main:data")).int_at("number") == 151
    first = tom.get("{unit}/changes")
    second = tom.get("{unit}/changes?after={first.text_at("next")}")
    expect first.int_at("items.0.number") == 1 and first.int_at("items.99.number") == 100
    expect second.int_at("items.0.number") == 101 and second.int_at("items.size") == 51
  })
}

test "the database refuses to rewrite a log or the hardware under it" {
  with_server(() => {
    (tom, unit) = (set_up(), add_unit("P1"))
    _ = tom.post("{unit}/changes", cut("main:data"))
    expect run_sql("update change set number = 2") fails error.Error { status: 500, .. }
    expect run_sql("delete from change") fails error.Error { status: 500, .. }
    expect run_sql("update design set hardware = '[]'") fails error.Error { status: 500, .. }
    expect run_sql("update design set name = 'Renamed'") == 1
  })
}

fn copy_first_change(unit_id: Int, number: Int) -> Int {
  run_sql("""
    insert into change (unit_id, number, details, author_id)
    select {unit_id}, {number}, details, author_id from change where number = 1
    """)
}

test "the database refuses a gap in a log" {
  with_server(() => {
    (tom, unit) = (set_up(), add_unit("P1"))
    _ = add_unit("P2")
    _ = tom.post("{unit}/changes", cut("main:data"))
    expect copy_first_change(unit_id: 1, number: 3) fails error.Error { status: 500, .. }
    expect copy_first_change(unit_id: 2, number: 2) fails error.Error { status: 500, .. }
    expect copy_first_change(unit_id: 1, number: 2) == 1
  })
}
