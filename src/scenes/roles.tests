// Who may use each route.
import server/access_test { Customer }
import server/test_db
import ../main
import ../samples
import ./actions { add_account, add_unit }
import ./bodies { based_on, cut, every_kind_of_step, rework_body, to_design, wire }
import ./harness { admin, with_server }

with main

fn set_up_team(name: Str) -> Customer {
  (designer, technician) =
    (add_account("{name} d", :designer), add_account("{name} t", :technician))
  id = designer.post("/designs", samples.design_json.replace("Logger", name)).int_at("id")
  read = designer.get("/designs/{id}").json_at("intent")
  _ = designer.put("/designs/{id}/intent", based_on(1, read))
  unit = add_unit(name, id)
  for track in ["main:data", "main:power"] { _ = technician.post("{unit}/changes", cut(track)) }
  _ = technician.get(
    "{unit}/changes?after={technician.get("{unit}/changes?limit=1").text_at("next")}"
  )
  _ = technician.get("{unit}/continuity?from=main:TP&to=main:SDA")
  differences = "{unit}/differences/{add_unit("{name} 2", id).trim_prefix("/units/")}"
  _ = technician.get(
    "{differences}?after={technician.get("{differences}?limit=1").text_at("next")}"
  )
  _ = technician.put("{unit}/ready", "")
  reworks = "/designs/{id}/reworks"
  _ = designer.post(reworks, rework_body("{name} 1", every_kind_of_step()))
  rework =
    designer.post(reworks, rework_body("{name} 2", [wire("main:TP", "main:SDA")])).int_at("id")
  _ = technician.get("{unit}/reworks/{rework}/preview")
  _ = technician.post("{unit}/reworks/{rework}", "")
  holders = "/reworks/{rework}/units"
  _ = technician.get("{holders}?after={technician.get("{holders}?limit=1").text_at("next")}")
  _ = technician.get("{reworks}?after={technician.get("{reworks}?limit=1").text_at("next")}")
  spare = designer.post("/designs", samples.design_json.replace("Logger", "{name} B")).int_at("id")
  _ = designer.put("{add_unit("{name} 3", id)}/design", to_design(spare))
  Customer {
    people: [designer, technician],
    staff: [admin()],
    staff_only: ["/accounts/*"],
    refused: [(technician, "PUT /units/:id/design")],
    never_changes: [([technician], "select * from design"), ([technician], "select * from rework")],
  }
}

// This finds each route by itself, including any that's added later.
test "no route lets a technician change a design, or anyone but the admin manage accounts" {
  set_time_limit(5m)
  access_test.run(
    with_server,
    set_up_team,
    [:shared("/designs/*"), :shared("/units/*"), :shared("/reworks/*")],
    read_rows: test_db.rows,
  )
}
