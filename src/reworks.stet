// The routes for reworks. A rework is a named fix to a design, which can go onto any of its units.
import error
import json { Json }
import sql { Row }
import server/db { Page, Tx }
import server/http { Created, SignedIn }
import server/owned
import server/row_ids { Id }
import server/verbs { Verbs }
import ./access { Designer, Reworks }
import ./designs
import ./hardware { Name }
import ./mistakes { FaultyStep }
import ./procedure { Steps }
import ./units

pub fn add_routes(edit router: http.Router<Text>) {
  router.with(http.Options { max_body: 1 << 20 }, large => {
    large.change("POST /designs/:id/reworks", add_rework)
  })

  router.query("GET /designs/:id/reworks", list_reworks)
  router.query("GET /reworks/:id", show_rework)
  router.query("GET /reworks/:id/units", list_statuses)
}

// ## Entering and reading

data Summary is Json, Row { id: Id<Reworks>, name: Text, reason: Text }

pub data Rework is Json, Row {
  id: Id<Reworks>,
  design_id: Int,
  name: Text,
  reason: Text,
  changes: json.AsText<Steps>,
}

type Reason = Text where 1 <= it.char_count() <= 1_000, "must have 1 to 1,000 characters"

data NewRework is Json { name: Name, reason: Reason, changes: Steps }

fn add_rework(designer: Designer, edit tx: Tx, id: Int, new: NewRework) -> Created<Summary> {
  layout = designs.find(edit tx, id).layout()
  procedure.check(new.changes, layout) catch FaultyStep(step) { fail step.error() }
  added = tx.execute_one<Summary>("""
    insert into {access.reworks_to_add(designer)} (design_id, name, reason, changes)
    values ({id}, {new.name}, {new.reason}, {json.AsText(new.changes)})
    on conflict (design_id, name) do nothing returning id, name, reason
    """)
  Created(
    added else fail error.conflict("the design has a rework of this name", code: "name_taken")
  )
}

fn list_reworks(
  _: SignedIn<Text>,
  edit tx: Tx,
  id: Int,
  paging: owned.Wanted<100>,
) -> Page<Summary> {
  _ = error.found(tx.one<Int>("select id from {access.designs()} where id = {id}"))
  tx.page<Summary>(access.reworks().where("design_id = {id}"), "id", paging.page())
}

fn show_rework(_: SignedIn<Text>, edit tx: Tx, id: Int) -> Rework { find(edit tx, id) }

pub fn find(edit tx: Tx, id: Int) -> Rework { error.found(tx.find<Rework>(access.reworks(), id)) }

// ## Who has it

type Status = in_place | not_applied

data Candidate is Row { id: Int, serial: Text }
data UnitStatus is Json { id: Int, serial: Text, status: Status }

fn list_statuses(
  _: SignedIn<Text>,
  edit tx: Tx,
  id: Int,
  paging: owned.Wanted<100>,
) -> Page<UnitStatus> {
  rework = find(edit tx, id)
  layout = designs.find(edit tx, rework.design_id).layout()
  candidates: sql.Rows<Candidate> = """
    select unit.id, unit.serial from {access.units()} where unit.design_id = {rework.design_id}
    """
  page = tx.page<Candidate>(candidates, "id", paging.page())
  items = page.items.map(unit => {
    wiring = units.load_wiring(edit tx, unit.id, layout)
    is_in_place = procedure.is_in_place(rework.changes.value, layout, wiring)
    UnitStatus {
      id: unit.id,
      serial: unit.serial,
      status: if is_in_place { :in_place } else { :not_applied },
    }
  })

  Page { items, next: page.next }
}
