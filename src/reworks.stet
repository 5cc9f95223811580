// The routes for reworks. A rework is a named fix to a design, which can go onto any of its units.
import error
import json { Json }
import sql { Row }
import server/db { Page, Tx }
import server/http { Created, SignedIn }
import server/owned
import server/row_ids { Id }
import server/verbs { Verbs }
import ./access { Designer, Identity, Reworks, Writer }
import ./designs
import ./hardware { Name }
import ./logs
import ./mistakes { FaultyStep }
import ./procedure { Outcome, Steps }
import ./rebuild { Unit }
import ./refusals

pub fn add_routes(edit router: http.Router<Identity>) {
  router.with(http.Options { max_body: 1 << 20 }, large => {
    large.change("POST /designs/:id/reworks", add_rework)
  })

  router.query("GET /designs/:id/reworks", list_reworks)
  router.query("GET /reworks/:id", show_rework)
  router.change("POST /units/:id/reworks/:rework_id", apply)

  // A page replays up to 100 logs. If all are the largest, that takes 25 to 95 s, and longest for a
  // design with thousands of cables. So the usual limit of 30 s is too short.
  router.with(http.Options { time_limit: 2m }, slow => {
    slow.query("GET /reworks/:id/units", list_statuses)
  })
}

// ## Entering and reading

data Summary is Json, Row { id: Id<Reworks>, name: Text, reason: Text }

pub data Rework is Json, Row {
  id: Id<Reworks>,
  design_id: Int,
  name: Text,
  reason: Text,
  changes: json.AsText<Steps>,
}

type Reason = Text where 1 <= it.char_count() <= 1_000, "must have 1 to 1,000 characters"

data NewRework is Json { name: Name, reason: Reason, changes: Steps }

fn add_rework(designer: Designer, edit tx: Tx, id: Int, new: NewRework) -> Created<Summary> {
  layout = designs.find(edit tx, id).layout()
  procedure.check(new.changes, layout) catch FaultyStep(step) { fail refusals.faulty_step(step) }
  added = tx.execute_one<Summary>("""
    insert into {access.reworks_to_add(designer)} (design_id, name, reason, changes)
    values ({id}, {new.name}, {new.reason}, {json.AsText(new.changes)})
    on conflict (design_id, name) do nothing returning id, name, reason
    """)
  Created(
    added else fail error.conflict("the design has a rework of this name", code: "name_taken")
  )
}

fn list_reworks(
  _: SignedIn<Identity>,
  edit tx: Tx,
  id: Int,
  paging: owned.Wanted<100>,
) -> Page<Summary> {
  _ = error.found(tx.one<Int>("select id from {access.designs()} where id = {id}"))
  tx.page<Summary>(access.reworks().where("design_id = {id}"), "id", paging.page())
}

fn show_rework(_: SignedIn<Identity>, edit tx: Tx, id: Int) -> Rework { find(edit tx, id) }

pub fn find(edit tx: Tx, id: Int) -> Rework { error.found(tx.find<Rework>(access.reworks(), id)) }

// ## Applying

// Returns what applying this to `unit` would do, or fails with the first reason to refuse it.
pub fn Rework.try_on(self, unit: Unit) -> Outcome {
  claim if succeeds { result.is_of(@changes.value, unit.layout, unit.wiring) }
  claim if succeeds {
    @design_id == unit.design_id and result.wiring.change_count <= logs.max_changes
  }

  // Once it has been applied, it's in place.
  claim if succeeds
      and procedure.is_in_place(@changes.value, unit.layout, result.wiring) returns is_found {
    is_found
  }

  steps = @changes.value
  if @design_id != unit.design_id {
    fail error.conflict("this rework is for another design", code: "wrong_design")
  }

  if procedure.is_in_place(steps, unit.layout, unit.wiring) {
    fail error.conflict("this rework is already in place", code: "already_applied")
  }

  logs.check_room_for_steps(unit.wiring.change_count, steps.size)
  procedure.carry_out(steps, unit.layout, unit.wiring) catch FaultyStep(step) {
    fail refusals.faulty_step(step)
  }
}

data Applied is Json { first: Int, last: Int }

fn apply(writer: Writer, edit tx: Tx, id: Int, rework_id: Int) -> Created<Applied> {
  // What's saved is what this rework would do to this unit, as both were just read.
  claim before logs.append(_, _, unit_id, change_count, changes, saved_id) {
    unit_id == id and saved_id == rework_id and any find(_, found_id) returned rework {
      found_id == rework_id and any rebuild.load returned unit {
        unit.id == id
          and change_count == unit.wiring.change_count
          and any Rework.try_on(tried, on) returned outcome {
            tried == rework and identical(on, unit) and outcome.changes == changes
          }
      }
    }
  }

  claim if succeeds { logs.append.calls.size == 1 }

  (rework, unit) = (find(edit tx, rework_id), rebuild.load(edit tx, id))
  outcome = rework.try_on(unit)
  logs.append(writer, edit tx, id, unit.wiring.change_count, outcome.changes, rework_id)
  Created(Applied { first: unit.wiring.change_count + 1, last: outcome.wiring.change_count })
}

// ## Who has it

type Status = in_place | undone | not_applied

table status_of(is_in_place: Bool, was_applied: Bool) -> Status {
  true  | _     => :in_place
  false | true  => :undone
  false | false => :not_applied
}

data Candidate is Row { id: Int, serial: Text, was_applied: Bool }
data UnitStatus is Json { id: Int, serial: Text, status: Status }

fn list_statuses(
  _: SignedIn<Identity>,
  edit tx: Tx,
  id: Int,
  paging: owned.Wanted<100>,
) -> Page<UnitStatus> {
  rework = find(edit tx, id)
  layout = designs.find(edit tx, rework.design_id).layout()
  candidates: sql.Rows<Candidate> = """
    select unit.id, unit.serial, exists (
      select 1 from {access.changes()} where change.unit_id = unit.id and change.rework_id = {id}
    ) as was_applied
    from {access.units()} where unit.design_id = {rework.design_id}
    """
  page = tx.page<Candidate>(candidates, "id", paging.page())
  items = page.items.map(unit => {
    wiring = rebuild.load_wiring(edit tx, unit.id, layout)
    is_in_place = procedure.is_in_place(rework.changes.value, layout, wiring)
    UnitStatus {
      id: unit.id,
      serial: unit.serial,
      status: status_of(is_in_place, unit.was_applied),
    }
  })

  Page { items, next: page.next }
}
