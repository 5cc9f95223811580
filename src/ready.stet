// Marking a unit ready. A mark records how long the unit's log was, and its design's revision. It
// only counts while both are the same, so it can't cover wiring or supplies that weren't checked.
import json { Json }
import server/db { Tx }
import server/http { SignedIn }
import server/verbs { Verbs }
import ./access
import ./continuity { Circuit }
import ./hardware { Layout }
import ./supplies { Short }
import ./units { Unit }
import ./views { Step }

pub fn add_routes(edit router: http.Router<Text>) {
  // A repeat is checked afresh, since the unit may have been changed in between.
  router.change("PUT /units/:id/ready", mark_ready, key: :ignored)
  router.change("DELETE /units/:id/ready", withdraw_mark)
}

// What it takes to save a mark.
type Clearance { unit: Unit, circuit: Circuit }
  claim @unit.wiring.has_just(@circuit.links)
  claim supplies.are_apart(@circuit.links, @unit.plan.supply_of)

fn mark_ready(caller: SignedIn<Text>, edit tx: Tx, id: Int) -> http.Response {
  unit = units.load(edit tx, id)
  circuit = unit.circuit()
  if supplies.find_short(circuit, unit.plan.supply_of) is some(short) {
    return refuse(unit.layout, short)
  }

  save_mark(caller, edit tx, Clearance { unit, circuit })
  http.json(200, json.encode(units.find(edit tx, id)))
}

fn save_mark(caller: SignedIn<Text>, edit tx: Tx, clearance: Clearance) {
  unit = clearance.unit
  tx.execute("""
    insert into {access.marks_to_edit(caller)} (unit_id, change_count, design_revision, author_id)
    values ({unit.id}, {unit.wiring.change_count}, {unit.design_revision}, {access.account_id(caller)})
    on conflict (unit_id) do update set change_count = excluded.change_count,
      design_revision = excluded.design_revision, author_id = excluded.author_id, marked_at = now()
    """)
}

data Refusal is Json { error: Text, code: Text, supplies: (Text, Text), path: List<Step> }

fn refuse(layout: Layout, short: Short) -> http.Response {
  refusal = Refusal {
    error: "two different power supplies are connected",
    code: "supplies_connected",
    supplies: short.supplies,
    path: views.steps(layout, short.route),
  }

  http.json(409, json.encode(refusal))
}

fn withdraw_mark(caller: SignedIn<Text>, edit tx: Tx, id: Int) {
  _ = units.find(edit tx, id)
  tx.execute("delete from {access.marks_to_edit(caller)} where unit_id = {id}")
}
