// The routes that mark a unit ready, and withdraw its mark. marks.stet says how long a mark counts.
part proofs/ready

import sql { Row }
import server/db { Tx }
import server/http
import server/verbs { Verbs }
import ./access { Identity, Marks, Writer }
import ./continuity { Circuit, joined }
import ./designs { Design }
import ./hardware { Layout }
import ./logs
import ./rebuild { Unit }
import ./refusals
import ./supplies
import ./units { Stored, Summary }
import ./wiring { Change }

pub fn add_routes(edit router: http.Router<Identity>) {
  // The mark may have ended before a repeat, so that shows the unit as it is by then.
  router.change_then("PUT /units/:id/ready", mark_ready, show_marked)
  router.change("DELETE /units/:id/ready", withdraw_mark)
}

// What it takes to save a mark.
type Clearance { pub readonly unit: Unit, circuit: Circuit }
  claim @unit.wiring.has_just(@circuit.links)
  claim supplies.are_apart(@circuit.links, @unit.plan.supply_of)
  claim @unit.wiring.change_count < logs.max_changes

// `change_then` takes only a `Noted`, whose note is for an audit trail that this server doesn't
// keep. Its `reply` is kept with the request's key, and passed to `show_marked`.
fn mark_ready(writer: Writer, edit tx: Tx, id: Int) -> http.Noted<(), Int> {
  claim before save_mark(_, _, clearance) { clearance.unit.id == id }

  // It saves a mark or shows a short, and never both.
  claim if succeeds { save_mark.calls.size == 1 }
  claim save_mark.calls.size + refusals.supplies_connected.calls.size <= 1
  claim before refusals.supplies_connected(layout, short) {
    any rebuild.load returned unit {
      any Unit.circuit returned circuit {
        unit.id == id
          and identical(layout, unit.layout)
          and unit.wiring.has_just(circuit.links)
          and supplies.is_short(circuit.links, unit.plan.supply_of, short)
      }
    }
  }

  unit = rebuild.load(edit tx, id)
  circuit = unit.circuit()
  if supplies.find_short(circuit, unit.plan.supply_of) is some(short) {
    fail refusals.supplies_connected(unit.layout, short)
  }

  // If the unit's next change couldn't be logged, nothing would end its mark.
  logs.check_room_for_change(unit.wiring.change_count)
  save_mark(writer, edit tx, Clearance { unit, circuit })
  http.Noted { note: (), reply: id }
}

fn show_marked(_: Writer, edit tx: Tx, id: Int) -> Summary { units.find(edit tx, id) }

data Mark is Row { unit_id: Int, change_count: Int, design_revision: Int, author_id: Int }

spec fn Mark.is_for(self, unit: Unit) -> Bool {
  @unit_id == unit.id
    and @change_count == unit.wiring.change_count
    and @design_revision == unit.design_revision
}

fn save_mark(writer: Writer, edit tx: Tx, clearance: Clearance) {
  claim before Tx.insert_all<Marks, sql.Everyone, Mark>(_, _, marks, _) {
    every mark in marks { mark.is_for(clearance.unit) }
  }

  unit = clearance.unit
  mark = Mark {
    unit_id: unit.id,
    change_count: unit.wiring.change_count,
    design_revision: unit.design_revision,
    author_id: writer.account_id,
  }

  renewal: sql.Conflict<Marks, sql.Everyone> = """
    (unit_id) do update set change_count = excluded.change_count,
      design_revision = excluded.design_revision, author_id = excluded.author_id, marked_at = now()
    """
  _ = tx.insert_all(access.marks_to_edit(writer), [mark], on_conflict: renewal)
}

pub fn withdraw_mark(writer: Writer, edit tx: Tx, id: Int) {
  _ = units.find(edit tx, id)
  tx.execute("delete from {access.marks_to_edit(writer)} where unit_id = {id}")
}
