// The route that shows what a rework would do to a unit, before anything is soldered.
import json { Json }
import server/db { Tx }
import server/http { SignedIn }
import server/verbs { Verbs }
import ./access { Identity }
import ./procedure
import ./rebuild
import ./reports { Faults }
import ./reworks { Rework }
import ./supplies
import ./views { ShownShort }

pub fn add_routes(edit router: http.Router<Identity>) {
  router.query("GET /units/:id/reworks/:rework_id/preview", show_preview)
}

// Whether a meter beeps between two pins before the whole rework, and after it.
data MeterCheck { from: Text, to: Text, before: Bool, after: Bool }

data Preview is Json { faults: Faults, short: ShownShort?, checks: List<MeterCheck> }

fn show_preview(_: SignedIn<Identity>, edit tx: Tx, id: Int, rework_id: Int) -> Preview {
  // It tries this rework on this unit, as applying does.
  claim before Rework.try_on(tried, on) {
    on.id == id
      and (any rebuild.load returned unit { identical(unit, on) })
      and any reworks.find(_, found_id) returned rework {
        found_id == rework_id and rework == tried
      }
  }

  // The faults and the short are those of the wiring that this leaves.
  claim if succeeds {
    any Rework.try_on(_, unit) returned outcome {
      any reports.faults_in(circuit, layout, plan) returned faults {
        outcome.wiring.has_just(circuit.links)
          and identical(layout, unit.layout)
          and plan == unit.plan
          and result.faults == faults
          and (result.short is none) == supplies.are_apart(circuit.links, plan.supply_of)
      }
    }
  }

  (rework, unit) = (reworks.find(edit tx, rework_id), rebuild.load(edit tx, id))
  layout = unit.layout
  outcome = rework.try_on(unit)
  (before, after) = (unit.circuit(), outcome.wiring.circuit(layout))
  pairs = procedure.touched_pairs(rework.changes.value, layout, unit.wiring)
  Preview {
    faults: reports.faults_in(after, layout, unit.plan),
    short: supplies.find_short(after, unit.plan.supply_of).map(short => views.short(layout, short)),
    checks: pairs.map(((from, to)) => MeterCheck {
      from: layout.pin_names[from],
      to: layout.pin_names[to],
      before: before.joins(from, to),
      after: after.joins(from, to),
    }),
  }
}
