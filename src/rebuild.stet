// Rebuilding a unit. Its wiring isn't stored. It's worked out from its design and its log, so that
// it can't disagree with them.
import server/db { Tx }
import ./continuity { Circuit }
import ./designs { Design }
import ./hardware { Layout }
import ./intent { Plan }
import ./logs
import ./mistakes { Misfit }
import ./units
import ./wiring { Change, Wiring }

// A unit, as its design and its log describe it.
pub type Unit {
  pub readonly id: Int,
  pub readonly serial: Text,
  pub readonly move_count: Int,
  pub readonly design_id: Int,
  pub readonly design_revision: Int,
  pub readonly layout: Layout,
  pub readonly plan: Plan,
  pub readonly wiring: Wiring,
}

pub spec fn Unit.is_of(self, design: Design, log: [Change]) -> Bool {
  @design_id == design.id.value
    and @design_revision == design.revision
    and @layout.is_of(design.hardware.value)
    and @plan.is_of(design.intent.value, @layout)
    and @wiring.is_of(@layout, log)
}

pub fn load(edit tx: Tx, id: Int) -> Unit {
  // It's made from this unit's own design and log.
  claim if succeeds {
    result.id == id and any units.find_stored(_, unit_id) returned stored {
      any designs.find(_, design_id) returned design {
        any logs.read(_, log_id) returned log {
          unit_id == id
            and log_id == id
            and design_id == stored.design_id
            and result.move_count == stored.move_count
            and result.is_of(design, log)
        }
      }
    }
  }

  stored = units.find_stored(edit tx, id)
  design = designs.find(edit tx, stored.design_id)
  log = logs.read(edit tx, id)
  Unit.of(id, stored.serial, stored.move_count, design, log) catch _ {
    panic("designs and changes are checked before they're saved")
  }
}

pub fn Unit.of(id: Int, serial: Str, move_count: Int, design: Design, log: [Change]) -> Unit {
  claim if succeeds {
    result.id == id and result.move_count == move_count and result.is_of(design, log)
  }

  layout = Layout.of(design.hardware.value)
  plan = Plan.of(design.intent.value, layout)
  wiring = Wiring.replay(layout, log)
  Unit {
    id,
    serial,
    move_count,
    design_id: design.id.value,
    design_revision: design.revision,
    layout,
    plan,
    wiring,
  }
}

pub fn Unit.circuit(self) -> Circuit { @wiring.circuit(@layout) }

// This changes the unit in memory, and saves nothing.
pub fn Unit.apply(edit self, change: Change) {
  claim succeeds == (old @wiring).allows(old @layout, change)

  @wiring.apply(@layout, change)
}

// This is for many units of one design, which can share its layout.
pub fn load_wiring(edit tx: Tx, id: Int, layout: Layout) -> Wiring {
  Wiring.replay(layout, logs.read(edit tx, id)) catch Misfit(_) {
    panic("changes are checked before they're saved")
  }
}
