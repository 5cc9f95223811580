part of ready

// ## Why a unit that's shown as ready has no short

// A unit's design and its log, at one time.
pub spec data History { design: Design, log: List<Change> }

// All that the database's rules let happen to those while the unit has a mark. It can't go to
// another design and keep that.
spec fn History.can_become(self, later: History) -> Bool {
  @log.is_prefix_of(later.log)
    and later.design.hardware.value == @design.hardware.value
    and (later.design.revision > @design.revision
      or (later.design.revision == @design.revision
        and later.design.intent.value == @design.intent.value))
}

// Whether no pin that's listed for one supply is joined to a pin that's listed for another.
spec fn has_no_short(design: Design, layout: Layout, circuit: Circuit) -> Bool {
  listed = design.intent.value.supplies
  every i, one in listed {
    every j, other in listed {
      every a in one.pins {
        every b in other.pins {
          layout.pin_numbers.get(a) is some(from)
            and layout.pin_numbers.get(b) is some(to)
            and (i == j or not joined(circuit.links, from, to))
        }
      }
    }
  }
}

pub proof fn ready_unit_has_no_short(
  then: History,
  clearance: Clearance,
  mark: Mark,
  now: History,
  stored: Stored,
) {
  // The mark was saved as `save_mark` saves it.
  require Unit.of(
    mark.unit_id, stored.serial, clearance.unit.move_count, then.design, then.log,
  ) returns checked and identical(checked, clearance.unit)
  require mark.is_for(clearance.unit)

  // It's read back at any later time.
  require then.can_become(now)
  require stored.change_count == now.log.size, stored.design_revision == now.design.revision
  require stored.marked_change_count == mark.change_count,
    stored.marked_revision == mark.design_revision

  claim if stored.summary().ready {
    Unit.of(mark.unit_id, stored.serial, stored.move_count, now.design, now.log) returns unit
      and unit.wiring.has_just(clearance.circuit.links)
      and has_no_short(now.design, unit.layout, clearance.circuit)
  }
}
