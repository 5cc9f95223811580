part of procedure

// ## Why a rework that has just been carried out is in place

spec fn runs_between(link: Link, ends: Ends, layout: Layout) -> Bool {
  (layout.pin_numbers.get(ends.from) == link.from and layout.pin_numbers.get(ends.to) == link.to)
    or (layout.pin_numbers.get(ends.from) == link.to
      and layout.pin_numbers.get(ends.to) == link.from)
}

spec fn has_wire(wiring: Wiring, ends: Ends, layout: Layout) -> Bool {
  any _, link in wiring.wires { runs_between(link, ends, layout) }
}

spec fn is_empty(connector: Text, wiring: Wiring) -> Bool {
  every cable in wiring.cables { not cable.is_in(connector) }
}

spec fn is_fitted(fitted: FittedCable, cable: Cable, layout: Layout) -> Bool {
  fitted.name == cable.name
    and fitted.from == cable.from
    and fitted.to == cable.to
    and every link: Link { fitted.links.has(link) == layout.is_conductor(cable, link) }
}

// Whether `cable` is in its two connectors, and no other is in either.
spec fn has_cable(wiring: Wiring, cable: Cable, layout: Layout) -> Bool {
  (any fitted in wiring.cables { fitted.from == cable.from and fitted.to == cable.to })
    and every fitted in wiring.cables {
      if fitted.is_in(cable.from) or fitted.is_in(cable.to) { is_fitted(fitted, cable, layout) }
    }
}

spec fn any_names(steps: [Step], connector: Text) -> Bool {
  any step in steps { step.names_connector(connector) }
}

// This says a little more than `Step.is_in_place`, since it also knows a cable's two connectors.
spec fn Step.is_done(self, later: [Step], layout: Layout, wiring: Wiring) -> Bool {
  match self {
    :cut_track(at) =>
      (any step in later { step.names_track(at.track) }) or not wiring.tracks.has(at.track)
    :mend_track(at) =>
      (any step in later { step.names_track(at.track) }) or wiring.tracks.has(at.track)
    :add_wire(ends) =>
      (any step in later { step.names_pins(ends) }) or has_wire(wiring, ends, layout)
    :remove_wire(ends) =>
      (any step in later { step.names_pins(ends) }) or not has_wire(wiring, ends, layout)
    :remove_cable(at) => any_names(later, at.connector) or is_empty(at.connector, wiring)
    :swap_cable(cable) => if any_names(later, cable.from) or any_names(later, cable.to) {
      (any_names(later, cable.from) or is_empty(cable.from, wiring))
        and (any_names(later, cable.to) or is_empty(cable.to, wiring))
    } else {
      has_cable(wiring, cable, layout)
    }
  }
}

spec fn are_done(steps: [Step], layout: Layout, wiring: Wiring) -> Bool {
  every at, step in steps { step.is_done(steps[at + 1..], layout, wiring) }
}

// Whether `now` has this step done, and is as it `was` in all that the step doesn't name.
spec fn Step.leads(self, layout: Layout, was: Wiring, now: Wiring) -> Bool {
  @is_done([], layout, now)
    and (every track: Text {
      @names_track(track) or now.tracks.has(track) == was.tracks.has(track)
    })
    and (every ends: Ends {
      @names_pins(ends) or has_wire(now, ends, layout) == has_wire(was, ends, layout)
    })
    and (every cable in was.cables {
      now.cables.has(cable) or @names_connector(cable.from) or @names_connector(cable.to)
    })
    and every cable in now.cables {
      (@names_connector(cable.from) and @names_connector(cable.to))
        or (was.cables.has(cable)
          and not @names_connector(cable.from)
          and not @names_connector(cable.to))
    }
}

proof fn one_more_is_done(steps: [Step], layout: Layout, was: Wiring, now: Wiring) {
  require steps.size > 0
  require are_done(steps[..steps.size - 1], layout, was),
    steps[steps.size - 1].leads(layout, was, now)
  claim are_done(steps, layout, now)
}
