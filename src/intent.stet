// What a designer means the wiring to be, and where its power comes from.
import json { Json }
import ./hardware { FullName, Layout, Name }
import ./mistakes { Mistake }

pub type SomePins = List<FullName> where not it.is_empty(), "can't be empty"
pub data NamedPins { name: Name, pins: SomePins }

// A net is a group of pins that should be joined to each other and to nothing else. A supply's pins
// are just those that it comes out of, since the rest of its net can be cut off and fed by another.
// Neither list has a default, so that nobody turns off the check on supplies by leaving them out.
pub data Intent { nets: List<NamedPins>, supplies: List<NamedPins> }
pub Intent is Json { is_saved = true }

// An Intent that has been checked against a layout. Each list has an item for every pin.
pub type Plan { pub readonly net_of: List<Text?>, pub readonly supply_of: List<Text?> }

spec fn lists(pins: [FullName], layout: Layout, pin: Int) -> Bool {
  any name in pins {
    layout.pin_numbers.get(name) is some(number) and number == pin
  }
}

// Whether `names` has, for each pin, the name of the group that lists it, and none if none does.
// No two groups have one name, so two supplies can't pass for one.
pub spec fn names_pins(names: [Text?], groups: [NamedPins], layout: Layout) -> Bool {
  names.size == layout.pin_names.size
    and groups.all_distinct(group => group.name)
    and (every group in groups {
      every name in group.pins {
        layout.pin_numbers.get(name) is some(pin) and names.get(pin) == some(some(group.name))
      }
    })
    and every pin, named in names {
      if named is some(name) {
        any group in groups { group.name == name and lists(group.pins, layout, pin) }
      }
    }
}

pub spec fn Plan.is_of(self, intent: Intent, layout: Layout) -> Bool {
  names_pins(@net_of, intent.nets, layout) and names_pins(@supply_of, intent.supplies, layout)
}

pub fn Plan.of(intent: Intent, layout: Layout) -> Plan {
  claim if succeeds { result.is_of(intent, layout) }

  Plan { net_of: name_pins(intent.nets, layout), supply_of: name_pins(intent.supplies, layout) }
}

fn name_pins(groups: [NamedPins], layout: Layout) -> List<Text?> {
  claim if succeeds { names_pins(result, groups, layout) }

  var names: List<Text?> = List.filled(layout.pin_names.size, none)
  var seen = Set<Text>()
  for at, group in groups {
    // The same holds for the groups so far, and the inner loop only names pins that had no name.
    invariant names_pins(names, groups[..at], layout)
    invariant every done in groups[..at] { seen.has(done.name) }

    if not seen.add(group.name) { fail Mistake { kind: :duplicate_name, name: group.name } }
    spec before = names
    for count, name in group.pins {
      invariant every done in group.pins[..count] {
        layout.pin_numbers.get(done) is some(pin) and before[pin] is none
      }

      invariant every pin, named in names {
        named
          == if lists(group.pins[..count], layout, pin) { some(group.name) } else { before[pin] }
      }

      pin = layout.pin(name)
      if names[pin] is not none { fail Mistake { kind: :pin_used_twice, name } }
      names[pin] = group.name
    }
  }

  names
}
