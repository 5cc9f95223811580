// What a designer means the wiring to be, and where its power comes from.
import json { Json }
import ./hardware { FullName, Layout, Name }
import ./mistakes { Mistake }

pub type SomePins = List<FullName> where not it.is_empty(), "can't be empty"
pub data NamedPins { name: Name, pins: SomePins }

// A net is a group of pins that should be joined to each other and to nothing else. A supply's pins
// are just those that it comes out of, since the rest of its net can be cut off and fed by another.
// Neither list has a default, so that nobody turns off the check on supplies by leaving them out.
pub data Intent { nets: List<NamedPins>, supplies: List<NamedPins> }
pub Intent is Json { is_saved = true }

// An Intent that has been checked against a layout. Each list has an item for every pin.
pub type Plan { pub readonly net_of: List<Text?>, pub readonly supply_of: List<Text?> }

pub fn Plan.of(intent: Intent, layout: Layout) -> Plan {
  Plan { net_of: name_pins(intent.nets, layout), supply_of: name_pins(intent.supplies, layout) }
}

// Returns, for each pin, the name of the group that lists it.
fn name_pins(groups: [NamedPins], layout: Layout) -> List<Text?> {
  var names: List<Text?> = List.filled(layout.pin_names.size, none)
  var seen = Set<Text>()
  for group in groups {
    if not seen.add(group.name) { fail Mistake { kind: :duplicate_name, name: group.name } }
    for name in group.pins {
      pin = layout.pin(name)
      if names[pin] is not none { fail Mistake { kind: :pin_used_twice, name } }
      names[pin] = group.name
    }
  }

  names
}
