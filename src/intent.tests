import ./samples

fn plan_of(nets: List<NamedPins>, supplies: List<NamedPins>) -> Plan {
  Plan.of(Intent { nets, supplies }, Layout.of(samples.hardware_in(samples.design_json)))
}

fn named(name: Text, pins: List<FullName>) -> NamedPins { NamedPins { name, pins } }

test "each pin gets its net and its supply, if it has them" {
  plan = plan_of([named("logic", ["main:GND", "main:3V3"])], [named("USB", ["main:5V"])])
  expect plan.net_of[..4] == [none, some("logic"), some("logic"), none]
  expect plan.supply_of[..2] == [some("USB"), none]
}

test "nets and supplies each have distinct names, and don't share a pin" {
  (a, b) = (named("a", ["main:5V"]), named("b", ["main:TP", "main:5V"]))
  (groups, kind) = each<(List<NamedPins>, mistakes.Kind)>(
    ([a, b], :pin_used_twice),
    ([a, named("a", ["main:TP"])], :duplicate_name),
    ([a, named("b", ["5V"])], :unknown_pin),
  )
  expect plan_of(copy groups, []) fails Mistake(mistake) and mistake.kind == kind
  expect plan_of([], copy groups) fails Mistake(mistake) and mistake.kind == kind
}
