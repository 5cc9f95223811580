import ./bench { Bench, Blueprint, Work }
import ./samples

fn sample_layout() -> Layout { Layout.of(samples.hardware_in(samples.design_json)) }

fn wiring_after(changes: [Change]) -> Wiring {
  layout = sample_layout()
  var wiring = Wiring.as_built(layout)
  for change in changes { wiring.apply(layout, change) }
  wiring
}

fn joins_after(changes: [Change], a: Str, b: Str) -> Bool {
  layout = sample_layout()
  wiring_after(changes).circuit(layout).joins(layout.pin(a), layout.pin(b))
}

fn cut(track: Text) -> Change { :cut_track(AtTrack { track }) }
fn mend(track: Text) -> Change { :mend_track(AtTrack { track }) }
fn wire(from: Text, to: Text) -> Change { :add_wire(Ends { from, to }) }
fn unwire(number: Int) -> Change { :remove_wire(AtWire { wire: number }) }
fn unplug(connector: Text) -> Change { :remove_cable(AtConnector { connector }) }

fn plug(from: Text, to: Text, conductors: hardware.Conductors) -> Change {
  :swap_cable(Cable { name: "spare", from, to, conductors })
}

test "a cut separates two pins only when no other path joins them" {
  expect joins_after([cut("main:ground")], "main:GND", "sensor:GND")
  expect not joins_after([cut("main:ground"), cut("main:ground2")], "main:GND", "sensor:GND")
  expect not joins_after([cut("main:data")], "main:SDA", "main:J1.2")

  // The other path may go through another board.
  expect joins_after([wire("main:SDA", "sensor:SDA"), cut("main:data")], "main:SDA", "main:J1.2")
}

test "a cut can be mended, and each of two wires comes off by itself" {
  expect joins_after([cut("main:data"), mend("main:data")], "main:SDA", "sensor:SDA")

  twice = wire("main:TP", "main:5V")
  expect joins_after([twice, twice, unwire(1)], "main:TP", "main:5V")
  expect not joins_after([twice, twice, unwire(2), unwire(1)], "main:TP", "main:5V")
}

test "a new cable takes the old one's place, whichever way round it goes" {
  swapped = plug("sensor:J1", "main:J1", [(3, 1)])
  expect joins_after([swapped], "sensor:GND", "main:3V3")
  expect not joins_after([swapped], "sensor:VDD", "main:3V3")
  expect not joins_after([unplug(each("main:J1", "sensor:J1"))], "sensor:VDD", "main:3V3")
}

test "a change that can't have been made is refused" {
  (changes, kind) = each<(List<Change>, mistakes.Kind)>(
    ([cut("main:nothing")], :unknown_track),
    ([mend("main:nothing")], :unknown_track),
    ([cut("main:data"), cut("main:data")], :already_cut),
    ([mend("main:data")], :not_cut),
    ([wire("main:TP", "TP")], :unknown_pin),
    ([wire("main:TP", "main:TP")], :same_ends),
    ([cut("main:data"), unwire(1)], :no_such_wire),
    ([wire("main:TP", "main:5V"), unwire(1), unwire(1)], :no_such_wire),
    ([plug("main:J1", "sensor:J1", [(1, 4)])], :unknown_position),
    ([unplug("main:J2")], :unknown_connector),
    ([unplug("main:J1"), unplug("sensor:J1")], :no_cable),
  )
  expect wiring_after(changes) fails Mistake(mistake) and mistake.kind == kind
}

test "a replay stops at the first entry that's impossible, even if a later one undoes it" {
  log = [wire("main:TP", "main:5V"), cut("main:probe"), mend("main:probe"), unwire(2)]
  expect Wiring.replay(sample_layout(), log) fails Misfit { number: 2 }
  expect Wiring.replay(sample_layout(), log[1..]) fails Misfit { number: 1 }
  expect Wiring.replay(sample_layout(), log[..1]).change_count == 1
}

test "a log fits another design as far as a plain model can do its work there" (
  first: Blueprint,
  second: Blueprint,
  jobs: List<Work>,
) {
  var original = Bench(first), moved = Bench(second)
  done = jobs.filter(work => original.perform(work))
  log = done.map(work => json.decode<Change>(work.body()))
  layout = Layout.of(samples.hardware_in(second.body("Bench")))
  if done.find_where(work => not moved.perform(work)) is some(at) {
    expect Wiring.replay(layout, log) fails Misfit(misfit) and misfit.number == at + 1
  } else {
    expect Wiring.replay(layout, log).change_count == log.size
  }
}

fn expect_as_modeled(design: Blueprint, jobs: [Work]) {
  layout = Layout.of(samples.hardware_in(design.body("Bench")))
  var wiring = Wiring.as_built(layout), model = Bench(design)
  for work in jobs {
    change = json.decode<Change>(work.body())
    if model.perform(work) {
      wiring.apply(layout, change)
    } else {
      expect wiring.apply(layout, change) fails Mistake(_)
    }

    circuit = wiring.circuit(layout)
    pins = design.pins()
    for a in pins {
      reached = model.distances(a)
      for b in pins {
        expect circuit.joins(layout.pin(a), layout.pin(b)) == reached.has(b)
      }
    }
  }
}

test "a unit's wiring agrees with a plain model" (design: Blueprint, jobs: List<Work>) {
  expect_as_modeled(each(design, bench.sample), jobs)
}

test "a cable that's moved between connectors displaces those at both of its ends" {
  moved = bench.Cable { from: each(0, 1, 2, 3), to: each(0, 1, 2, 3), shape: each(bench.Shape.all) }
  expect_as_modeled(bench.sample, [
    :plug(bench.Cable { from: 0, to: 3, shape: :crossed }),
    :plug(moved),
  ])
}
