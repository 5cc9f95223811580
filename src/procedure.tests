import ./bench { Bench, Blueprint }
import ./refusals
import ./samples
import ./wiring { Change }

// Board a has the connectors J0 and J1, and so has b. As built, "straight" runs from a:J1 to b:J0.
fn bench_layout() -> Layout { Layout.of(samples.hardware_in(bench.sample.body("Bench"))) }

fn cut(track: Text) -> Step { :cut_track(AtTrack { track }) }
fn mend(track: Text) -> Step { :mend_track(AtTrack { track }) }
fn wire(from: Text, to: Text) -> Step { :add_wire(Ends { from, to }) }
fn unwire(from: Text, to: Text) -> Step { :remove_wire(Ends { from, to }) }
fn unplug(connector: Text) -> Step { :remove_cable(AtConnector { connector }) }

fn plug(
  name: hardware.Name,
  from: Text,
  to: Text,
  conductors: hardware.Conductors = [(1, 1)],
) -> Step {
  :swap_cable(Cable { name, from, to, conductors })
}

// Any step but a `remove_wire` is written just as its change is.
fn is_in_place_after(by_hand: [Step], steps: [Step]) -> Bool {
  layout = bench_layout()
  log = by_hand.map(step => json.decode<Change>(json.encode(step)))
  is_in_place(steps, layout, Wiring.replay(layout, log))
}

test "the last step to name a track or a pair of pins says how it's left" {
  expect is_in_place_after([], [cut("a:T0"), mend("a:T0")])
  expect not is_in_place_after([cut("a:T0")], [cut("a:T0"), mend("a:T0")])
  expect not is_in_place_after([], [cut("a:T0"), mend("a:T1")])
  expect is_in_place_after([], [wire("a:0", "a:1"), unwire("a:1", "a:0")])
  expect not is_in_place_after([], [wire("a:0", "a:1"), unwire("a:0", "a:2")])
}

test "a pair of pins has a wire if it has one or more, either way round, and not for a track" {
  expect is_in_place_after([wire("a:1", "a:0"), wire("a:1", "a:0")], [wire("a:0", "a:1")])
  expect is_in_place_after([wire("a:0", "a:1")], [wire("a:0", "a:1"), wire("a:0", "a:1")])
  expect not is_in_place_after([], [wire("a:0", "a:2")])
}

test "a cable is known by its name and the pins that it links" {
  wanted = [plug("x", "a:J0", "b:J1", [(1, 1), (1, 2)])]
  expect is_in_place_after([plug("x", "a:J0", "b:J1", [(1, 2), (1, 1)])], wanted)
  expect is_in_place_after([plug("x", "b:J1", "a:J0", [(1, 1), (2, 1)])], wanted)
  for other in [
    plug("y", "a:J0", "b:J1", [(1, 1), (1, 2)]),
    plug("x", "b:J1", "a:J0", [(1, 1), (1, 2)]),
    plug("x", "a:J0", "b:J0", [(1, 1), (1, 2)]),
    plug("x", "a:J0", "b:J1", [(1, 1)]),
    plug("x", "a:J0", "b:J1", [(1, 1), (1, 2), (2, 2)]),
  ] {
    expect not is_in_place_after([other], wanted)
  }
}

test "a cable with no conductors still has a name, and fills both of its connectors" {
  blank = plug("blank", "a:J0", "b:J1", [])
  expect is_in_place_after([blank], [blank]) and not is_in_place_after([], [blank])
  expect not is_in_place_after([plug("other", "a:J0", "b:J1", [])], [blank])
  expect not is_in_place_after([plug("blank", "a:J0", "a:J1", [])], [blank])
  expect not is_in_place_after([blank], [unplug("b:J1")])
}

test "a cable that a later step displaces leaves its other connector empty" {
  (first, second) = (plug("x", "a:J0", "a:J1"), plug("y", "a:J1", "b:J1"))
  expect is_in_place_after([second], [first, second])
  expect not is_in_place_after([second, plug("z", "a:J0", "b:J0")], [first, second])
  expect is_in_place_after([unplug("b:J0")], [first, unplug("a:J0")])
  expect not is_in_place_after([], [first, unplug("a:J0")])
}

test "the far end of a displaced cable isn't named, so it may hold anything" {
  swap = plug("x", "a:J0", "a:J1")
  expect is_in_place_after([swap, plug("z", "b:J0", "b:J1")], [swap])
}

// ## Against a plain model

fn as_sent(steps: [bench.Step]) -> List<Step> { steps.map(step => json.decode<Step>(step.body())) }

// Those of `steps` that can be done in turn.
fn possible_steps(model: Bench, steps: [bench.Step]) -> List<bench.Step> {
  var after = copy model, kept = List<bench.Step>()
  for step in steps {
    if after.obstacle(step) is not none { continue }
    after.force(step)
    kept.push(step)
  }

  kept
}

// Each round is a rework. After each, all of them are looked for in the unit.
test "reworks agree with a plain model" (drawn: Blueprint, rounds: [[bench.Step; 5]; 8]) {
  (design, is_weeded) = (each(drawn, bench.sample), each(true, false))
  layout = Layout.of(samples.hardware_in(design.body("Bench")))
  var wiring = Wiring.as_built(layout), model = Bench(design), entered = List<List<bench.Step>>()
  for round in rounds {
    if round.find_where(step => not design.takes(step)) is some(at) {
      expect check(as_sent(round), layout) fails FaultyStep(faulty) and faulty.number == at + 1
    }

    sound = round.filter(step => design.takes(step))
    steps = if is_weeded { possible_steps(model, sound) } else { sound }
    sent = as_sent(steps)
    check(sent, layout)
    match model.attempt(steps) {
      :impossible(code, number) => {
        expect carry_out(sent, layout, wiring) fails FaultyStep(faulty)
          and faulty.number == number
          and refusals.faulty_step(faulty).client_code() == code
      }
      :done(expected) => {
        pairs = touched_pairs(sent, layout, wiring)
        expect pairs == expected.pairs.map(((a, b)) => (layout.pin(a), layout.pin(b)))
        outcome = carry_out(sent, layout, wiring)
        expect outcome.changes.map(change => json.encode(change)) == expected.entries
        expect is_in_place(sent, layout, outcome.wiring)
        wiring = outcome.wiring
        model = expected.after
      }
    }

    entered.push(steps)
    for earlier in entered {
      for count in 1..=earlier.size {
        some_steps = earlier[..count]
        expect is_in_place(as_sent(some_steps), layout, wiring) == model.has_in_place(some_steps)
      }
    }
  }
}
