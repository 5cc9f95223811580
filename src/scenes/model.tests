// The server against the plain model of ../bench.tests, by way of ../workshop.tests.
import ../bench { Blueprint, Purpose, Work }
import ../main
import ../workshop { Action, Design, Which, Workshop }
import ./harness { admin, with_server }

with main

fn expect_as_modeled(designs: [Blueprint; 2], actions: [Action]) {
  with_server(() => {
    var workshop = Workshop(admin(), designs)
    for action in actions { workshop.perform(action) }
    workshop.inspect()
  })
}

// Each round has a change and one other action. It's an array, so that no run is nearly empty.
test "units agree with a plain model, whatever is done to them" (
  designs: [Blueprint; 2],
  rounds: [(Which, Work, Action); 16],
) {
  set_time_limit(5m)
  expect_as_modeled(designs, rounds.flat_map(((which, work, action)) => [
    :work(which, work),
    action,
  ]))
}

// The three units start out differently, so that their comparisons have pages to leave unread.
test "a comparison's pages are all of one moment, whatever is done between them" (
  rounds: [(Which, Which, Action, Which, Work); 4],
) {
  set_time_limit(5m)
  rewiring: List<Action> = [:work(0, :wire(0, 3)), :work(1, :unplug(1))]
  actions = rounds.flat_map(((which, other, action, changed, work)) => [
    Action.compare(which, other, 1),
    action,
    :work(changed, work),
  ])

  expect_as_modeled([bench.sample, bench.sample], rewiring + actions)
}

// This doesn't leave any kind of change or action to chance.
test "units agree with a plain model through every kind of change" {
  other = Blueprint { ..bench.sample, has_fifth_pin: [false, true], is_entered_backwards: true }
  clashing = Purpose { ..bench.sample.purpose, supplies: [0, 0, 7, 1] }
  expect_as_modeled(
    [bench.sample, other],
    [
      :mark(0),
      :mark(1),
      :mark(2),

      // The ring outlasts one cut. A second splits it, until the first is mended.
      :work(0, :cut(0)),
      :probe(0, 0),
      :work(0, :cut(1)),
      :compare(0, 1, 2),
      :work(0, :mend(0)),
      :work(0, :mend(0)),

      // A wire shorts two supplies by way of the cable, and so does a crossed cable.
      :work(1, :wire(8, 7)),
      :work(1, :unplug(2)),
      :work(1, :unplug(1)),
      :work(1, :unwire(1)),
      :work(1, :plug(bench.Cable { from: 2, to: 1, shape: :crossed })),
      :crash,
      :mark(1),
      :work(1, :plug(bench.Cable { from: 1, to: 3, shape: :straight })),

      // A path may run through a pin that the other unit doesn't have.
      :work(2, :wire(4, 1)),
      :work(2, :wire(9, 1)),
      :work(2, :wire(9, 0)),
      :compare(2, 0, 1),
      :work(2, :unwire(2)),

      // Going back to the first supplies doesn't bring back the marks that were made under them.
      :resend(0, 1),
      :revise(0, clashing, 2),
      :mark(0),
      :revise(0, bench.sample.purpose, 3),
      :mark(0),
      :withdraw(2),
      :withdraw(2),

      // Nor does it bring back their revision, so an edit that names that is still stale.
      :revise_from(0, 1, clashing, 4),
      :revise_from(0, 4, clashing, 5),
      :revise_from(0, 0, clashing, 6),
      :revise_from(0, 2, none, 7),
      :revise_from(2, 3, clashing, 8),
      :revise_from(0, 3, clashing, 9),
    ],
  )
}

test "units agree with a plain model through reworks of every kind of step" {
  (crossed, forked) = (
    bench.Cable { from: 1, to: 2, shape: :crossed },
    bench.Cable { from: 3, to: 2, shape: :forked },
  )
  expect_as_modeled(
    [bench.sample, bench.sample],
    [
      :work(1, :cut(1)),
      :mark(0),
      :compare(0, 1, 1),

      // The first makes a short on both units. The second is impossible on unit 1.
      :rework(0, [:wire(3, 4), :cut(0), :wire(5, 4)]),
      :rework(0, [:unwire(4, 3), :cut(1), :mend(0)]),
      :crash,
      :rework(0, [:wire(4, 5), :unwire(4, 5), :plug(crossed)]),
      :rework(0, [:unwire(4, 5), :plug(crossed), :plug(forked)]),
      :revise(0, Purpose { ..bench.sample.purpose, supplies: [0, 0, 7, 1] }, 1),
      :rework(0, [:unplug(2), :wire(3, 5), :plug(crossed)]),
      :work(1, :unplug(1)),

      // The first of these is in place as built, and the last wires a pin to itself.
      :rework(2, [:cut(0), :mend(0), :unplug(0)]),
      :rework(2, [:cut(0), :unplug(2), :unplug(1)]),
      :rework(2, [:cut(0), :unplug(2), :wire(3, 3)]),
    ],
  )
}

// The two designs have the same tracks, so that a move often fits and isn't nearly always refused.
test "units agree with a plain model as they're moved between revisions of a board" (
  revision: Blueprint,
  rounds: [(Which, Work, Action, Which, Design); 6],
) {
  set_time_limit(5m)
  actions = rounds.flat_map(((which, work, action, moved, design)) => [
    Action.work(which, work),
    action,
    :compare(which, moved, 1),
    :move(moved, design),
  ])

  expect_as_modeled([bench.sample, Blueprint { ..revision, tracks: bench.sample.tracks }], actions)
}

test "units agree with a plain model through moves that fit and moves that don't" {
  // It has no pin 4, and so only one of board a's tracks, which has other ends.
  other = Blueprint {
    ..bench.sample,
    has_fifth_pin: [false, true],
    is_entered_backwards: true,
    tracks: [(0, 1), (2, 4), (4, 0), (0, 2), (1, 3), (0, 0)],
    cable: bench.Cable { from: 0, to: 3, shape: :straight },
  }

  expect_as_modeled(
    [bench.sample, other],
    [
      // The other design's first track makes a short. The rework's second step bars the way back.
      :mark(0),
      :compare(0, 2, 1),
      :move(0, 0),
      :move(0, 1),
      :work(0, :cut(0)),
      :rework(0, [:wire(3, 5), :unplug(3), :unwire(5, 3)]),
      :move(0, 0),

      // The wire and the unplugging only fit the design that they were logged on.
      :work(1, :wire(3, 4)),
      :work(1, :unwire(1)),
      :move(1, 1),
      :work(2, :cut(3)),
      :move(2, 0),
      :work(2, :unplug(1)),
      :move(2, 1),

      // A design's edits reach the units that it has now.
      :crash,
      :revise(0, Purpose { ..bench.sample.purpose, supplies: [0, 0, 7, 1] }, 1),
      :revise(2, Purpose { ..bench.sample.purpose, supplies: [3, 3, 8, 1] }, 2),
    ],
  )
}
