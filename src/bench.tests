// A slow, plain model of one unit, written from the spec. It calls none of the server's code.
import json

// There are eight pins, "b:0" to "b:7". Connector "b:Jn" has pins 2n and 2n + 1.
pub const design_json: Str = embed "../test/bench.json"

const track_ends: List<(Int, Int)> = [(0, 2), (2, 4), (4, 0), (1, 5)]
pub const nets: List<(Text, List<Int>)> = [("A", [0, 2, 4, 6]), ("B", [1, 5, 7])]
pub const supplies: List<(Text, Int)> = [("5V", 0), ("5V", 6), ("3V3", 1), ("12V", 3)]

pub type Pin = Int where 0 <= it < 8
pub type OneOfFour = Int where 0 <= it < 4
pub type Number = Int where 1 <= it <= 4

pub type Work =
  | cut(OneOfFour)
  | mend(OneOfFour)
  | wire(Pin, Pin)
  | unwire(Number)
  | plug(OneOfFour, OneOfFour, Bool)
  | unplug(OneOfFour)

pub fn Work.body(self) -> Text {
  entry = json.object()
  match self {
    :cut(track) => entry.text("kind", "cut_track").text("track", "b:T{track}").finish()
    :mend(track) => entry.text("kind", "mend_track").text("track", "b:T{track}").finish()
    :wire(a, b) => entry.text("kind", "add_wire").text("from", "b:{a}").text("to", "b:{b}").finish()
    :unwire(number) => entry.text("kind", "remove_wire").int("wire", number).finish()
    :unplug(at) => entry.text("kind", "remove_cable").text("connector", "b:J{at}").finish()
    :plug(a, b, is_crossed) => {
      conductors: List<(Int, Int)> = if is_crossed { [(1, 2), (2, 1)] } else { [(1, 1), (2, 2)] }
      cable = entry.text("kind", "swap_cable").text("name", "cable")
      cable.text("from", "b:J{a}").text("to", "b:J{b}").put("conductors", conductors).finish()
    }
  }
}

pub type Bench {
  done: Int = 0,
  cut: List<Int> = [],
  wires: List<(Int, Int, Int)> = [],
  cables: List<(Int, Int, Bool)> = [(2, 3, false)],
}

pub fn Bench.new() -> Bench { Bench {} }

// Returns false, and does nothing, if the work is impossible.
pub fn Bench.perform(edit self, work: Work) -> Bool {
  match work {
    :cut(track) if not @cut.has(track) => @cut.push(track)
    :mend(track) if @cut.has(track) => @cut.retain(other => other != track)
    :wire(a, b) if a != b => @wires.push((@done + 1, a, b))
    :unwire(number) if @wires.any(wire => wire.0 == number) =>
      @wires.retain(wire => wire.0 != number)
    :unplug(at) if @cables.any(cable => cable.0 == at or cable.1 == at) => @pull(at)
    :plug(a, b, is_crossed) if a != b => {
      @pull(a)
      @pull(b)
      @cables.push((a, b, is_crossed))
    }
    else => return false
  }

  @done += 1
  true
}

fn Bench.pull(edit self, at: Int) { @cables.retain(cable => cable.0 != at and cable.1 != at) }

// Whether one piece of metal touches both pins.
pub fn Bench.touches(self, a: Int, b: Int) -> Bool {
  var ends = @wires.map(wire => (wire.1, wire.2))
  for track, pair in track_ends {
    if not @cut.has(track) { ends.push(pair) }
  }

  for (from, to, is_crossed) in @cables {
    for side in 0..2 {
      ends.push((2 * from + side, 2 * to + if is_crossed { 1 - side } else { side }))
    }
  }

  ends.has((a, b)) or ends.has((b, a))
}

pub fn Bench.beeps(self, a: Int, b: Int) -> Bool {
  var live: List<Int> = [a], at = 0
  while at < live.size {
    for pin in 0..8 {
      if not live.has(pin) and @touches(live[at], pin) { live.push(pin) }
    }

    at += 1
  }

  live.has(b)
}
