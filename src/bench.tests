// A slow, plain model of designs and units, written from the spec. It calls none of the server's
// code.
import json { Json }
import random

// ## Designs

// There are two boards, "a" and "b". Each has pins "0" to "3" and perhaps "4", connectors "J0" and
// "J1" on the first four of those, and up to three tracks. These number them over both boards.
pub type Pin = Int where 0 <= it < 10
pub type Connector = Int where 0 <= it < 4
pub type Track = Int where 0 <= it < 6

const boards: List<Text> = ["a", "b"]

pub fn pin_name(pin: Int) -> Text { "{boards[pin / 5]}:{pin % 5}" }
fn connector_name(connector: Int) -> Text { "{boards[connector / 2]}:J{connector % 2}" }
fn track_name(track: Int) -> Text { "{boards[track / 3]}:T{track % 3}" }

fn pin_at(connector: Int, position: Int) -> Int {
  connector / 2 * 5 + connector % 2 * 2 + position - 1
}

pub type Shape = straight | crossed | forked

table conductors(shape: Shape) -> List<(Int, Int)> {
  :straight => [(1, 1), (2, 2)]
  :crossed  => [(1, 2), (2, 1)]
  :forked   => [(1, 1), (1, 2)]
}

pub data Cable { from: Connector, to: Connector, shape: Shape }

data SentCable is Json { name: Text, from: Text, to: Text, conductors: List<(Int, Int)> }

fn Cable.sent(self) -> SentCable {
  SentCable {
    name: @shape.name,
    from: connector_name(@from),
    to: connector_name(@to),
    conductors: conductors(@shape),
  }
}

pub type Net = power | signal | clock
pub type OnBoard = Int where 0 <= it < 5

// `supplies` has two pins for 5V, and one each for 3V3 and 12V.
pub data Purpose { nets: [Net?; 10], supplies: [Pin; 4] }

const supply_names: List<Text> = ["5V", "5V", "3V3", "12V"]

// Anything here that a design can't have, such as a track to a missing pin, is left out of it.
pub data Blueprint {
  has_fifth_pin: [Bool; 2],
  is_entered_backwards: Bool,
  tracks: [(OnBoard, OnBoard); 6],
  cable: Cable,
  purpose: Purpose,
}

// Board a has a ring of tracks. As built, its nets are whole, and no supplies are joined.
pub const sample = Blueprint {
  has_fifth_pin: [true, false],
  is_entered_backwards: false,
  tracks: [(0, 2), (2, 4), (4, 0), (0, 2), (1, 3), (0, 0)],
  cable: Cable { from: 1, to: 2, shape: :straight },
  purpose: Purpose {
    nets: [:power, none, :power, :signal, :power, :power, :signal, :power, :signal, none],
    supplies: [0, 7, 3, 1],
  },
}

// In the order that they're entered.
pub fn Blueprint.pins(self) -> List<Text> {
  all = List.filled_by(10, pin => pin).filter(pin => pin % 5 < 4 or @has_fifth_pin[pin / 5])
  (if @is_entered_backwards { all.reversed() } else { all }).map(pin => pin_name(pin))
}

fn Blueprint.track(self, track: Int) -> Metal? {
  (first_pin, ends) = (track / 3 * 5, @tracks[track])
  (from, to) = (pin_name(first_pin + ends.0), pin_name(first_pin + ends.1))
  if not @can_join(from, to) { return none }
  Metal { from, to, via: :track(track_name(track)) }
}

fn Blueprint.can_join(self, a: Text, b: Text) -> Bool {
  a != b and @pins().has(a) and @pins().has(b)
}

fn Blueprint.cables(self) -> List<Cable> {
  if @cable.from == @cable.to { [] } else { [@cable] }
}

pub fn Blueprint.net_of(self, name: Str) -> Text? {
  pin = try List.filled_by(10, pin => pin_name(pin)).find_where(other => other == name)
  @purpose.nets[pin].map(net => copy net.name)
}

pub fn Blueprint.supply_of(self, name: Str) -> Text? {
  supply_names[try @purpose.supplies.find_where(pin => pin_name(pin) == name)]
}

data SentPins is Json { name: Text, pins: List<Text> }
data SentTrack is Json { name: Text, from: Text, to: Text }
data SentIntent is Json { nets: List<SentPins>, supplies: List<SentPins> }

data SentBoard is Json {
  name: Text,
  pins: List<Text>,
  connectors: List<SentPins>,
  tracks: List<SentTrack>,
}

fn Blueprint.gather(self, name_of: fn(Str) -> Text?) -> List<SentPins> {
  @pins()
    .group_by(pin => name_of(pin))
    .filter_map((name, pins) => SentPins { name: try name, pins })
}

fn Blueprint.intent(self) -> SentIntent {
  SentIntent { nets: @gather(pin => @net_of(pin)), supplies: @gather(pin => @supply_of(pin)) }
}

pub fn Blueprint.has_intent_of(self, other: Blueprint) -> Bool {
  @pins().all(pin => @net_of(pin) == other.net_of(pin) and @supply_of(pin) == other.supply_of(pin))
}

// `seed` chooses the order of the nets, the supplies and their pins, none of which means anything.
pub fn Blueprint.edit_body(self, revision: Int, seed: u8) -> Text {
  var intent = @intent(), rng = random.new(seed)
  shuffle(edit intent.nets, edit rng)
  shuffle(edit intent.supplies, edit rng)
  json.object()
    .int("revision", revision)
    .put("nets", intent.nets)
    .put("supplies", intent.supplies)
    .finish()
}

fn shuffle(edit groups: List<SentPins>, edit rng: random.Rng) {
  rng.shuffle(edit groups)
  for edit group in groups { rng.shuffle(edit group.pins) }
}

fn Blueprint.board(self, board: Int) -> SentBoard {
  SentBoard {
    name: boards[board],
    pins: @pins().filter_map(pin => copy pin.strip_prefix("{boards[board]}:")),
    connectors: [
      SentPins { name: "J0", pins: ["0", "1"] },
      SentPins { name: "J1", pins: ["2", "3"] },
    ],
    tracks: [0, 1, 2].filter_map(n => {
      metal = try @track(3 * board + n)
      SentTrack { name: "T{n}", from: metal.from[2..], to: metal.to[2..] }
    }),
  }
}

pub fn Blueprint.body(self, name: Str) -> Text {
  order = if @is_entered_backwards { [1, 0] } else { [0, 1] }
  hardware = json.object()
    .put("boards", order.map(board => @board(board)))
    .put("cables", @cables().map(cable => cable.sent()))
  json.object().text("name", name).object("hardware", hardware).put("intent", @intent()).finish()
}

// ## Units

pub type Number = Int where 1 <= it <= 4

pub type Work =
  | cut(Track)
  | mend(Track)
  | wire(Pin, Pin)
  | unwire(Number)
  | plug(Cable)
  | unplug(Connector)

pub fn Work.body(self) -> Text {
  entry = json.object()
  match self {
    :cut(track) => entry.text("kind", "cut_track").text("track", track_name(track)).finish()
    :mend(track) => entry.text("kind", "mend_track").text("track", track_name(track)).finish()
    :wire(a, b) =>
      entry.text("kind", "add_wire").text("from", pin_name(a)).text("to", pin_name(b)).finish()
    :unwire(number) => entry.text("kind", "remove_wire").int("wire", number).finish()
    :unplug(at) => entry.text("kind", "remove_cable").text("connector", connector_name(at)).finish()
    :plug(cable) => json.encode(cable.sent()).replace(`{"name"`, `{"kind":"swap_cable","name"`)
  }
}

pub type Via = track(Text) | wire(Int) | cable(Text)
pub data Metal { from: Text, to: Text, via: Via }
pub Metal is Json

pub type Bench {
  pub design: Blueprint,
  done: Int = 0,
  cut: List<Int> = [],
  wires: List<Metal> = [],
  cables: List<Cable>,
}

pub fn Bench.new(design: Blueprint) -> Bench { Bench { design, cables: design.cables() } }

// Returns false, and does nothing, if the work is impossible.
pub fn Bench.perform(edit self, work: Work) -> Bool {
  match work {
    :cut(track) if @design.track(track) is not none and not @cut.has(track) => @cut.push(track)
    :mend(track) if @cut.has(track) => @cut.retain(other => other != track)
    :wire(a, b) if @design.can_join(pin_name(a), pin_name(b)) =>
      @wires.push(Metal { from: pin_name(a), to: pin_name(b), via: :wire(@done + 1) })
    :unwire(number) if @wires.any(wire => wire.via == :wire(number)) =>
      @wires.retain(wire => wire.via != :wire(number))
    :unplug(at) if @cables.any(cable => cable.from == at or cable.to == at) => @pull(at)
    :plug(cable) if cable.from != cable.to => {
      @pull(cable.from)
      @pull(cable.to)
      @cables.push(cable)
    }
    else => return false
  }

  @done += 1
  true
}

fn Bench.pull(edit self, at: Int) { @cables.retain(cable => cable.from != at and cable.to != at) }

// Every track, wire and conductor that's present.
pub fn Bench.metal(self) -> List<Metal> {
  var found = copy @wires
  for track in 0..6 {
    if @design.track(track) is some(metal) and not @cut.has(track) { found.push(metal) }
  }

  for cable in @cables {
    for (near, far) in conductors(cable.shape) {
      (from, to) = (pin_name(pin_at(cable.from, near)), pin_name(pin_at(cable.to, far)))
      found.push(Metal { from, to, via: :cable(cable.shape.name) })
    }
  }

  found
}

// The fewest pieces of metal that lead from `pin` to each pin that it beeps with.
pub fn Bench.distances(self, pin: Text) -> Map<Text, Int> {
  metal = @metal()
  var found = Map.of_pairs([(copy pin, 0)])
  for distance in 0..10 {
    for piece in metal {
      if found.get(piece.from) == distance { _ = found.get_or_insert(piece.to, distance + 1) }
      if found.get(piece.to) == distance { _ = found.get_or_insert(piece.from, distance + 1) }
    }
  }

  found
}

pub fn Bench.beeps(self, a: Text, b: Text) -> Bool { @distances(a).has(b) }

// ## Reworks

// Steps wire only three pins, so that one often removes what another has added.
pub type NearPin = Int where 3 <= it <= 5

pub type Step =
  | cut(Track)
  | mend(Track)
  | wire(NearPin, NearPin)
  | unwire(NearPin, NearPin)
  | plug(Cable)
  | unplug(Connector)

pub fn Step.body(self) -> Text {
  match self {
    :cut(track) => Work.cut(track).body()
    :mend(track) => Work.mend(track).body()
    :wire(a, b) => Work.wire(a, b).body()
    :unwire(a, b) => Work.wire(a, b).body().replace("add_wire", "remove_wire")
    :plug(cable) => Work.plug(cable).body()
    :unplug(at) => Work.unplug(at).body()
  }
}

pub fn Blueprint.takes(self, step: Step) -> Bool {
  match step {
    :cut(track) | :mend(track) => @track(track) is not none
    :wire(a, b) | :unwire(a, b) => @can_join(pin_name(a), pin_name(b))
    :plug(cable) => cable.from != cable.to
    :unplug(_) => true
  }
}

fn Metal.runs_between(self, a: Int, b: Int) -> Bool {
  Set.of([@from, @to]) == Set.of([pin_name(a), pin_name(b)])
}

fn Bench.wires_between(self, a: Int, b: Int) -> List<Metal> {
  @wires.filter(wire => wire.runs_between(a, b))
}

// Returns the code that a step is refused with, if it's impossible.
pub fn Bench.obstacle(self, step: Step) -> Text? {
  match step {
    :cut(track) if @cut.has(track) => "already_cut"
    :mend(track) if not @cut.has(track) => "not_cut"
    :unwire(a, b) if @wires_between(a, b).size == 0 => "no_such_wire"
    :unwire(a, b) if @wires_between(a, b).size > 1 => "ambiguous_wire"
    :unplug(at) if @cable_in(at) is none => "no_cable"
    else => none
  }
}

// Leaves things as the step would, even if it's impossible because they already are.
pub fn Bench.force(edit self, step: Step) {
  match step {
    :cut(track) => _ = @perform(:cut(track))
    :mend(track) => _ = @perform(:mend(track))
    :wire(a, b) => _ = @perform(:wire(a, b))
    :plug(cable) => _ = @perform(:plug(cable))
    :unplug(at) => _ = @perform(:unplug(at))
    :unwire(a, b) => {
      @wires.retain(wire => not wire.runs_between(a, b))
      @done += 1
    }
  }
}

// The name of the cable in a connector, and the pins that it links.
fn Bench.cable_in(self, at: Int) -> (Text, List<List<Int>>)? {
  cable = try @cables.first_where(cable => cable.from == at or cable.to == at)
  links = conductors(cable.shape)
    .map(((near, far)) => { [pin_at(cable.from, near), pin_at(cable.to, far)].sorted() })

  (copy cable.shape.name, links.sorted())
}

// Whether forcing every step would make no difference to anything that they name.
pub fn Bench.has_in_place(self, steps: [Step]) -> Bool {
  var left = copy self
  for step in steps { left.force(step) }
  steps.all(step => match step {
    :cut(track) | :mend(track) => @cut.has(track) == left.cut.has(track)
    :wire(a, b) | :unwire(a, b) =>
      @wires_between(a, b).is_empty() == left.wires_between(a, b).is_empty()
    :plug(cable) => [cable.from, cable.to].all(at => @cable_in(at) == left.cable_in(at))
    :unplug(at) => @cable_in(at) == left.cable_in(at)
  })
}

// The log's entries for a rework, the pairs to measure, and the unit afterwards.
pub data Reworked { entries: List<Text>, pairs: List<(Text, Text)>, after: Bench }
pub type Attempt = done(Reworked) | impossible(Text, Int)

pub fn Bench.attempt(self, steps: [Step]) -> Attempt {
  var after = copy self, entries = List<Text>(), touched = List<Metal>()
  for at, step in steps {
    if after.obstacle(step) is some(code) { return :impossible(code, at + 1) }
    entries.push(after.entry_for(step))

    // Two cables may have the same conductors, so the old ones are seen to come out first.
    var between = copy after
    if step is :plug(cable) {
      between.pull(cable.from)
      between.pull(cable.to)
    }

    touched.append(metal_in_just_one(after, between))
    after.force(step)
    touched.append(metal_in_just_one(between, after))
  }

  pins = @design.pins()
  var pairs = List<(Text, Text)>()
  for at, a in pins {
    for b in pins[at + 1..] {
      if touched.any(metal => Set.of([metal.from, metal.to]) == Set.of([a, b])) {
        pairs.push((a, b))
      }
    }
  }

  :done(Reworked { entries, pairs, after })
}

fn Bench.entry_for(self, step: Step) -> Text {
  :unwire(a, b) = step else return step.body()
  :wire(number) = @wires_between(a, b)[0].via else panic("it's a wire")
  json.object().text("kind", "remove_wire").int("wire", number).finish()
}

fn metal_in_just_one(one: Bench, other: Bench) -> List<Metal> {
  (first, second) = (one.metal(), other.metal())
  first.filter(metal => not second.has(metal)) + second.filter(metal => not first.has(metal))
}

// ## Moves

// What one entry of a log did.
pub type Job = by_hand(Work) | by_rework(Step)
pub type Rebuild = fits(Bench) | refused_at(Int)

// Builds a new unit of this design, and does each job to it in turn.
pub fn Blueprint.rebuild(self, jobs: [Job]) -> Rebuild {
  var unit = Bench(self)
  for at, job in jobs {
    match job {
      :by_hand(work) => if not unit.perform(work) { return :refused_at(at + 1) }
      :by_rework(step) => {
        if not @takes(step) or unit.obstacle(step) is not none { return :refused_at(at + 1) }
        unit.force(step)
      }
    }
  }

  :fits(unit)
}
