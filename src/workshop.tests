// Does the same work on a running server and on the plain model, and expects the two to agree.
import json { Json }
import server/scenarios { TestClient }
import ./bench { Bench, Blueprint, Metal, Work }

// Units 0 and 1 are of the first design, and unit 2 is of the second.
pub type Which = Int where 0 <= it < 3

type Unit { path: Text, serial: Text, model: Bench }

pub type Workshop { client: TestClient, units: List<Unit> }

pub fn Workshop.new(take client: TestClient, designs: [Blueprint; 2]) -> Workshop {
  for at, design in designs {
    expect client.post("/designs", design.body("D{at}")).status() == 201
  }

  var units = List<Unit>()
  for which in 0..3 {
    (serial, design) = ("P{which}", which / 2)
    body = json.object().text("serial", serial).int("design_id", design + 1).finish()
    path = "/units/{client.post("/units", body).int_at("id")}"
    units.push(Unit { path, serial, model: Bench(designs[design]) })
  }

  Workshop { client, units }
}

pub fn Workshop.work(edit self, which: Which, work: Work) {
  status = @client.post("{@units[which].path}/changes", work.body()).status()
  if not @units[which].model.perform(work) {
    expect status is 400 | 409
    return
  }

  expect status == 201 and not @is_ready(which)
  @expect_reports(which)
  @mark(which)
}

// ## Reports

data SeenJoin is Json { nets: List<Text>, pins_in_no_net: List<Text>, links: List<Metal> }
data SeenBreak is Json { net: Text, pieces: List<List<Text>> }

// Splits `pins` into those that beep with each other.
fn pieces(model: Bench, pins: [Text]) -> List<List<Text>> {
  var found = List<List<Text>>()
  for a in pins {
    reached = model.distances(a)
    _ = found.push_unique(pins.filter(b => reached.has(b)))
  }

  found
}

// A join's links may come in any order.
fn in_order(links: [Metal]) -> List<Metal> { links.sorted_by(link => json.encode(link)) }

fn accidental_joins(model: Bench) -> List<SeenJoin> {
  design = model.design
  stray = model.metal().filter(link => {
    design.net_of(link.from) is none or design.net_of(link.from) != design.net_of(link.to)
  })

  joins = pieces(model, design.pins()).map(group => SeenJoin {
    nets: Set.of(group.filter_map(pin => design.net_of(pin))).keys(),
    pins_in_no_net: group.filter(pin => design.net_of(pin) is none),
    links: in_order(stray.filter(link => group.has(link.from))),
  })

  joins.filter(join => join.nets.size + join.pins_in_no_net.size > 1)
}

fn missing_joins(model: Bench) -> List<SeenBreak> {
  nets = model.design.pins().group_by(pin => model.design.net_of(pin))
  split = nets.filter_map((net, pins) => SeenBreak { net: try net, pieces: pieces(model, pins) })
  split.filter(net => net.pieces.size > 1)
}

fn Workshop.expect_reports(self, which: Which) {
  Unit { path, model, .. } = @units[which]
  expect @client.get("{path}/groups").json_at("groups")
    == json.encode(pieces(model, model.design.pins()))

  found = @client.get("{path}/faults")
  joins = json.decode<List<SeenJoin>>(found.json_at("accidental_joins"))
  expect joins.map(join => SeenJoin { ..join, links: in_order(join.links) })
    == accidental_joins(model)
  expect found.json_at("missing_joins") == json.encode(missing_joins(model))
}

// Expects a shortest path from `from` to `to`, each of whose steps is really there.
fn expect_path(model: Bench, steps: [Metal], from: Text, to: Text) {
  metal = model.metal()
  var at = from
  for step in steps {
    expect step.from == at
    expect metal.has(step) or metal.has(Metal { from: step.to, to: step.from, via: step.via })
    at = step.to
  }

  expect at == to and model.distances(from).get(to) == steps.size
}

// ## Ready marks

fn is_shorted(model: Bench) -> Bool {
  design = model.design
  sources = design.pins().filter(pin => design.supply_of(pin) is not none)
  sources.any(
    a => sources.any(b => design.supply_of(a) != design.supply_of(b) and model.beeps(a, b))
  )
}

fn Workshop.is_ready(self, which: Which) -> Bool {
  @client.get(@units[which].path).json_at("ready") == "true"
}

fn Workshop.mark(self, which: Which) {
  Unit { path, model, .. } = @units[which]
  reply = @client.put("{path}/ready", "")
  expect reply.status() == if is_shorted(model) { 409 } else { 200 }
  expect @is_ready(which) == not is_shorted(model)
  if not is_shorted(model) { return }

  steps = json.decode<List<Metal>>(reply.json_at("path"))
  (from, to) = (steps[0].from, steps[steps.size - 1].to)
  (one, other) = (reply.text_at("supplies.0"), reply.text_at("supplies.1"))
  expect one != other
    and model.design.supply_of(from) == one
    and model.design.supply_of(to) == other
  expect_path(model, steps, from, to)
}

// ## Comparing units

data SeenPair is Json { from: Text, to: Text, joined_in: Text }

fn telling_pairs(first: Unit, second: Unit) -> List<SeenPair> {
  shared = first.model.design.pins().filter(pin => second.model.design.pins().has(pin))
  var pairs = List<SeenPair>()
  for at, from in shared {
    (in_first, in_second) = (first.model.distances(from), second.model.distances(from))
    for to in shared[at + 1..] {
      if in_first.has(to) == in_second.has(to) { continue }
      joined_in = if in_first.has(to) { first.serial } else { second.serial }
      pairs.push(SeenPair { from, to, joined_in })
    }
  }

  pairs
}

fn pins_only_in(unit: Unit, other: Unit) -> Text {
  json.encode(unit.model.design.pins().filter(pin => not other.model.design.pins().has(pin)))
}

pub fn Workshop.compare(self, which: Which, other: Which, limit: Int) {
  (first, second) = (@units[which], @units[other])
  route = "{first.path}/differences/{second.path.trim_prefix("/units/")}?limit={limit}"
  expected = telling_pairs(first, second)
  var count = 0, after = ""
  loop {
    page = @client.get("{route}&after={after}")
    items = expected[count..].first_items(limit)
    count += items.size
    expect page.json_at("items") == json.encode(items)
    expect page.json_at("pins_only_in_first") == pins_only_in(first, second)
    expect page.json_at("pins_only_in_second") == pins_only_in(second, first)
    expect page.contains(`"next"`) == (count < expected.size)
    if count == expected.size { return }
    after = page.text_at("next")
  }
}
