// Does the same work on a running server and on the plain model, and expects the two to agree.
import json { Json }
import server/scenarios { Call, Reply, TestClient, kill, start }
import ./bench { Bench, Blueprint, Job, Metal, Pin, Purpose, Step, Work }

// Units 0 and 1 are entered under the first design, and unit 2 under the second.
pub type Which = Int where 0 <= it < 3
pub type Design = Int where 0 <= it < 2

pub type Limit = Int where 1 <= it <= 50
pub type Seed = u8
pub type Revision = Int where 0 <= it <= 4

pub type Action =
  | work(Which, Work)
  | mark(Which)
  | withdraw(Which)
  | revise(Which, Purpose, Seed)  // This and the next two are done to that unit's design.
  | resend(Which, Seed)
  | revise_from(Which, Revision, Purpose?, Seed)  // It names that revision, right or wrong.
  | rework(Which, [Step; 3])  // It's entered for that unit's design, and tried on every unit.
  | move(Which, Design)
  | probe(Which, Pin)
  | compare(Which, Which, Limit)
  | crash

type Unit {
  path: Text,
  serial: Text,
  design: Design,
  model: Bench,
  is_ready: Bool = false,
  move_count: Int = 0,
  log: List<Text> = [],
  jobs: List<Job> = [],
  rework_of: Map<Int, Int> = Map(),  // By the entry's number.
  marks: List<Accepted> = [],
  moves: List<Accepted> = [],
}

// A request that had a key and succeeded.
type Accepted { request: Call, reply: Reply }

// A key is used until its request succeeds, so a refused one is repeated.
fn with_next_key(client: TestClient, route: Str, accepted: [Accepted]) -> TestClient {
  client.with_header("idempotency-key", "{route}/{accepted.size}")
}

type Rework { id: Int, design: Int, steps: List<Step> }

// A comparison that was left partway. `counts` and `rest` are as of when its last page was read.
type Bookmark { which: Which, other: Which, next: Text, counts: List<Int>, rest: List<SeenPair> }

pub type Workshop {
  client: TestClient,
  designs: [Blueprint; 2],
  units: List<Unit>,
  revisions: [Int; 2] = [1, 1],
  bookmarks: List<Bookmark> = [],
  reworks: List<Rework> = [],
}

pub fn Workshop.new(take client: TestClient, designs: [Blueprint; 2]) -> Workshop {
  for at, design in designs {
    expect client.post("/designs", design.body("D{at}")).status() == 201
  }

  var units = List<Unit>()
  for which in 0..3 {
    (serial, design) = ("P{which}", which / 2)
    body = json.object().text("serial", serial).int("design_id", design + 1).finish()
    path = "/units/{client.post("/units", body).int_at("id")}"
    units.push(Unit { path, serial, design, model: Bench(designs[design]) })
  }

  Workshop { client, designs, units }
}

pub fn Workshop.perform(edit self, action: Action) {
  match action {
    :work(which, work) => @work(which, work)
    :mark(which) => @mark(which)
    :withdraw(which) => @withdraw(which)
    :revise(which, purpose, seed) => @revise(which, @revision_of(which), purpose, seed)
    :resend(which, seed) => @revise(which, @revision_of(which), none, seed)
    :revise_from(which, named, purpose, seed) => @revise(which, named, purpose, seed)
    :rework(which, steps) => @rework(which, steps)
    :move(which, design) => @move(which, design)
    :probe(which, pin) => @probe(which, bench.pin_name(pin))
    :compare(which, other, limit) => @compare(which, other, limit)
    :crash => {
      kill()
      start([])
    }
  }

  @expect_summaries()
  for rework in @reworks { @expect_statuses(rework) }
  for bookmark in @bookmarks { @read_on(bookmark) }
}

// Checks all that can be read of each unit.
pub fn Workshop.inspect(edit self) {
  for which in 0..3 {
    @expect_log(which)
    @expect_reports(which)
    @probe(which, bench.pin_name(3 * which))
    @compare(which, (which + 1) % 3, limit: 3 + 2 * which)
  }

  for bookmark in @bookmarks { @try_on_other_units(bookmark) }
}

// ## Changes

fn Workshop.work(edit self, which: Which, work: Work) {
  edit unit = @units[which]
  reply = @client.post("{unit.path}/changes", work.body())
  if not unit.model.perform(work) {
    expect reply.status() is 400 | 409
    return
  }

  unit.log.push(work.body())
  unit.jobs.push(:by_hand(work))
  unit.is_ready = false
  expect reply.status() == 201 and reply.int_at("number") == unit.log.size
  @expect_summaries()
  @expect_reports(which)
  @mark(which)
}

fn Workshop.revision_of(self, which: Which) -> Int { @revisions[@units[which].design] }

// With no `purpose`, it sends the design's present one.
fn Workshop.revise(edit self, owner: Which, named: Int, take purpose: Purpose?, seed: Seed) {
  design = @units[owner].design
  before = @designs[design]
  after = Blueprint { ..before, purpose: purpose else before.purpose }
  is_new = not after.has_intent_of(before)
  path = "/designs/{design + 1}"
  shown = @client.get(path).body
  reply = @client.put("{path}/intent", after.edit_body(named, seed))
  if named < 1 {
    expect reply.status() == 400 and @client.get(path).body == shown
    return
  }

  if is_new and named != @revisions[design] {
    expect @client.get(path).body == shown
    expect reply.status() == 409 and reply.text_at("code") == "stale_revision"
    expect reply.int_at("revision") == @revisions[design]
    return
  }

  if is_new { @revisions[design] += 1 }
  expect reply.status() == 200 and reply.int_at("revision") == @revisions[design]
  expect @client.get(path).int_at("revision") == @revisions[design]
  @designs[design] = after
  for which in 0..3 {
    if @units[which].design != design { continue }
    @units[which].model.design = after
    if is_new { @units[which].is_ready = false }
    @expect_reports(which)
  }
}

fn Workshop.expect_log(self, which: Which) {
  Unit { path, log, rework_of, .. } = @units[which]
  listed = @client.get("{path}/changes")
  expect listed.int_at("items.size") == log.size
  for at, body in log {
    expect listed.int_at("items.{at}.number") == at + 1
    expect listed.json_at("items.{at}.change") == body
    expect json.parse(listed.json_at("items.{at}")).at("rework").opt_int() == rework_of.get(at + 1)
  }
}

// ## Moves

fn Workshop.move(edit self, which: Which, design: Design) {
  edit unit = @units[which]
  log = @client.get("{unit.path}/changes").body
  (route, body) = ("{unit.path}/design", json.object().int("design_id", design + 1).finish())
  request = with_next_key(@client, route, unit.moves).new_request("PUT", route, body)
  reply = request.send()
  match @designs[design].rebuild(unit.jobs) {
    :refused_at(number) => {
      expect reply.status() == 409 and reply.text_at("code") == "log_does_not_fit"
      expect reply.int_at("number") == number
    }
    :fits(model) => {
      expect reply.status() == 200 and reply.body == @client.get(unit.path).body
      unit.moves.push(Accepted { request, reply })
      if design != unit.design {
        unit.design = design
        unit.model = model
        unit.is_ready = false
        unit.move_count += 1
      }
    }
  }

  expect @client.get("{unit.path}/changes").body == log
  @expect_summaries()
  for any_unit in 0..3 { @expect_reports(any_unit) }
  @mark(which)
}

// ## Reworks

fn Workshop.rework(edit self, which: Which, steps: [Step]) {
  design = @units[which].design
  body = json.object()
    .text("name", "R{@reworks.size}")
    .text("reason", "To see.")
    .raw("changes", "[{steps.map(step => step.body()).join(",")}]")
  reply = @client.post("/designs/{design + 1}/reworks", body.finish())
  if steps.find_where(step => not @units[which].model.design.takes(step)) is some(at) {
    expect reply.status() == 400 and reply.int_at("step") == at + 1
    return
  }

  rework = Rework { id: reply.int_at("id"), design, steps }
  @reworks.push(rework)
  for other in 0..3 { @apply(other, rework) }
}

data SeenCheck is Json { from: Text, to: Text, before: Bool, after: Bool }

fn Workshop.apply(edit self, which: Which, rework: Rework) {
  edit unit = @units[which]
  route = "{unit.path}/reworks/{rework.id}"
  (preview, reply) = (@client.get("{route}/preview"), @client.post(route, ""))
  if rework.design != unit.design { return expect_refusals(preview, reply, "wrong_design") }
  if unit.model.has_in_place(rework.steps) {
    return expect_refusals(preview, reply, "already_applied")
  }

  done = match unit.model.attempt(rework.steps) {
    :done(done) => done
    :impossible(code, step) => {
      expect reply.int_at("step") == step
      return expect_refusals(preview, reply, code)
    }
  }

  checks = done.pairs.map(((from, to)) => SeenCheck {
    from,
    to,
    before: unit.model.beeps(from, to),
    after: done.after.beeps(from, to),
  })

  expect preview.json_at("checks") == json.encode(checks)
  expect reply.status() == 201 and reply.int_at("first") == unit.log.size + 1
  for entry in done.entries {
    unit.log.push(entry)
    unit.rework_of[unit.log.size] = rework.id
  }

  expect reply.int_at("last") == unit.log.size
  unit.jobs.append(rework.steps.map(step => Job.by_rework(step)))
  unit.model = done.after
  unit.is_ready = false
  @expect_summaries()
  @expect_reports(which)
  @expect_as_previewed(which, preview)
}

fn expect_refusals(preview: Reply, reply: Reply, code: Str) {
  expect reply.status() == 409 and reply.text_at("code") == code
  expect preview.status() == 409 and preview.body == reply.body
}

fn Workshop.expect_as_previewed(edit self, which: Which, preview: Reply) {
  @mark(which)
  Unit { path, model, .. } = @units[which]
  expect preview.json_at("faults") == @client.get("{path}/faults").body
  expect preview.contains(`"short"`) == is_shorted(model)
  if is_shorted(model) {
    refused = @client.put("{path}/ready", "")
    expect preview.json_at("short.supplies") == refused.json_at("supplies")
    expect preview.json_at("short.path") == refused.json_at("path")
  }
}

fn Workshop.expect_statuses(self, rework: Rework) {
  listed = @client.get("/reworks/{rework.id}/units")
  units = @units.filter(unit => unit.design == rework.design)
  expect listed.int_at("items.size") == units.size
  for at, unit in units {
    status = if unit.model.has_in_place(rework.steps) {
      "in_place"
    } else if unit.rework_of.values().has(rework.id) {
      "undone"
    } else {
      "not_applied"
    }

    expect listed.text_at("items.{at}.serial") == unit.serial
    expect listed.text_at("items.{at}.status") == status
  }
}

// ## Reports

data SeenJoin is Json { nets: List<Text>, pins_in_no_net: List<Text>, links: List<Metal> }
data SeenBreak is Json { net: Text, pieces: List<List<Text>> }

// Splits `pins` into those that beep with each other.
fn pieces(model: Bench, pins: [Text]) -> List<List<Text>> {
  var found = List<List<Text>>()
  for a in pins {
    reached = model.distances(a)
    _ = found.push_unique(pins.filter(b => reached.has(b)))
  }

  found
}

// A join's links may come in any order.
fn in_order(links: [Metal]) -> List<Metal> { links.sorted_by(link => json.encode(link)) }

fn accidental_joins(model: Bench) -> List<SeenJoin> {
  design = model.design
  stray = model.metal().filter(link => {
    design.net_of(link.from) is none or design.net_of(link.from) != design.net_of(link.to)
  })

  joins = pieces(model, design.pins()).map(group => SeenJoin {
    nets: Set.of(group.filter_map(pin => design.net_of(pin))).keys(),
    pins_in_no_net: group.filter(pin => design.net_of(pin) is none),
    links: in_order(stray.filter(link => group.has(link.from))),
  })

  joins.filter(join => join.nets.size + join.pins_in_no_net.size > 1)
}

fn missing_joins(model: Bench) -> List<SeenBreak> {
  nets = model.design.pins().group_by(pin => model.design.net_of(pin))
  split = nets.filter_map((net, pins) => SeenBreak { net: try net, pieces: pieces(model, pins) })
  split.filter(net => net.pieces.size > 1)
}

fn Workshop.expect_reports(self, which: Which) {
  Unit { path, model, .. } = @units[which]
  expect @client.get("{path}/groups").json_at("groups")
    == json.encode(pieces(model, model.design.pins()))

  found = @client.get("{path}/faults")
  joins = json.decode<List<SeenJoin>>(found.json_at("accidental_joins"))
  expect joins.map(join => SeenJoin { ..join, links: in_order(join.links) })
    == accidental_joins(model)
  expect found.json_at("missing_joins") == json.encode(missing_joins(model))
}

// Expects a shortest path from `from` to `to`, each of whose links is really there.
fn expect_path(model: Bench, links: [Metal], from: Text, to: Text) {
  metal = model.metal()
  var at = from
  for link in links {
    expect link.from == at
    expect metal.has(link) or metal.has(Metal { from: link.to, to: link.from, via: link.via })
    at = link.to
  }

  expect at == to and model.distances(from).get(to) == links.size
}

// Measures from one pin to each of the ten that a design may have.
fn Workshop.probe(self, which: Which, from: Text) {
  Unit { path, model, .. } = @units[which]
  for pin in 0..10 {
    to = bench.pin_name(pin)
    reading = @client.get("{path}/continuity?from={from}&to={to}")
    if not model.design.pins().has(from) or not model.design.pins().has(to) {
      expect reading.status() == 400 and reading.text_at("code") == "unknown_pin"
    } else if model.beeps(from, to) {
      expect reading.json_at("joined") == "true"
      expect_path(model, json.decode<List<Metal>>(reading.json_at("path")), from, to)
    } else {
      expect reading.body == `{"joined":false}`
    }
  }
}

// ## Ready marks

fn is_shorted(model: Bench) -> Bool {
  design = model.design
  sources = design.pins().filter(pin => design.supply_of(pin) is not none)
  sources.any(
    a => sources.any(b => design.supply_of(a) != design.supply_of(b) and model.beeps(a, b))
  )
}

// Whatever has been done since, a repeat doesn't show a mark that has ended.
fn Workshop.repeat_last_requests(self, unit: Unit) {
  shown = @client.get(unit.path).body
  if unit.marks.last() is some(mark) {
    repeated = mark.request.send()
    expect repeated.status() == 200 and repeated.body == shown
  }

  if unit.moves.last() is some(move) {
    repeated = move.request.send()
    expect repeated.status() == 200
    expect repeated.body
      == if move.reply.json_at("ready") == "true" { shown } else { move.reply.body }
  }
}

fn Workshop.expect_summaries(self) {
  // The model ignores these, so they have to change nothing.
  for unit in @units { @repeat_last_requests(unit) }

  listed = @client.get("/units")
  for which, unit in @units {
    shown = @client.get(unit.path)
    expect listed.json_at("items.{which}") == shown.body
    expect shown.text_at("serial") == unit.serial and shown.int_at("design_id") == unit.design + 1
    expect shown.int_at("change_count") == unit.log.size

    is_shown_ready = shown.json_at("ready") == "true"
    expect not (is_shown_ready and is_shorted(unit.model))
    expect is_shown_ready == unit.is_ready
    expect shown.contains("marked_by") == unit.is_ready
      and shown.contains("marked_at") == unit.is_ready
  }
}

fn Workshop.withdraw(edit self, which: Which) {
  expect @client.delete("{@units[which].path}/ready").status() == 204
  @units[which].is_ready = false
}

fn Workshop.mark(edit self, which: Which) {
  edit unit = @units[which]
  (route, model) = ("{unit.path}/ready", unit.model)
  unit.is_ready = not is_shorted(model)
  request = with_next_key(@client, route, unit.marks).new_request("PUT", route, "")
  reply = request.send()
  expect reply.status() == if is_shorted(model) { 409 } else { 200 }
  if not is_shorted(model) { return unit.marks.push(Accepted { request, reply }) }

  links = json.decode<List<Metal>>(reply.json_at("path"))
  (from, to) = (links[0].from, links[links.size - 1].to)
  (one, other) = (reply.text_at("supplies.0"), reply.text_at("supplies.1"))
  expect one != other
    and model.design.supply_of(from) == one
    and model.design.supply_of(to) == other
  expect_path(model, links, from, to)
}

// ## Comparing units

data SeenPair is Json { from: Text, to: Text, joined_in: Text }

fn telling_pairs(first: Unit, second: Unit) -> List<SeenPair> {
  shared = first.model.design.pins().filter(pin => second.model.design.pins().has(pin))
  var pairs = List<SeenPair>()
  for at, from in shared {
    (in_first, in_second) = (first.model.distances(from), second.model.distances(from))
    for to in shared[at + 1..] {
      if in_first.has(to) == in_second.has(to) { continue }
      joined_in = if in_first.has(to) { first.serial } else { second.serial }
      pairs.push(SeenPair { from, to, joined_in })
    }
  }

  pairs
}

fn pins_only_in(unit: Unit, other: Unit) -> Text {
  json.encode(unit.model.design.pins().filter(pin => not other.model.design.pins().has(pin)))
}

fn Workshop.differences(self, which: Which, other: Which) -> Text {
  "{@units[which].path}/differences/{@units[other].path.trim_prefix("/units/")}"
}

// How many changes and moves each of two units has had.
fn Workshop.counts(self, which: Which, other: Which) -> List<Int> {
  [which, other].flat_map(at => [@units[at].log.size, @units[at].move_count])
}

// Reads every page, and keeps a bookmark after the first.
fn Workshop.compare(edit self, which: Which, other: Which, limit: Int) {
  (first, second) = (@units[which], @units[other])
  route = "{@differences(which, other)}?limit={limit}"
  expected = telling_pairs(first, second)
  var count = 0, after = ""
  loop {
    page = @client.get("{route}&after={after}")
    items = expected[count..].first_items(limit)
    count += items.size
    expect page.json_at("items") == json.encode(items)
    expect page.json_at("pins_only_in_first") == pins_only_in(first, second)
    expect page.json_at("pins_only_in_second") == pins_only_in(second, first)
    expect page.contains(`"next"`) == (count < expected.size)
    if count == expected.size { return }
    after = page.text_at("next")
    if count == limit {
      counts = @counts(which, other)
      @bookmarks.push(Bookmark { which, other, next: after, counts, rest: expected[count..] })
    }
  }
}

// Whatever has been done since, the reader gets the rest of what they began, or is told.
fn Workshop.read_on(self, bookmark: Bookmark) {
  Bookmark { which, other, next, counts, rest } = bookmark
  page = @client.get("{@differences(which, other)}?after={next}")
  if page.status() == 200 {
    expect page.json_at("items") == json.encode(rest) and not page.contains(`"next"`)
  } else {
    expect page.status() == 409 and page.text_at("code") == "unit_changed"
  }

  expect (page.status() == 200) == (@counts(which, other) == counts)
}

fn Workshop.try_on_other_units(self, bookmark: Bookmark) {
  for which in 0..3 {
    for other in 0..3 {
      if which == bookmark.which and other == bookmark.other { continue }
      expect @client.get("{@differences(which, other)}?after={bookmark.next}").status() == 400
    }
  }
}
