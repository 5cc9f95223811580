// The route that compares two units. Their designs may differ, so pins are matched by name.
import error
import json { Json }
import server/db { Tx }
import server/http { SignedIn }
import server/verbs { Verbs }
import ./access { Identity }
import ./hardware { Layout }
import ./meter { Pair, SharedPin }
import ./rebuild { Unit }

pub fn add_routes(edit router: http.Router<Identity>) {
  router.query("GET /units/:id/differences/:other_id", compare)
}

type PageSize = Int where 1 <= it <= 10_000

data Paging is http.Query { after: Text? = none, limit: PageSize = 1_000 }

// `joined_in` is the serial of the unit on which the meter beeps.
data Difference { from: Text, to: Text, joined_in: Text }

data Differences is Json {
  items: List<Difference>,
  next: Text?,
  pins_only_in_first: List<Text>,
  pins_only_in_second: List<Text>,
}

fn compare(
  _: SignedIn<Identity>,
  edit tx: Tx,
  id: Int,
  other_id: Int,
  paging: Paging,
) -> Differences {
  // The caller's cursor is checked against these two units, as they've been read.
  claim before page_start(sent, subject, _) {
    sent == paging.after and subject.ids == (id, other_id) and any rebuild.load returned one {
      any rebuild.load returned other {
        (one.id, other.id) == (id, other_id)
          and subject.versions.0 == one.wiring.change_count + one.move_count
          and subject.versions.1 == other.wiring.change_count + other.move_count
      }
    }
  }

  // The page starts where that check says, and its own cursor is for the same subject.
  claim before meter.telling_pairs(_, _, _, start, _) {
    any page_start returned checked { checked == start }
  }

  claim before cursor_at(subject, _) { page_start(subject: subject) returned _ }

  (first, second) = (rebuild.load(edit tx, id), rebuild.load(edit tx, other_id))
  shared = shared_pins(first.layout, second.layout)
  subject = Subject.of(first, second)
  after = page_start(paging.after, subject, shared.size)
  (first_circuit, second_circuit) = (first.circuit(), second.circuit())

  // One more pair is asked for, to learn whether there's another page.
  found = meter.telling_pairs(first_circuit, second_circuit, shared, after, paging.limit + 1)
  items = found.first_items(paging.limit).map(pair => {
    (from, to) = (shared[pair.a].first, shared[pair.b].first)
    Difference {
      from: first.layout.pin_names[from],
      to: first.layout.pin_names[to],
      joined_in: if first_circuit.joins(from, to) { first.serial } else { second.serial },
    }
  })

  Differences {
    items,
    next: if found.size > paging.limit {
      cursor_at(subject, found[paging.limit - 1])
    } else {
      none
    },
    pins_only_in_first: unshared_pins(first.layout, second.layout),
    pins_only_in_second: unshared_pins(second.layout, first.layout),
  }
}

fn shared_pins(first: Layout, second: Layout) -> List<SharedPin> {
  // Two pins are matched exactly when they have the same name, and only once.
  claim every pin in result {
    first.pin_names.get(pin.first) is some(name) and second.pin_names.get(pin.second) == name
  }

  claim every a, one in first.pin_names {
    every b, other in second.pin_names {
      one != other or result.has(SharedPin { first: a, second: b })
    }
  }

  claim result.all_distinct(pin => pin.first)

  var shared = List<SharedPin>()
  for number, name in first.pin_names {
    invariant every pin in shared {
      pin.first < number and second.pin_names.get(pin.second) == first.pin_names[pin.first]
    }

    shared.push(SharedPin { first: number, second: second.pin_numbers.get(name) else continue })
  }

  shared
}

fn unshared_pins(layout: Layout, other: Layout) -> List<Text> {
  claim every name: Text {
    result.has(name) == (layout.pin_names.has(name) and not other.pin_names.has(name))
  }

  layout.pin_names.filter(name => not other.pin_numbers.has(name))
}

// ## Cursors

// What's being compared. A design's pins never change, so the same subject always has the same
// pairs, at the same positions.
pub data Subject { ids: (Int, Int), versions: (Int, Int) }

fn Subject.of(first: Unit, second: Unit) -> Subject {
  Subject { ids: (first.id, second.id), versions: (version(first), version(second)) }
}

// Neither count ever falls, so a version stands for one log on one design.
fn version(unit: Unit) -> Int { unit.wiring.change_count + unit.move_count }

data Cursor { subject: Subject, last: Pair }

// Returns the pair that the page comes after.
fn page_start(after: Str?, subject: Subject, pin_count: Size) -> Pair {
  text = after else return Pair { a: 0, b: 0 }
  problem: Literal = "isn't a page's `next`"
  cursor = error.check_field("after", read_cursor(text, subject.ids), problem)
  if cursor.subject != subject {
    fail error.conflict("a unit has changed since that page, so start again", code: "unit_changed")
  }

  // This comes last, since a move can leave fewer shared pins than the cursor was made for.
  error.check_field("after", if cursor.last.b < pin_count { cursor.last } else { none }, problem)
}

fn cursor_at(subject: Subject, last: Pair) -> Text {
  "{two_numbers(subject.ids)}_{two_numbers(subject.versions)}_{two_numbers((last.a, last.b))}"
}

fn two_numbers(numbers: (Int, Int)) -> Text { "{numbers.0}.{numbers.1}" }

// Returns none unless it's a cursor for the units with these ids, in this order.
fn read_cursor(text: Str, ids: (Int, Int)) -> Cursor? {
  (first, rest) = text.cut('_')
  (second, third) = (try rest).cut('_')
  if read_two_numbers(first) != ids { return none }
  subject = Subject { ids, versions: try read_two_numbers(second) }
  (a, b) = try read_two_numbers(try third)
  if a < b {
    Cursor { subject, last: Pair { a: try Size.of(a), b: try Size.of(b) } }
  } else {
    none
  }
}

fn read_two_numbers(text: Str) -> (Int, Int)? {
  (first, second) = text.cut('.')
  (try first.to_int(), try (try second).to_int())
}

// A page's `next` works for just the subject that it was made for, and then the next page starts
// just where that one ended.
pub proof fn cursor_reads_back(then: Subject, now: Subject, pair: Pair, pin_count: Size) {
  // After a move, the units may share any number of pins.
  require pair.a < pair.b, if now == then { pair.b < pin_count }
  claim read_cursor(cursor_at(then, pair), then.ids) == Cursor { subject: then, last: pair }
  claim (page_start(cursor_at(then, pair), now, pin_count) returns start and start == pair)
    == (now == then)

  numbers_read_back(then.ids)
  numbers_read_back(then.versions)
  numbers_read_back((pair.a, pair.b))
}

proof fn numbers_read_back(numbers: (Int, Int)) {
  claim read_two_numbers(two_numbers(numbers)) == numbers
  claim not two_numbers(numbers).has('_')
}
