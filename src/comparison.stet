// The route that compares two units. Their designs may differ, so pins are matched by name.
import error
import json { Json }
import server/db { Tx }
import server/http { SignedIn }
import server/verbs { Verbs }
import ./hardware { Layout }
import ./meter { Pair, SharedPin }
import ./units

pub fn add_routes(edit router: http.Router<Text>) {
  router.query("GET /units/:id/differences/:other_id", compare)
}

type PageSize = Int where 1 <= it <= 10_000

data Paging is http.Query { after: Text? = none, limit: PageSize = 1_000 }

// `joined_in` is the serial of the unit on which the meter beeps.
data Reading { from: Text, to: Text, joined_in: Text }

data Differences is Json {
  items: List<Reading>,
  next: Text?,
  pins_only_in_first: List<Text>,
  pins_only_in_second: List<Text>,
}

fn compare(_: SignedIn<Text>, edit tx: Tx, id: Int, other_id: Int, paging: Paging) -> Differences {
  (first, second) = (units.load(edit tx, id), units.load(edit tx, other_id))
  (first_circuit, second_circuit) = (first.circuit(), second.circuit())
  shared = shared_pins(first.layout, second.layout)
  after =
    error.check_field("after", read_cursor(paging.after, shared.size), "isn't a page's `next`")

  // One more pair is asked for, to learn whether there's another page.
  found = meter.telling_pairs(first_circuit, second_circuit, shared, after, paging.limit + 1)
  items = found.first_items(paging.limit).map(pair => {
    (from, to) = (shared[pair.a].first, shared[pair.b].first)
    Reading {
      from: first.layout.pin_names[from],
      to: first.layout.pin_names[to],
      joined_in: if first_circuit.joins(from, to) { first.serial } else { second.serial },
    }
  })

  Differences {
    items,
    next: if found.size > paging.limit { cursor_at(found[paging.limit - 1]) } else { none },
    pins_only_in_first: unshared_pins(first.layout, second.layout),
    pins_only_in_second: unshared_pins(second.layout, first.layout),
  }
}

fn shared_pins(first: Layout, second: Layout) -> List<SharedPin> {
  // Two pins are matched exactly when they have the same name, and only once.
  claim every pin in result {
    first.pin_names.get(pin.first) is some(name) and second.pin_names.get(pin.second) == name
  }

  claim every a, one in first.pin_names {
    every b, other in second.pin_names {
      one != other or result.has(SharedPin { first: a, second: b })
    }
  }

  claim result.all_distinct(pin => pin.first)

  var shared = List<SharedPin>()
  for number, name in first.pin_names {
    invariant every pin in shared {
      pin.first < number and second.pin_names.get(pin.second) == first.pin_names[pin.first]
    }

    shared.push(SharedPin { first: number, second: second.pin_numbers.get(name) else continue })
  }

  shared
}

fn unshared_pins(layout: Layout, other: Layout) -> List<Text> {
  claim every name: Text {
    result.has(name) == (layout.pin_names.has(name) and not other.pin_names.has(name))
  }

  layout.pin_names.filter(name => not other.pin_numbers.has(name))
}

// A design's pins never change, so a pair's positions stay good from one page to the next.
fn cursor_at(pair: Pair) -> Text { "{pair.a}-{pair.b}" }

fn read_cursor(cursor: Str?, pin_count: Size) -> Pair? {
  (first, second) = (cursor else return Pair { a: 0, b: 0 }).cut('-')
  (a, b) = (try first.to_int(), try (try second).to_int())
  if 0 <= a < b < pin_count { Pair { a, b } } else { none }
}

// The next page starts just where the last one ended.
pub proof fn cursor_reads_back(pair: Pair, pin_count: Size) {
  require pair.a < pair.b < pin_count
  claim read_cursor(cursor_at(pair), pin_count) == pair
}
