// The pairs of pins on which a continuity meter tells two units apart.
import ./continuity { Circuit, joined }

// A pin that both units have, by its number in each. They differ if the units' designs do.
pub data SharedPin { first: Size, second: Size }

// Two positions in a list of shared pins. Pairs are ordered by `a` and then by `b`.
pub data Pair { a: Size, b: Size }

pub spec fn comes_after(pair: Pair, a: Int, b: Int) -> Bool {
  a > pair.a or (a == pair.a and b > pair.b)
}

pub spec fn tells_apart(first: Circuit, second: Circuit, one: SharedPin, other: SharedPin) -> Bool {
  joined(first.links, one.first, other.first) != joined(second.links, one.second, other.second)
}

// Returns the first `limit` such pairs that come after `after`. There can be millions in all. No
// pair has the same pin twice, so `Pair { a: 0, b: 0 }` starts from the beginning.
pub fn telling_pairs(
  first: Circuit,
  second: Circuit,
  shared: [SharedPin],
  after: Pair,
  limit: Size,
) -> List<Pair> {
  require limit > 0
  require shared.all(pin => pin.first < first.labels.size and pin.second < second.labels.size)
  claim result.size <= limit

  // Each pair that's listed reads differently on the two units, and is listed once.
  claim every pair in result {
    pair.a < pair.b < shared.size
      and comes_after(after, pair.a, pair.b)
      and tells_apart(first, second, shared[pair.a], shared[pair.b])
  }

  claim every i in 1..result.size { comes_after(result[i - 1], result[i].a, result[i].b) }

  // Any other pair that does is left for a later page.
  claim every a in 0..shared.size {
    every b in a + 1..shared.size {
      if comes_after(after, a, b) and tells_apart(first, second, shared[a], shared[b]) {
        result.has(Pair { a, b }) or (result.size == limit and comes_after(result[limit - 1], a, b))
      }
    }
  }

  first_labels = shared.map(pin => first.labels[pin.first])
  second_labels = shared.map(pin => second.labels[pin.second])
  differing_pairs(first_labels, second_labels, after, limit)
}

fn differing_pairs(first: [Size], second: [Size], after: Pair, limit: Size) -> List<Pair> {
  require first.size == second.size and limit > 0
  claim result.size <= limit
  claim if result.size == limit {
    lists_before(result, first, second, after, result[limit - 1].a, result[limit - 1].b + 1)
  } else {
    lists_before(result, first, second, after, first.size, 0)
  }

  var pairs = List<Pair>()
  for a in after.a..first.size {
    start = if a == after.a { max(a, after.b) + 1 } else { a + 1 }
    for b in start..first.size {
      invariant pairs.size < limit and lists_before(pairs, first, second, after, a, b)

      if (first[a] == first[b]) != (second[a] == second[b]) {
        pairs.push(Pair { a, b })
        if pairs.size == limit { return pairs }
      }
    }
  }

  pairs
}

spec fn differs(first: [Size], second: [Size], a: Int, b: Int) -> Bool {
  0 <= a < b < first.size and b < second.size and (first[a] == first[b]) != (second[a] == second[b])
}

// Whether `pairs` has, in order, just the differing pairs between `after` and (end_a, end_b).
spec fn lists_before(
  pairs: [Pair],
  first: [Size],
  second: [Size],
  after: Pair,
  end_a: Int,
  end_b: Int,
) -> Bool {
  is_sound = every pair in pairs {
    differs(first, second, pair.a, pair.b)
      and comes_after(after, pair.a, pair.b)
      and comes_after(pair, end_a, end_b)
  }

  is_in_order = every i in 1..pairs.size { comes_after(pairs[i - 1], pairs[i].a, pairs[i].b) }
  is_complete = every a in 0..first.size {
    every b in 0..first.size {
      is_in_range = comes_after(after, a, b) and (a < end_a or (a == end_a and b < end_b))
      if is_in_range and differs(first, second, a, b) {
        pairs.any(pair => pair.a == a and pair.b == b)
      }
    }
  }

  is_sound and is_in_order and is_complete
}
