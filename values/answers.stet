// What the right answer is for a list of values, counted afresh. The claims are written in these
// terms, both for the values themselves and for their ranks.
import ./runs { is_rising }

part proofs/answers

pub spec fn distinct_count<V: Exact + Equal>(values: [V]) -> Int {
  claim 0 <= result <= values.size

  if values.is_empty() { return 0 }
  earlier = values[..values.size - 1]
  distinct_count(earlier) + Int(not earlier.has(values[values.size - 1]))
}

pub spec fn occurrences<V: Exact + Equal>(values: [V], value: V) -> Int {
  values.count(other => other == value)
}

// `mode` occurs `count` times, and every other value is rarer, or as common and greater.
pub spec fn is_mode<V: Exact + Ordered>(values: [V], mode: V, count: Int) -> Bool {
  count > 0 and count == occurrences(values, mode) and every other in values {
    occurrences(values, other) < count or (occurrences(values, other) == count and mode <= other)
  }
}

// `value` would be at this position if the values were sorted.
pub spec fn sorts_to<V: Exact + Ordered>(values: [V], value: V, position: Int) -> Bool {
  count_below(values, value) <= position < count_up_to(values, value)
}

pub spec fn count_below<V: Exact + Ordered>(values: [V], value: V) -> Int {
  values.count(other => other < value)
}

pub spec fn count_up_to<V: Exact + Ordered>(values: [V], value: V) -> Int {
  values.count(other => other <= value)
}

pub spec fn is_median<V: Exact + Ordered>(values: [V], low: V, high: V) -> Bool {
  sorts_to(values, low, (values.size - 1) / 2) and sorts_to(values, high, values.size / 2)
}

// What an item of this weight counts as.
pub spec fn copies<X: Exact>(item: X, weight: Int) -> [X] {
  decreases weight
  claim result.size == max(weight, 0) and every other in result { identical(other, item) }

  if weight <= 0 { [] } else { copies(item, weight - 1) + [item] }
}

// Each item, as often as its weight.
pub spec fn repeated<T: Exact>(items: [T], weight_of: fn(T) -> Int) -> [T] {
  claim every item in result {
    any other in items { identical(item, other) }
  }

  items.flat_map(item => copies(item, weight_of(item)))
}

// Whether these are the items' values. `==` on lists of floats wouldn't take lists this long.
pub spec fn are_values_of<T: Exact, V: Exact + Equal>(
  values: [V],
  items: [T],
  value_of: fn(T) -> V,
) -> Bool {
  values.size == items.size and every at, value in values { value == value_of(items[at]) }
}

// `value` is commoner than `other`, or as common and less.
pub spec fn is_ahead<V: Exact + Ordered>(values: [V], value: V, other: V) -> Bool {
  occurrences(values, value) > occurrences(values, other)
    or (occurrences(values, value) == occurrences(values, other) and value < other)
}

// `top` has up to `k` of the values, each ahead of the next. If any is left out, it has `k` that
// are all ahead of that one.
pub spec fn are_top<V: Exact + Ordered>(values: [V], k: Int, top: [V]) -> Bool {
  top.size <= k
    and (every value in top { values.has(value) })
    and (every later in 0..top.size {
      every at in 0..later { is_ahead(values, top[at], top[later]) }
    })
    and every other in values {
      top.has(other) or (top.size == k and every value in top { is_ahead(values, value, other) })
    }
}

// Whether `value` and those that are less make up at least this fraction of the values.
pub spec fn reaches<V: Exact + Ordered>(
  values: [V],
  numerator: Int,
  denominator: Int,
  value: V,
) -> Bool {
  count_up_to(values, value) * denominator >= values.size * numerator
}

// `value` is the least of the values that reaches the fraction.
pub spec fn is_percentile<V: Exact + Ordered>(
  values: [V],
  numerator: Int,
  denominator: Int,
  value: V,
) -> Bool {
  values.has(value) and reaches(values, numerator, denominator, value) and every other in values {
    value <= other or not reaches(values, numerator, denominator, other)
  }
}
