// Numbers values by their order, so that queries count and compare small integers, whatever the
// values' type is.

pub type Ranking<V: Owned> {
  // Each value once, least first. A value's position here is its rank.
  pub readonly distinct: List<V>,
  // The rank of each value that was given.
  pub readonly ranks: List<Int>,
}

// No value may be a NaN, or contain one.
pub fn Ranking.new<V: Owned + Copy + Ordered>(values: [V]) -> Ranking<V> {
  var by_value = List.filled_by(values.size, at => Int(at))
  by_value.sort_with((a, b) => values[a] < values[b])

  var distinct = List<V>(), ranks = List.filled(values.size, 0)
  for at in by_value {
    if distinct.last() != values[at] { distinct.push(values[at]) }
    ranks[at] = distinct.size - 1
  }

  Ranking { distinct, ranks }
}
