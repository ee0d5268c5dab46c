// Numbers values by their order, so that queries count and compare small integers, whatever the
// values' type is.
import ./answers {
  count_below, count_up_to, distinct_count, is_median, is_mode, occurrences, sorts_to,
}

part proofs/ranking

pub type Ranking<V: Owned + Copy + Ordered> {
  // Each value once, least first. A value's position here is its rank.
  pub readonly distinct: List<V>,
  // The rank of each value that was given.
  pub readonly ranks: List<Int>,
}
  claim every rank in @ranks { 0 <= rank < @distinct.size }
  claim is_rising(@distinct)

pub spec fn is_rising<V: Exact + Ordered>(values: [V]) -> Bool {
  every later in 0..values.size {
    every earlier in 0..later { values[earlier] < values[later] }
  }
}

// No value may be a NaN, or contain one.
pub fn Ranking.new(values: [V]) -> Ranking<V> {
  proved require every value in values { value == value }
  claim result.ranks.size == values.size
  claim every at, rank in result.ranks { result.distinct[rank] == values[at] }

  var by_value = List.filled_by(values.size, at => Int(at))
  by_value.sort_with((a, b) => values[a] < values[b])

  var distinct = List<V>(), ranks = List.filled(values.size, 0)
  for done, at in by_value {
    invariant every value in distinct {
      every later in by_value[done..] { value <= values[later] }
    }

    invariant every earlier in by_value[..done] {
      0 <= ranks[earlier] < distinct.size and distinct[ranks[earlier]] == values[earlier]
    }

    if distinct.last() != values[at] { distinct.push(values[at]) }
    ranks[at] = distinct.size - 1
  }

  Ranking { distinct, ranks }
}
