// Why an answer about ranks is also the answer about the values that they stand for.
part of answers

// Any two of the ranks compare as their values do.
pub spec fn stand_for<V: Exact + Ordered>(ranks: [Int], distinct: [V], values: [V]) -> Bool {
  is_rising(distinct)
    and ranks.size == values.size
    and every at, rank in ranks { 0 <= rank < distinct.size and distinct[rank] == values[at] }
}

pub proof fn distinct_counts_agree<V: Exact + Ordered>(ranks: [Int], distinct: [V], values: [V]) {
  require stand_for(ranks, distinct, values)
  decreases ranks.size
  claim distinct_count(ranks) == distinct_count(values)

  if ranks.is_empty() { return }
  last = ranks.size - 1
  distinct_counts_agree(ranks[..last], distinct, values[..last])
}

pub proof fn modes_agree<V: Exact + Ordered>(
  ranks: [Int],
  distinct: [V],
  values: [V],
  mode: Int,
  count: Int,
) {
  require stand_for(ranks, distinct, values), is_mode(ranks, mode, count)
  claim 0 <= mode < distinct.size and is_mode(values, distinct[mode], count)

  prove every at, value in values { occurrences(values, value) == occurrences(ranks, ranks[at]) }
}

proof fn positions_agree<V: Exact + Ordered>(
  ranks: [Int],
  distinct: [V],
  values: [V],
  rank: Int,
  position: Int,
) {
  require stand_for(ranks, distinct, values), sorts_to(ranks, rank, position)
  claim 0 <= rank < distinct.size and sorts_to(values, distinct[rank], position)

  // The rank occurs, so it has a value, and just as many come before each of them.
  prove ranks.has(rank)
}

pub proof fn medians_agree<V: Exact + Ordered>(
  ranks: [Int],
  distinct: [V],
  values: [V],
  low: Int,
  high: Int,
) {
  require stand_for(ranks, distinct, values), is_median(ranks, low, high)
  claim 0 <= low < distinct.size
    and 0 <= high < distinct.size
    and is_median(values, distinct[low], distinct[high])

  // Each of the two middle ranks sorts to the same position as its value.
  positions_agree(ranks, distinct, values, low, (ranks.size - 1) / 2)
  positions_agree(ranks, distinct, values, high, ranks.size / 2)
}

pub proof fn tops_agree<V: Exact + Ordered>(
  ranks: [Int],
  distinct: [V],
  values: [V],
  k: Int,
  top: [Int],
  top_values: [V],
) {
  require stand_for(ranks, distinct, values),
    are_top(ranks, k, top),
    stand_for(top, distinct, top_values)
  claim are_top(values, k, top_values)
  claim every at, value in top_values { occurrences(values, value) == occurrences(ranks, top[at]) }

  prove every at, value in values { occurrences(values, value) == occurrences(ranks, ranks[at]) }
}

pub proof fn percentiles_agree<V: Exact + Ordered>(
  ranks: [Int],
  distinct: [V],
  values: [V],
  numerator: Int,
  denominator: Int,
  rank: Int,
) {
  require stand_for(ranks, distinct, values), is_percentile(ranks, numerator, denominator, rank)
  claim 0 <= rank < distinct.size and is_percentile(values, numerator, denominator, distinct[rank])

  prove every at, value in values { count_up_to(values, value) == count_up_to(ranks, ranks[at]) }
  prove count_up_to(values, distinct[rank]) == count_up_to(ranks, rank)
}

proof fn has_agrees<V: Exact + Ordered>(ranks: [Int], distinct: [V], value: V) {
  require is_rising(distinct), every rank in ranks { 0 <= rank < distinct.size }
  claim ranks.map(rank => distinct[rank]).has(value)
    == (distinct.find_where(other => other == value) is some(rank) and ranks.has(rank))
}

pub proof fn exclusives_agree<V: Owned + Ordered>(
  listed: [Int],
  inside: [Int],
  outside: [Int],
  distinct: [V],
) {
  spec values = listed.map(rank => distinct[rank])

  require is_rising(distinct), every rank in listed { 0 <= rank < distinct.size }
  require every rank in inside { 0 <= rank < distinct.size },
    every rank in outside { 0 <= rank < distinct.size }
  require listed.all_distinct(rank => rank)
  require every rank in 0..distinct.size {
    listed.has(rank) == (inside.has(rank) and not outside.has(rank))
  }

  claim values.all_distinct(value => value)
  claim every value: V {
    values.has(value)
      == (inside.map(rank => distinct[rank]).has(value)
        and not outside.map(rank => distinct[rank]).has(value))
  } by {
    has_agrees(listed, distinct, value)
  }
}

proof fn distinct_count_without(values: [Int], at: Int) {
  require 0 <= at < values.size
  decreases values.size
  claim distinct_count(values)
    == distinct_count(values.without(at)) + Int(not values.without(at).has(values[at]))

  last = values.size - 1
  if at == last { return }

  distinct_count_without(values[..last], at)
}

proof fn distinct_count_ignores_order(a: [Int], b: [Int]) {
  require is_permutation(a, b)
  decreases a.size
  claim distinct_count(a) == distinct_count(b)

  last = a.size - 1
  if last >= 0 and b.find(a[last]) is some(at) {
    distinct_count_ignores_order(a[..last], b.without(at))
    distinct_count_without(b, at)
  }
}

// No answer depends on the order in which the values are listed.
pub proof fn order_is_ignored(a: [Int], b: [Int]) {
  require is_permutation(a, b)
  claim a.size == b.size and distinct_count(a) == distinct_count(b)
  claim every value: Int { a.has(value) == b.has(value) }
  claim every mode: Int {
    every count: Int { is_mode(a, mode, count) == is_mode(b, mode, count) }
  }

  claim every low: Int {
    every high: Int { is_median(a, low, high) == is_median(b, low, high) }
  }

  distinct_count_ignores_order(a, b)
}

pub proof fn order_is_ignored_by_tops(a: [Int], b: [Int], k: Int, top: [Int]) {
  require is_permutation(a, b), are_top(a, k, top)
  claim are_top(b, k, top) and every value: Int { occurrences(a, value) == occurrences(b, value) }
}

pub proof fn order_is_ignored_by_percentiles(a: [Int], b: [Int], numerator: Int, denominator: Int) {
  require is_permutation(a, b)
  claim every value: Int {
    is_percentile(a, numerator, denominator, value)
      == is_percentile(b, numerator, denominator, value)
  }
}

// The values of pairs of a value and a weight, each as often as its weight.
pub spec fn repeated_values(pairs: [(Int, Int)]) -> [Int] {
  repeated(pairs, pair => pair.1).map(pair => pair.0)
}

proof fn count_is_total_weight(pairs: [(Int, Int)], value: Int) {
  decreases pairs.size
  claim occurrences(repeated_values(pairs), value)
    == pairs.sum(pair => if pair.0 == value { max(pair.1, 0) } else { 0 })

  if pairs.is_empty() { return }
  (earlier, last) = (pairs[..pairs.size - 1], pairs[pairs.size - 1])
  count_is_total_weight(earlier, value)
}

pub proof fn repeating_ignores_order(a: [(Int, Int)], b: [(Int, Int)]) {
  require is_permutation(a, b)
  claim is_permutation(repeated_values(a), repeated_values(b))

  prove every value: Int {
    repeated_values(a).count_of(value) == repeated_values(b).count_of(value)
  } by {
    count_is_total_weight(a, value)
    count_is_total_weight(b, value)
  }
}

// Nor does a tie leave a choice, since only one answer is right.
pub proof fn one_mode_is_right(values: [Int], a: Int, a_count: Int, b: Int, b_count: Int) {
  claim if is_mode(values, a, a_count) and is_mode(values, b, b_count) {
    a == b and a_count == b_count
  }
}

pub proof fn one_value_sorts_there(values: [Int], a: Int, b: Int, position: Int) {
  claim if sorts_to(values, a, position) and sorts_to(values, b, position) { a == b }
}

pub proof fn one_top_is_right(values: [Int], k: Int, a: [Int], b: [Int]) {
  require are_top(values, k, a), are_top(values, k, b)
  claim a == b

  tops_begin_alike(values, k, a, b, min(a.size, b.size))
}

proof fn tops_begin_alike(values: [Int], k: Int, a: [Int], b: [Int], count: Int) {
  require are_top(values, k, a), are_top(values, k, b), 0 <= count <= min(a.size, b.size)
  decreases count
  claim every at in 0..count { a[at] == b[at] }

  if count == 0 { return }
  at = count - 1
  tops_begin_alike(values, k, a, b, at)
}

// A list of top values is only empty if it has to be, and begins with the mode.
pub proof fn mode_comes_first(values: [Int], k: Int, top: [Int]) {
  require are_top(values, k, top)
  claim top.is_empty() == (k == 0 or values.is_empty())
  claim top.is_empty() or is_mode(values, top[0], occurrences(values, top[0]))
}

// The fractions 0/1, 1/1 and 1/2 give the least value, the greatest and the median's low one.
pub proof fn percentiles_are_familiar(values: [Int], value: Int) {
  claim if is_percentile(values, 0, 1, value) {
    every other in values { value <= other }
  }

  claim if is_percentile(values, 1, 1, value) {
    every other in values { value >= other }
  }

  claim every low: Int {
    if is_percentile(values, 1, 2, value) and sorts_to(values, low, (values.size - 1) / 2) {
      value == low
    }
  }
}
