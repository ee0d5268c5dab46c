// Helpers that ask every query at once, and that count the same answers afresh.
import random
import rollups { Median, Mode, Tree, Values }
import ../tree/samples { Sample }

// All that the queries say of one branch.
pub data Report<V> {
  distinct: Int = 0,
  mode: Mode<V>? = none,
  median: Median<V>? = none,
  exclusive: List<V> = [],
  top_five: List<Mode<V>> = [],
  two_thirds: V? = none,
}

pub fn reports<V: Owned + Copy + Ordered>(
  sample: Sample,
  value_of: fn(Int) -> V,
) -> List<Report<V>> {
  reports_of(Tree.new(sample.parents, sample.items).values_by(value_of))
}

pub fn weighted_reports<V: Owned + Copy + Ordered>(
  sample: Sample,
  weights: [Int],
  value_of: fn(Int) -> V,
) -> List<Report<V>> {
  items =
    List.filled_by(weights.size, at => (sample.items[at].0, (sample.items[at].1, weights[at])))
  reports_of(
    Tree.new(sample.parents, items).weighted_values_by(item => value_of(item.0), item => item.1)
  )
}

fn reports_of<V: Owned + Copy + Ordered>(values: Values<V>) -> List<Report<V>> {
  (distinct, modes, medians) = (values.distinct_counts(), values.modes(), values.medians())
  exclusives = values.exclusives()
  (tops, percentiles) = (values.top_values(5), values.percentiles(2, 3))
  List.filled_by(distinct.size, node => Report {
    distinct: distinct[node],
    mode: modes[node],
    median: medians[node],
    exclusive: exclusives.in_branch(node),
    top_five: tops[node],
    two_thirds: percentiles[node],
  })
}

// The plain version, which only sorts and compares.
pub fn fresh_report<V: Owned + Copy + Ordered>(
  sample: Sample,
  top: Int,
  value_of: fn(Int) -> V,
) -> Report<V> {
  is_inside = List.filled_by(sample.parents.size, node => sample.is_under(node, top))
  var inside = List<V>(), outside = List<V>()
  for (node, item) in sample.items {
    if is_inside[node] { inside.push(value_of(item)) } else { outside.push(value_of(item)) }
  }

  inside.sort()
  outside.sort()
  var report = Report<V> {}, count = 0
  for at, value in inside {
    count += 1
    if inside.get(at + 1) == value { continue }

    report.distinct += 1
    report.top_five.push(Mode { value, count })
    if report.two_thirds is none and 3 * (at + 1) >= 2 * inside.size {
      report.two_thirds = some(value)
    }

    if count > (report.mode?.count else 0) { report.mode = Mode { value, count } }
    if outside.get(outside.partition_point(other => other < value)) != value {
      report.exclusive.push(value)
    }

    count = 0
  }

  // The sort is stable, so of two values that tie, the lesser stays first.
  report.top_five.sort_by(mode => -mode.count)
  report.top_five.truncate(5)
  if not inside.is_empty() {
    report.median = Median { low: inside[(inside.size - 1) / 2], high: inside[inside.size / 2] }
  }

  report
}

pub fn fresh_reports<V: Owned + Copy + Ordered>(
  sample: Sample,
  value_of: fn(Int) -> V,
) -> List<Report<V>> {
  List.filled_by(sample.parents.size, node => fresh_report(sample, node, value_of))
}

// Each item, as often as its weight.
pub fn repeated(sample: Sample, weights: [Int]) -> Sample {
  var items = List<(Int, Int)>()
  for at, item in sample.items { items.grow_by(weights[at], item) }
  Sample { parents: sample.parents, items }
}

// Some items in each weigh 0, and in the last most do.
pub fn small_weights(count: Int, seed: u32) -> List<Int> {
  var rng = random.new(seed)
  (least, most) = [(0, 1), (0, 3), (0, 12), (-20, 5)][rng.below(4)]
  List.filled_by(count, _ => max(rng.between(least, most), 0))
}
