// Claims about a caller's whole job, which takes several calls. They're about plain values, then
// weights, then labels, and last a tally of the caller's own. Users can't import this file.
//
// proofs/types.stet lists the types and closures that the generic calls are proved for.
import ./rollups {
  LabelledMode, LabelledValues, Median, Mode, Tally, Tree, TreeError, Unordered, Values,
  WeightError,
}
import ./tracked { Tracked }
import ./tree/shape { Shape }
import ./values/pyramid { Fraction }
import ./values/podium { Natural }
import ./values/answers {
  are_top, distinct_count, is_median, is_mode, is_percentile, occurrences, one_top_is_right,
  order_is_ignored, order_is_ignored_by_percentiles, order_is_ignored_by_tops, repeated_values,
  repeating_ignores_order,
}

part proofs/types

pub data Query { k: Natural, share: Fraction }

// All that the built-in queries say of one branch.
pub data Report {
  query: Query,
  distinct: Int,
  mode: Mode<Int>?,
  median: Median<Int>?,
  exclusive: List<Int>,
  top: List<Mode<Int>>,
  percentile: Int?,
}

// Whether the report is right for a branch that has the values `inside`, when the rest are
// `outside`.
spec fn Report.is_right(self, inside: [Int], outside: [Int]) -> Bool {
  @distinct == distinct_count(inside)
    and (if @mode is some(mode) {
      is_mode(inside, mode.value, mode.count)
    } else {
      inside.is_empty()
    })
    and (if @median is some(median) {
      is_median(inside, median.low, median.high)
    } else {
      inside.is_empty()
    })
    and @exclusive.is_sorted()
    and @exclusive.all_distinct(value => value)
    and every value: Int {
      @exclusive.has(value) == (inside.has(value) and not outside.has(value))
    }
    and are_top(inside, @query.k, @top.map(mode => mode.value))
    and (every mode in @top { mode.count == occurrences(inside, mode.value) })
    and if @percentile is some(value) {
      is_percentile(inside, @query.share.numerator, @query.share.denominator, value)
    } else {
      inside.is_empty()
    }
}

proof fn Report.ignores_order(self, values: Values<Int>, node: Int, inside: [Int], outside: [Int]) {
  require 0 <= node < values.node_count(), @is_right(values.branch(node), values.outside(node))
  require is_permutation(values.branch(node), inside), is_permutation(values.outside(node), outside)
  claim @is_right(inside, outside)

  order_is_ignored(values.branch(node), inside)
  order_is_ignored(values.outside(node), outside)
  order_is_ignored_by_tops(values.branch(node), inside, @query.k, @top.map(mode => mode.value))
  order_is_ignored_by_percentiles(
    values.branch(node),
    inside,
    @query.share.numerator,
    @query.share.denominator,
  )
}

fn Report.new(values: Values<Int>, node: Int, query: Query) -> Report {
  proved require 0 <= node < values.node_count()
  claim terminates
  claim never panics
  claim result.query == query and result.is_right(values.branch(node), values.outside(node))

  tops = values.top_values(query.k) catch _ { panic("k isn't negative") }
  percentiles = values.percentiles(query.share.numerator, query.share.denominator) catch _ {
    panic("the fraction is from 0 to 1")
  }

  Report {
    query,
    distinct: values.distinct_counts()[node],
    mode: values.modes()[node],
    median: values.medians()[node],
    exclusive: values.exclusives().in_branch(node),
    top: tops[node],
    percentile: percentiles[node],
  }
}

// Follows a caller's own lists through every call, so that no step is left between the claims.
pub fn report(parents: [Int?], items: [(Int, Int)], node: Int, query: Query) -> Report
    fails TreeError | Unordered {
  require 0 <= node < parents.size
  claim terminates
  claim never panics
  claim succeeds
    == (Shape.new(parents) succeeds and every item in items { 0 <= item.0 < parents.size })
  claim if succeeds and Shape.new(parents) returns shape {
    result.query == query
      and result.is_right(shape.items_under(node, items), shape.items_outside(node, items))
  }

  tree = Tree.new(parents, items)
  values = tree.values_by(value => value)
  found = Report.new(values, node, query)
  prove values.branch(node) == tree.branch(node) and values.outside(node) == tree.outside(node)
  proof if Shape.new(parents) returns shape {
    found.ignores_order(
      values,
      node,
      shape.items_under(node, items),
      shape.items_outside(node, items),
    )
  }

  found
}

// The same, where each item is a value and its weight.
pub fn weighted_report(
  parents: [Int?],
  items: [(Int, (Int, Int))],
  node: Int,
  query: Query,
) -> Report fails TreeError | WeightError | Unordered {
  require 0 <= node < parents.size
  claim terminates
  claim never panics
  claim if succeeds and Shape.new(parents) returns shape {
    result.query == query
      and result.is_right(
        repeated_values(shape.items_under(node, items)),
        repeated_values(shape.items_outside(node, items)),
      )
  }

  tree = Tree.new(parents, items)
  values = tree.weighted_values_by(item => item.0, item => item.1)
  found = Report.new(values, node, query)
  prove values.branch(node) == repeated_values(tree.branch(node))
  prove values.outside(node) == repeated_values(tree.outside(node))
  proof if Shape.new(parents) returns shape {
    (inside, outside) = (shape.items_under(node, items), shape.items_outside(node, items))
    repeating_ignores_order(tree.branch(node), inside)
    repeating_ignores_order(tree.outside(node), outside)
    found.ignores_order(values, node, repeated_values(inside), repeated_values(outside))
  }

  found
}

pub data Sale { value: Int, weight: Int, label: Text }

// Whether a sale that counts has this mode's value and label, which is the least that isn't empty
// if any of them has such a label.
spec fn has_least_label(mode: LabelledMode<Int>, sales: [Sale], is_weighted: Bool) -> Bool {
  (any sale in sales {
    sale.counts_for(mode, is_weighted) and sale.label == mode.label.value
  })
    and every sale in sales {
      if sale.counts_for(mode, is_weighted) and sale.label != "" {
        mode.label.value != "" and mode.label.value <= sale.label
      }
    }
}

spec fn Sale.counts_for(self, mode: LabelledMode<Int>, is_weighted: Bool) -> Bool {
  @value == mode.value and (@weight > 0 or not is_weighted)
}

// Follows a caller's own lists to the labels of a branch's top values. Which values those are is
// left to `top_both_ways` and the reports.
pub fn labelled_top(
  parents: [Int?],
  items: [(Int, Sale)],
  is_weighted: Bool,
  node: Int,
  k: Natural,
) -> List<LabelledMode<Int>> {
  require 0 <= node < parents.size
  claim terminates
  claim never panics
  claim if succeeds and Shape.new(parents) returns shape {
    every mode in result {
      has_least_label(mode, shape.items_under(node, items), is_weighted)
    }
  }

  // A customer is never shown without a name if one of their sales in the branch has one.
  claim if succeeds and Shape.new(parents) returns shape {
    every mode in result {
      mode.label.size > 0 or every sale in shape.items_under(node, items) {
        sale.label.size == 0 or sale.value != mode.value or (is_weighted and sale.weight == 0)
      }
    }
  }

  tree = Tree.new(parents, items)
  labelled = if is_weighted {
    tree.labelled_weighted_values_by(sale => sale.value, sale => sale.weight, sale => sale.label)
  } else {
    tree.labelled_values_by(sale => sale.value, sale => sale.label)
  }

  top = labelled.top_values(k)[node]
  prove every mode in top {
    every sale in tree.branch(node) {
      if sale.counts_for(mode, is_weighted) { labelled.has(node, mode.value, sale.label) }
    }
  }

  prove every mode in top { has_least_label(mode, tree.branch(node), is_weighted) }
  top
}

// A branch's top values, first with their labels and then without.
pub fn top_both_ways(
  labelled: LabelledValues<Int>,
  node: Int,
  k: Natural,
) -> (List<LabelledMode<Int>>, List<Mode<Int>>) {
  proved require 0 <= node < labelled.values.node_count()
  claim succeeds and result.0.size == result.1.size and every at, mode in result.0 {
    mode.value == result.1[at].value and mode.count == result.1[at].count
  }

  claim succeeds and are_top(labelled.values.branch(node), k, result.0.map(mode => mode.value))

  (shown, plain) = (labelled.top_values(k)[node], labelled.values.top_values(k)[node])
  proof one_top_is_right(
    labelled.values.branch(node),
    k,
    shown.map(mode => mode.value),
    plain.map(mode => mode.value),
  )

  (shown, plain)
}

type Call = added(Int) | removed(Int)
data Diary { calls: List<Call> = [] }

Diary is Tally {
  fn add(edit self, item: Int) { @calls.push(:added(item)) }
  fn remove(edit self, item: Int) { @calls.push(:removed(item)) }
}

// The claims of `roll_up` are about its calls of a Tracked. Each of those makes the one call of the
// user's tally or closure that it stands for.
pub fn calls_are_passed_on(
  earlier: [Int],
  items: [Int],
  first: Int,
  second: Int,
  node: Int,
) -> Bool {
  require 0 <= first < items.size, 0 <= second < items.size
  claim result

  var expected = earlier.map(item => Call.added(item))
  var tally = Tracked<Int, Diary>.new(Diary { calls: expected })
  tally.add(items, first)
  tally.remove(items, second)
  expected.push(:added(items[first]))
  expected.push(:removed(items[second]))
  tally.ask(node, (asked, diary) => asked == node and diary.calls == expected)
}
