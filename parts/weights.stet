// Chooses values that count as often as their items weigh.
part of rollups

// Why weights were refused. An item is named by its position in the list that `Tree.new` was given.
pub type WeightError = negative(item: Int, weight: Int) | too_heavy

WeightError is Shown {
  fn text(self) -> LogLine {
    match self {
      :negative(item, weight) => "item {item} has the weight {weight}, which is negative"
      :too_heavy => "the items' weights add up to more than {Int.max_value()}"
    }
  }
}

// As `values_by`, but in every query an item counts as `weight_of(item)` copies of itself. Each
// item's weight is asked for once, and its value once unless it weighs 0, which leaves it out. It
// takes O(nodes + n log n) time, however large the weights are.
pub fn Tree.weighted_values_by<T: Owned + Copy, V: Owned + Copy + Ordered>(
  self,
  value_of: fn(T) -> V,
  weight_of: fn(T) -> Int,
) -> Values<V> fails WeightError | Unordered {
  claim (fails WeightError)
    == (@items.any(item => weight_of(item) < 0) or @items.sum(weight_of) > Int.max_value())
  claim fails WeightError
    or fails == any item in @items { weight_of(item) > 0 and value_of(item) != value_of(item) }

  // The bound on adds goes by this number, so it doesn't depend on the weights.
  claim if succeeds { result.plan.item_count == @items.size }
  claim if succeeds {
    result.node_count() == @node_count() and every node in 0..@node_count() {
      are_values_of(result.branch(node), repeated(@branch(node), weight_of), value_of)
        and are_values_of(result.outside(node), repeated(@outside(node), weight_of), value_of)
    }
  }

  (values, _kept) = @weigh(value_of, weight_of)
  proof @branches_are_repeated(value_of, weight_of, _kept.counts, values)
  values
}

// Returns the weighted values, and the places of the items that they belong to.
fn Tree.weigh<T: Owned + Copy, V: Owned + Copy + Ordered>(
  self,
  value_of: fn(T) -> V,
  weight_of: fn(T) -> Int,
) -> (Values<V>, Selection) fails WeightError | Unordered {
  claim if succeeds { @is_kept_as(result.0, result.1, value_of, weight_of) }

  weights = @items.map(weight_of)
  check_weights(weights, @row)
  kept = Selection.new(weights)
  ranking = @rank_kept(kept, value_of)
  row = WeighedRow.new(ranking, kept.pick(weights))
  (Values { plan: Frozen.of(@plan.keeping(kept)), ranking, weighed: Frozen.of(row) }, kept)
}

// The index in this closure can only be proved by following the closure into `Ranking.new`. That's
// done here, where there's little else to search, since in a larger function or an importer's own
// it may fail (slow/claiming_caller.sh).
fn Tree.rank_kept<T: Owned + Copy, V: Owned + Copy + Ordered>(
  self,
  kept: Selection,
  value_of: fn(T) -> V,
) -> Ranking<V> fails Unordered {
  require kept.counts.size == @items.size + 1
  claim fails == any place in kept.places { value_of(@items[place]) != value_of(@items[place]) }
  claim if succeeds {
    result.ranks.ints().size == kept.places.size and every at, rank in result.ranks.ints() {
      result.distinct[rank] == value_of(@items[kept.places[at]])
    }
  }

  Ranking<V>.new(kept.places, place => {
    // This spares an importer from proving it.
    prove 0 <= place < @items.size
    value_of(@items[place])
  }) catch e {
    fail Unordered { item: @row.get(kept.places[e.at]) }
  }
}

// `row` has the position of each weight's item in the caller's list.
fn check_weights(weights: [Int], row: Numbers) fails WeightError {
  require weights.size == row.size()
  claim fails == (weights.any(weight => weight < 0) or weights.sum() > Int.max_value())

  if weights.find_where(weight => weight < 0) is some(place) {
    fail :negative(row.get(place), weights[place])
  }

  var total = 0
  for weight in weights { total = total.checked_add(weight) else fail :too_heavy }
}
