// Chooses a value for each item, which the built-in queries are then about.
part of rollups

// A value for each of a tree's items, sorted once for any number of queries.
pub type Values<V: Owned + Copy + Ordered> {
  // Items that weigh 0 are in neither of these, so the queries that ignore weights never see them.
  plan: Frozen<Plan>,
  ranking: Ranking<V>,
  // The same ranks with their weights, if the caller gave any.
  weighed: Frozen<WeighedRow>? = none,
}
  claim @ranking.ranks.ints().size == @plan.place_count
  claim if @weighed is some(row) {
    row.rank_count == @ranking.distinct.size
      and row.entries.map(entry => entry.rank) == @ranking.ranks.ints()
  }

pub spec fn Values.node_count(self) -> Int { @plan.step_of.size }

// The values in a node's branch, each repeated as often as its item weighs.
pub spec fn Values.branch(self, node: Int) -> [V] {
  require 0 <= node < @node_count()

  @branch_ranks(node).map(rank => @ranking.distinct[rank])
}

// The values of the items that aren't in a node's branch.
pub spec fn Values.outside(self, node: Int) -> [V] {
  require 0 <= node < @node_count()

  @outside_ranks(node).map(rank => @ranking.distinct[rank])
}

spec fn Values.outside_ranks(self, node: Int) -> [Int] {
  require 0 <= node < @node_count()
  claim every rank in result { 0 <= rank < @ranking.distinct.size }

  step = @plan.step_of[node]
  if @weighed is some(row) { return spelled_out(@plan.left_at(step, row.entries)) }
  @plan.left_at(step, @ranking.ranks.ints())
}

spec fn Values.branch_ranks(self, node: Int) -> [Int] {
  require 0 <= node < @node_count()
  claim every rank in result { 0 <= rank < @ranking.distinct.size }

  step = @plan.step_of[node]
  if @weighed is some(row) { return spelled_out(@plan.held_at(step, row.entries)) }
  @plan.held_at(step, @ranking.ranks.ints())
}

// Items that were given no weights each weigh 1.
fn Values.weighed_row(self) -> Frozen<WeighedRow> {
  claim result.entries.size == @plan.place_count
  claim result.entries.map(entry => entry.rank) == @ranking.ranks.ints()
  claim every node, step in @plan.step_of {
    spelled_out(@plan.held_at(step, result.entries)) == @branch_ranks(node)
  } by {
    if @weighed is none {
      even_weights_change_nothing(@plan.held_at(step, result.entries), @branch_ranks(node))
    }
  }

  @weighed else Frozen.of(WeighedRow.even(@ranking))
}

// This item's value is or contains a NaN. That has no place in the order, so it would make the
// answers arbitrary. The item is named by its position in the list that `Tree.new` was given.
pub data Unordered { item: Int }

Unordered is Shown {
  fn text(self) -> LogLine { "the value of item {@item} can't be put in order" }
}

// Chooses the value that queries are about, such as a sale's customer. It takes O(n log n) time.
pub fn Tree.values_by<T: Owned + Copy, V: Owned + Copy + Ordered>(
  self,
  value_of: fn(T) -> V,
) -> Values<V> fails Unordered {
  claim fails == any item in @items { value_of(item) != value_of(item) }
  claim if succeeds { result.plan.item_count == @items.size }
  claim if succeeds {
    result.node_count() == @node_count() and every node in 0..@node_count() {
      result.branch(node) == @branch(node).map(value_of)
        and result.outside(node) == @outside(node).map(value_of)
    }
  }

  ranking = Ranking<V>.new(@items, value_of) catch e { fail Unordered { item: @row.get(e.at) } }
  Values { plan: @plan, ranking }
}
