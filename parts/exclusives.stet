// Finds the values that occur only inside each branch.
part of rollups

// For each branch, the values that occur in it and nowhere else. A list for each node could take
// quadratic memory in a deep tree, so each value's rank is stored once, at the lowest such branch.
pub type Exclusives<V: Owned + Copy + Ordered> {
  plan: Frozen<Plan>,
  distinct: Frozen<List<V>>,
  homes: Homes,
}
  claim is_rising(@distinct) and @homes.fit(@plan, @distinct.size)

pub spec fn Exclusives.node_count(self) -> Int { @plan.step_of.size }

// The values that occur only inside a node's branch, in no particular order.
pub spec fn Exclusives.branch(self, node: Int) -> [V] {
  require 0 <= node < @node_count()

  @homes.listed_at(@plan, @plan.step_of[node]).map(rank => @distinct[rank])
}

// Finds the values that occur only inside each branch. It takes O(nodes + n log n) time.
pub fn Values.exclusives(self) -> Exclusives<V> {
  claim terminates
  claim never panics
  claim result.node_count() == @node_count()

  // A value is listed exactly when it occurs in the branch and nowhere else, and then only once.
  claim every node in 0..@node_count() {
    result.branch(node).all_distinct(value => value) and every value: V {
      result.branch(node).has(value) == (@branch(node).has(value) and not @outside(node).has(value))
    }
  }

  homes = Homes.new(@plan, @ranking)
  proof @homes_list_exclusives(homes)
  Exclusives { plan: @plan, distinct: @ranking.distinct, homes }
}

// Returns how many values occur only inside each branch.
pub fn Exclusives.counts(self) -> List<Int> {
  claim terminates
  claim never panics
  claim result.size == @node_count()
  claim every node, count in result { count == @branch(node).size }

  if_large.map(@plan.step_of, step => @homes.counts[step])
}

// Returns the values that occur only inside this node's branch, least first. It takes O(k log k)
// time for k of them.
pub fn Exclusives.in_branch(self, node: Int) -> List<V> {
  require 0 <= node < @plan.step_of.size
  claim terminates
  claim never panics
  claim result.is_sorted() and is_permutation(result, @branch(node))

  var ranks = @homes.confined_to(@plan, node)
  ranks.sort()
  values = if_large.map(ranks, rank => @distinct[rank])
  prove identical(values, ranks.map(rank => @distinct[rank]))
  values
}

proof fn Values.homes_list_exclusives(self, homes: Homes) {
  require homes.fit(@plan, @ranking.distinct.size)
  require every step in 0..@plan.steps.size {
    homes.are_right_at(@plan, step, @ranking.ranks.ints(), @ranking.distinct.size)
  }

  claim every node, step in @plan.step_of {
    listed = homes.listed_at(@plan, step).map(rank => @ranking.distinct[rank])
    listed.all_distinct(value => value) and every value: V {
      listed.has(value) == (@branch(node).has(value) and not @outside(node).has(value))
    }
  } by {
    ranks = homes.listed_at(@plan, step)
    @has_same_ranks_unweighed(node)
    exclusives_agree(ranks, @branch_ranks(node), @outside_ranks(node), @ranking.distinct)
  }
}
