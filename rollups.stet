// Answers that can't be added up from a branch's children, such as its number of distinct values,
// its most common value and its median, for every branch of a tree at once.
//
// A node is named by its position in the list of parents. Its branch is the node and all that's
// below it. Queries return a list with an answer for each node, in that same order. If the items
// have weights, a built-in query answers as if each were repeated as often as its weight.
//
// This file builds the tree. What can be asked of it is in parts/, with a file for each subject.

pub module

import ./if_large
import ./numbers { Numbers, narrow_limit }
import ./tracked { Tracked }
import ./tree/arrange { arrange }
import ./tree/layout { Span }
import ./tree/plan { Plan, Step, climbs_with }
import ./tree/selection { Selection }
import ./tree/shape { Shape }
import ./values/answers {
  are_top, are_values_of, distinct_count, distinct_counts_agree, exclusives_agree, is_median,
  is_mode, is_percentile, medians_agree, modes_agree, occurrences, percentiles_agree, repeated,
  tops_agree,
}
import ./values/halves { RankPair, is_middle }
import ./values/homes { Homes }
import ./values/label_numbers { Labels }
import ./values/labelled_podium { LabelledLead, is_least_in }
import ./values/leader { Lead, is_lead }
import ./values/podium { are_leads }
import ./values/pyramid { Fraction, is_on_target }
import ./values/ranking { Ranking }
import ./values/runs { is_rising }
import ./values/summary
import ./values/tallies {
  count_distinct, find_labelled_top_ranks, find_leads, find_middles, find_targets, find_top_ranks,
  find_weighed_leads,
}
import ./values/weighed {
  Weighed, WeighedRow, even_weights_change_nothing, spelled_out, weights_are_ignored,
}

part parts/roll_up, parts/values, parts/weights, parts/queries, parts/labels, parts/exclusives
part parts/proofs/weights, parts/proofs/queries, parts/proofs/labels

pub type TreeError = shape.TreeError

// A tree, or several, whose nodes each hold any number of items.
pub type Tree<T: Owned + Copy> {
  plan: Frozen<Plan>,
  // The items, in the order of the layout's row.
  items: List<T>,
  // Each one's position in the caller's list.
  row: Numbers,
}
  claim @items.size == @plan.place_count and @row.ints().size == @items.size
  claim @plan.item_count == @items.size

pub spec fn Tree.node_count(self) -> Int { @plan.step_of.size }

// The items in a node's branch.
pub spec fn Tree.branch(self, node: Int) -> [T] {
  require 0 <= node < @node_count()

  @plan.held_at(@plan.step_of[node], @items)
}

// The items that aren't in a node's branch.
pub spec fn Tree.outside(self, node: Int) -> [T] {
  require 0 <= node < @node_count()

  @plan.left_at(@plan.step_of[node], @items)
}

// `parents` has each node's parent, or none for a root, and `items` pairs a node with an item that
// it holds. Both may be in any order. It takes linear time.
pub fn Tree.new(parents: [Int?], items: [(Int, T)]) -> Tree<T> fails TreeError {
  claim terminates
  claim never panics

  // It's refused just if the parents aren't a forest, or an item's node doesn't exist.
  claim succeeds
    == (Shape.new(parents) succeeds and every item in items { 0 <= item.0 < parents.size })

  // A branch has each item that's held at or below its node, once, and the rest are outside it.
  claim if succeeds and Shape.new(parents) returns shape {
    result.node_count() == parents.size and every top in 0..parents.size {
      is_permutation(result.branch(top), shape.items_under(top, items))
        and is_permutation(result.outside(top), shape.items_outside(top, items))
    }
  }

  if max(parents.size, items.size) < narrow_limit {
    (plan, placed, row) = arrange<T, u32>(parents, items)
    Tree { plan: Frozen.of(plan), items: placed, row: :narrow(row) }
  } else {
    (plan, placed, row) = arrange<T, Int>(parents, items)
    Tree { plan: Frozen.of(plan), items: placed, row: :wide(row) }
  }
}
