// Answers that can't be added up from a branch's children, such as its number of distinct values,
// its most common value and its median, for every branch of a tree at once.
//
// A node is named by its position in the list of parents. Its branch is the node and all that's
// below it. Queries return a list with an answer for each node, in that same order. If the items
// have weights, a built-in query answers as if each were repeated as often as its weight.

pub module

import ./if_large
import ./numbers { Numbers, narrow_limit }
import ./tracked { Tracked }
import ./tree/arrange { arrange }
import ./tree/layout { Span }
import ./tree/plan { Plan, Step, climbs_with }
import ./tree/selection { Selection }
import ./tree/shape { Shape }
import ./values/answers {
  are_top, are_values_of, distinct_count, distinct_counts_agree, exclusives_agree, is_median,
  is_mode, is_percentile, medians_agree, modes_agree, occurrences, percentiles_agree, repeated,
  tops_agree,
}
import ./values/halves { RankPair, is_middle }
import ./values/homes { Homes }
import ./values/labelled_podium { LabelledLead, is_least_in }
import ./values/label_numbers { Labels }
import ./values/leader { Lead, is_lead }
import ./values/podium { are_leads }
import ./values/pyramid { Fraction, is_on_target }
import ./values/ranking { Ranking }
import ./values/runs { is_rising }
import ./values/summary
import ./values/tallies {
  count_distinct, find_labelled_top_ranks, find_leads, find_middles, find_targets, find_top_ranks,
  find_weighed_leads,
}
import ./values/weighed {
  Weighed, WeighedRow, even_weights_change_nothing, spelled_out, weights_are_ignored,
}

part proofs/rollups

pub type TreeError = shape.TreeError

// A summary of some items, which you define by how one item is added and removed.
pub trait Tally {
  type Item

  add(edit self, item: Self.Item)

  // Undoes `add`. The item is always the newest one that the tally still holds, so a tally that
  // can't subtract, such as a maximum, can keep a stack and pop it. Subtracting a float doesn't
  // undo adding it, so one branch's rounding errors or infinities would be left in the next.
  // README.md has a sum of floats that's right.
  remove(edit self, item: Self.Item)
}

// A tree, or several, whose nodes each hold any number of items.
pub type Tree<T: Owned + Copy> {
  plan: Frozen<Plan>,
  // The items, in the order of the layout's row.
  items: List<T>,
  // Each one's position in the caller's list.
  row: Numbers,
}
  claim @items.size == @plan.place_count and @row.ints().size == @items.size
  claim @plan.item_count == @items.size

pub spec fn Tree.node_count(self) -> Int { @plan.step_of.size }

// The items in a node's branch.
pub spec fn Tree.branch(self, node: Int) -> [T] {
  require 0 <= node < @node_count()

  @plan.held_at(@plan.step_of[node], @items)
}

// The items that aren't in a node's branch.
pub spec fn Tree.outside(self, node: Int) -> [T] {
  require 0 <= node < @node_count()

  @plan.left_at(@plan.step_of[node], @items)
}

// `parents` has each node's parent, or none for a root, and `items` pairs a node with an item that
// it holds. Both may be in any order. It takes linear time.
pub fn Tree.new(parents: [Int?], items: [(Int, T)]) -> Tree<T> fails TreeError {
  claim terminates
  claim never panics

  // It's refused just if the parents aren't a forest, or an item's node doesn't exist.
  claim succeeds
    == (Shape.new(parents) succeeds and every item in items { 0 <= item.0 < parents.size })

  // A branch has each item that's held at or below its node, once, and the rest are outside it.
  claim if succeeds and Shape.new(parents) returns shape {
    result.node_count() == parents.size and every top in 0..parents.size {
      is_permutation(result.branch(top), shape.items_under(top, items))
        and is_permutation(result.outside(top), shape.items_outside(top, items))
    }
  }

  if max(parents.size, items.size) < narrow_limit {
    (plan, placed, row) = arrange<T, u32>(parents, items)
    Tree { plan: Frozen.of(plan), items: placed, row: :narrow(row) }
  } else {
    (plan, placed, row) = arrange<T, Int>(parents, items)
    Tree { plan: Frozen.of(plan), items: placed, row: :wide(row) }
  }
}

// Returns `answer(node, tally)` for each node, where the tally holds just that branch's items.
//
// The nodes are visited, and the items added, in no particular order. None of the n items is added
// more than log2(n) + 1 times. If `answer` fails, this stops and passes the failure on.
pub fn Tree.roll_up<T: Owned + Copy, S: Tally of T, A: Owned, E>(
  self,
  take empty: S,
  answer: fn(Int, S) -> A fails E,
) -> List<A> fails E {
  // Each answer is read from a tally that holds just its node's branch, and is at that position.
  claim before Tracked<T, S>.ask(tally, node) {
    0 <= node < @node_count() and tally.held == @places(node)
  }

  claim if succeeds {
    result.size == @node_count() and every node, found in result { was_given<T, S, A>(node, found) }
  }

  // A tally is only asked to remove the newest item that it holds.
  claim before Tracked<T, S>.remove(tally, items, place) {
    identical(items, @items) and tally.held.last() == place
  }

  // None of the n items is added more than log2(n) + 1 times.
  claim before Tracked<T, S>.add(_, items) { identical(items, @items) }
  claim every place in 0..@items.size { 1 << times_added(place) <= 2 * @items.size }

  var tally = Tracked<T, S>.new(empty), held = Span { start: 0, end: 0 }
  var answers = List<A?>.filled_by(@plan.steps.size, _ => none)

  // The first climb has a root's items, so leaving it until last saves removing them.
  for turn, climb in reverse @plan.climbs {
    invariant held.start <= held.end <= @items.size
      and tally.held == range_list(held.start, held.end)

    invariant every step in @plan.steps { step.climb < turn or answers[step.node] is not none }
    invariant @has_added(turn, 0, 0)

    for place in reverse held.start..held.end {
      invariant tally.held == range_list(held.start, place)

      tally.remove(@items, place)
    }

    prove every place in 0..@items.size {
      times_added(place) + Int(climb.has(place, @plan.steps))
        <= climbs_with(place, @plan.climbs, @plan.steps)
    }

    var end = climb.start
    for at in climb.first_step..climb.end_step {
      invariant end == if at == climb.first_step { climb.start } else { @plan.steps[at - 1].end }
      invariant tally.held == range_list(climb.start, end)
      invariant every node, found in answers {
        if found is some(given) { was_given<T, S, A>(node, given) }
      }

      invariant every other, step in @plan.steps {
        answers[step.node] is not none or step.climb < turn or at <= other < climb.end_step
      }

      // This climb has added just the places before `end`.
      invariant @has_added(turn + 1, climb.start, end)

      step = @plan.steps[at]
      for next in end..step.end {
        invariant tally.held == range_list(climb.start, next)
        invariant @has_added(turn + 1, climb.start, next)

        tally.add(@items, next)
      }

      end = step.end
      answers[step.node] = some(tally.ask(step.node, answer))
    }

    held = Span { start: climb.start, end }
  }

  prove every at in @plan.step_of { answers[@plan.steps[at].node] is not none }
  all_present(answers)
}

fn all_present<A: Owned>(take answers: List<A?>) -> List<A> {
  proved require every found in answers { found is not none }
  claim never panics
  claim result.size == answers.size
    and every node, found in answers { identical(found, some(result[node])) }

  var present = List<A>()
  for found in take answers { present.push(found else panic("a plan visits every node")) }
  present
}

// The places of a branch's items.
spec fn Tree.places(self, node: Int) -> [Int] {
  require 0 <= node < @node_count()
  claim result.size == @branch(node).size and every at, place in result {
    0 <= place < @items.size and identical(@items[place], @branch(node)[at])
  }

  step = @plan.steps[@plan.step_of[node]]
  range_list(@plan.climbs[step.climb].start, step.end)
}

// Whether `answer` has returned this for the node.
spec fn was_given<T: Owned, S: Tally of T, A: Owned>(node: Int, found: A) -> Bool {
  any Tracked<T, S>.ask<A>(_, asked) returned given { asked == node and identical(given, found) }
}

spec fn times_added(place: Int) -> Int { Tracked.add(place: place).calls.size }

// A value for each of a tree's items, sorted once for any number of queries.
pub type Values<V: Owned + Copy + Ordered> {
  // Items that weigh 0 are in neither of these, so the queries that ignore weights never see them.
  plan: Frozen<Plan>,
  ranking: Ranking<V>,
  // The same ranks with their weights, if the caller gave any.
  weighed: Frozen<WeighedRow>? = none,
}
  claim @ranking.ranks.ints().size == @plan.place_count
  claim if @weighed is some(row) {
    row.rank_count == @ranking.distinct.size
      and row.entries.map(entry => entry.rank) == @ranking.ranks.ints()
  }

pub spec fn Values.node_count(self) -> Int { @plan.step_of.size }

// The values in a node's branch, each repeated as often as its item weighs.
pub spec fn Values.branch(self, node: Int) -> [V] {
  require 0 <= node < @node_count()

  @branch_ranks(node).map(rank => @ranking.distinct[rank])
}

// The values of the items that aren't in a node's branch.
pub spec fn Values.outside(self, node: Int) -> [V] {
  require 0 <= node < @node_count()

  @outside_ranks(node).map(rank => @ranking.distinct[rank])
}

spec fn Values.outside_ranks(self, node: Int) -> [Int] {
  require 0 <= node < @node_count()
  claim every rank in result { 0 <= rank < @ranking.distinct.size }

  step = @plan.step_of[node]
  if @weighed is some(row) { return spelled_out(@plan.left_at(step, row.entries)) }
  @plan.left_at(step, @ranking.ranks.ints())
}

spec fn Values.branch_ranks(self, node: Int) -> [Int] {
  require 0 <= node < @node_count()
  claim every rank in result { 0 <= rank < @ranking.distinct.size }

  step = @plan.step_of[node]
  if @weighed is some(row) { return spelled_out(@plan.held_at(step, row.entries)) }
  @plan.held_at(step, @ranking.ranks.ints())
}

// Items that were given no weights each weigh 1.
fn Values.weighed_row(self) -> Frozen<WeighedRow> {
  claim result.entries.size == @plan.place_count
  claim result.entries.map(entry => entry.rank) == @ranking.ranks.ints()
  claim every node, step in @plan.step_of {
    spelled_out(@plan.held_at(step, result.entries)) == @branch_ranks(node)
  } by {
    if @weighed is none {
      even_weights_change_nothing(@plan.held_at(step, result.entries), @branch_ranks(node))
    }
  }

  @weighed else Frozen.of(WeighedRow.even(@ranking))
}

// This item's value is or contains a NaN. That has no place in the order, so it would make the
// answers arbitrary. The item is named by its position in the list that `Tree.new` was given.
pub data Unordered { item: Int }

Unordered is Shown {
  fn text(self) -> LogLine { "the value of item {@item} can't be put in order" }
}

// Chooses the value that queries are about, such as a sale's customer. It takes O(n log n) time.
pub fn Tree.values_by<T: Owned + Copy, V: Owned + Copy + Ordered>(
  self,
  value_of: fn(T) -> V,
) -> Values<V> fails Unordered {
  claim fails == any item in @items { value_of(item) != value_of(item) }
  claim if succeeds { result.plan.item_count == @items.size }
  claim if succeeds {
    result.node_count() == @node_count() and every node in 0..@node_count() {
      result.branch(node) == @branch(node).map(value_of)
        and result.outside(node) == @outside(node).map(value_of)
    }
  }

  ranking = Ranking<V>.new(@items, value_of) catch e { fail Unordered { item: @row.get(e.at) } }
  Values { plan: @plan, ranking }
}

// Why weights were refused. An item is named by its position in the list that `Tree.new` was given.
pub type WeightError = negative(item: Int, weight: Int) | too_heavy

WeightError is Shown {
  fn text(self) -> LogLine {
    match self {
      :negative(item, weight) => "item {item} has the weight {weight}, which is negative"
      :too_heavy => "the items' weights add up to more than {Int.max_value()}"
    }
  }
}

// As `values_by`, but in every query an item counts as `weight_of(item)` copies of itself. Each
// item's weight is asked for once, and its value once unless it weighs 0, which leaves it out. It
// takes O(nodes + n log n) time, however large the weights are.
pub fn Tree.weighted_values_by<T: Owned + Copy, V: Owned + Copy + Ordered>(
  self,
  value_of: fn(T) -> V,
  weight_of: fn(T) -> Int,
) -> Values<V> fails WeightError | Unordered {
  claim (fails WeightError)
    == (@items.any(item => weight_of(item) < 0) or @items.sum(weight_of) > Int.max_value())
  claim fails WeightError
    or fails == any item in @items { weight_of(item) > 0 and value_of(item) != value_of(item) }

  // The bound on adds goes by this number, so it doesn't depend on the weights.
  claim if succeeds { result.plan.item_count == @items.size }
  claim if succeeds {
    result.node_count() == @node_count() and every node in 0..@node_count() {
      are_values_of(result.branch(node), repeated(@branch(node), weight_of), value_of)
        and are_values_of(result.outside(node), repeated(@outside(node), weight_of), value_of)
    }
  }

  @weigh(value_of, weight_of).0
}

// Returns the weighted values, and the places of the items that they belong to.
fn Tree.weigh<T: Owned + Copy, V: Owned + Copy + Ordered>(
  self,
  value_of: fn(T) -> V,
  weight_of: fn(T) -> Int,
) -> (Values<V>, Selection) fails WeightError | Unordered {
  claim (fails WeightError)
    == (@items.any(item => weight_of(item) < 0) or @items.sum(weight_of) > Int.max_value())
  claim fails WeightError
    or fails == any item in @items { weight_of(item) > 0 and value_of(item) != value_of(item) }

  claim if succeeds { @is_weighed_as(result.0, value_of, weight_of) }
  claim if succeeds { @is_kept_as(result.0, result.1, value_of, weight_of) }

  weights = @items.map(weight_of)
  check_weights(weights, @row)
  kept = Selection.new(weights)
  ranking = Ranking<V>.new(kept.places, place => value_of(@items[place])) catch e {
    fail Unordered { item: @row.get(kept.places[e.at]) }
  }

  proof kept.total_is_kept(weights, weights.size)
  row = WeighedRow.new(ranking, kept.places.map(place => weights[place]))
  values = Values { plan: Frozen.of(@plan.keeping(kept)), ranking, weighed: Frozen.of(row) }
  proof @branches_are_repeated(value_of, weight_of, kept.counts, values)
  (values, kept)
}

// `row` has the position of each weight's item in the caller's list.
fn check_weights(weights: [Int], row: Numbers) fails WeightError {
  require weights.size == row.size()
  claim fails == (weights.any(weight => weight < 0) or weights.sum() > Int.max_value())

  if weights.find_where(weight => weight < 0) is some(place) {
    fail :negative(row.get(place), weights[place])
  }

  var total = 0
  for weight in weights { total = total.checked_add(weight) else fail :too_heavy }
}

// `summarize` keeps the bound on adds, so a query that calls it just once does too.
spec fn is_summarized_once() -> Bool { summary.summarize.calls.size == 1 }

// Returns how many different values each branch has. It takes O(nodes + n log n) time.
pub fn Values.distinct_counts(self) -> List<Int> {
  claim terminates
  claim never panics
  claim is_summarized_once()
  claim result.size == @node_count()
  claim every node, count in result { count == distinct_count(@branch(node)) } by {
    @has_same_ranks_unweighed(node)
    distinct_counts_agree(@branch_ranks(node), @ranking.distinct, @branch(node))
  }

  counts = count_distinct(@plan, @ranking)
  if_large.map(@plan.step_of, step => counts[step])
}

// One of a branch's most common values, and how often it occurs there.
pub data Mode<V> { value: V, count: Int }

// Returns each branch's most common value, or none if it has no items. Of values that are equally
// common, the least wins. It takes O(nodes + n log n) time.
pub fn Values.modes(self) -> List<Mode<V>?> {
  claim terminates
  claim never panics
  claim is_summarized_once()
  claim result.size == @node_count()
  claim every node, found in result {
    if found is some(mode) {
      is_mode(@branch(node), mode.value, mode.count)
    } else {
      @branch(node).is_empty()
    }
  }

  leads = if @weighed is some(row) {
    find_weighed_leads(@plan, row)
  } else {
    find_leads(@plan, @ranking)
  }

  proof @leads_are_modes(leads)
  if_large.map(@plan.step_of, step => {
    lead = leads[step]
    if lead.count == 0 { return none }
    Mode { value: @ranking.distinct[lead.rank], count: lead.count }
  })
}

// `top_values` was asked for fewer than no values.
pub data NegativeK { k: Int }

NegativeK is Shown {
  fn text(self) -> LogLine {
    "can't list the top {@k} values, since that's a negative number"
  }
}

// Returns each branch's `k` most common values with their counts, commonest first, or all of them
// if it has fewer. Of values that are equally common the least comes first, also at the cut. It
// takes O(nodes + (listed + n log n) log k) time.
pub fn Values.top_values(self, k: Int) -> List<List<Mode<V>>> fails NegativeK {
  claim terminates
  claim never panics
  claim fails == (k < 0)
  claim if succeeds { is_summarized_once() }
  claim if succeeds {
    result.size == @node_count() and every node, top in result {
      are_top(@branch(node), k, top.map(mode => mode.value))
        and every mode in top { mode.count == occurrences(@branch(node), mode.value) }
    }
  }

  if k < 0 { fail NegativeK { k } }

  tops = find_top_ranks(@plan, @weighed_row(), k)
  proof @leads_are_tops(k, tops)
  if_large.map(@plan.step_of, step => {
    tops[step].map(lead => Mode { value: @ranking.distinct[lead.rank], count: lead.count })
  })
}

// A value and a label for each of a tree's items.
pub type LabelledValues<V: Owned + Copy + Ordered> {
  // The same values without their labels, for the other queries.
  pub readonly values: Values<V>,
  labels: Labels,
}
  claim @labels.numbers().size == @values.plan.place_count

// Whether an item in a node's branch has this value and this label, and weighs something.
pub spec fn LabelledValues.has(self, node: Int, value: V, label: Text) -> Bool {
  require 0 <= node < @values.node_count()

  span = @values.plan.span(node)
  any place in span.start..span.end { @has_at(place, value, label) }
}

spec fn LabelledValues.has_at(self, place: Int, value: V, label: Text) -> Bool {
  require 0 <= place < @values.plan.place_count

  @values.ranking.distinct[@values.ranking.ranks.ints()[place]] == value
    and @labels.text(@labels.numbers()[place]).value == label
}

// Whether this is the least label that isn't empty, of those that the branch's items give the
// value, or is empty and so are they all.
pub spec fn LabelledValues.is_least(self, node: Int, value: V, label: Text) -> Bool {
  require 0 <= node < @values.node_count()

  @has(node, value, label) and every other: Text {
    if other != "" and @has(node, value, other) { label != "" and label <= other }
  }
}

// As `values_by`, but each item also has a label to show beside its value, such as a customer's
// name beside an account number. Each item's label is asked for once, and any text will do.
pub fn Tree.labelled_values_by<T: Owned + Copy, V: Owned + Copy + Ordered>(
  self,
  value_of: fn(T) -> V,
  label_of: fn(T) -> Text,
) -> LabelledValues<V> fails Unordered {
  // Labels change neither what's refused nor the values.
  claim succeeds == (@values_by(value_of) succeeds)
  claim if succeeds and @values_by(value_of) returns plain { identical(result.values, plain) }
  claim if succeeds {
    result.values.node_count() == @node_count() and every node in 0..@node_count() {
      every value: V {
        every label: Text {
          result.has(node, value, label)
            == any item in @branch(node) { value_of(item) == value and label_of(item) == label }
        }
      }
    }
  }

  values = @values_by(value_of)
  LabelledValues { values, labels: Labels.new(@items, label_of) }
}

// As `weighted_values_by`, with labels as in `labelled_values_by`. An item that weighs 0 is left
// out, so its label is never asked for.
pub fn Tree.labelled_weighted_values_by<T: Owned + Copy, V: Owned + Copy + Ordered>(
  self,
  value_of: fn(T) -> V,
  weight_of: fn(T) -> Int,
  label_of: fn(T) -> Text,
) -> LabelledValues<V> fails WeightError | Unordered {
  // Labels change neither what's refused nor the values.
  claim succeeds == (@weighted_values_by(value_of, weight_of) succeeds)
  claim (fails WeightError) == (@weighted_values_by(value_of, weight_of) fails WeightError)
  claim if succeeds and @weighted_values_by(value_of, weight_of) returns plain {
    identical(result.values, plain)
  }

  claim if succeeds {
    result.values.node_count() == @node_count() and every node in 0..@node_count() {
      every value: V {
        every label: Text {
          result.has(node, value, label) == any item in @branch(node) {
            weight_of(item) > 0 and value_of(item) == value and label_of(item) == label
          }
        }
      }
    }
  }

  (values, kept) = @weigh(value_of, weight_of)
  labels = Labels.new(kept.places, place => label_of(@items[place]))
  labelled = LabelledValues { values, labels }

  // These can't go in a lemma, where a `label_of` that builds its text isn't known to return.
  prove every at, place in kept.places {
    labelled.has_at(at, value_of(@items[place]), label_of(@items[place]))
  }

  prove every node in 0..@node_count() {
    every item in @branch(node) {
      if weight_of(item) > 0 { labelled.has(node, value_of(item), label_of(item)) }
    }
  } by {
    prove every at, place in kept.places {
      if @plan.span(node).has(place) {
        labelled.has(node, value_of(@items[place]), label_of(@items[place]))
      }
    }
  }

  prove every node in 0..@node_count() {
    span = labelled.values.plan.span(node)
    every at in span.start..span.end {
      any item in @branch(node) {
        weight_of(item) > 0 and labelled.has_at(at, value_of(item), label_of(item))
      }
    }
  } by {
    short = labelled.values.plan.span(node)
    prove every at in short.start..short.end {
      identical(@branch(node)[kept.places[at] - @plan.span(node).start], @items[kept.places[at]])
    }
  }

  labelled
}

// One of a branch's top values, with a label. That's shared and not copied, since a deep tree may
// list a long one at every node.
pub data LabelledMode<V> { value: V, label: Frozen<Text>, count: Int }

// As `Values.top_values`, and in the same time, but each value has a label. That's the least one
// that isn't empty, of the branch's own items that have the value, so it doesn't depend on the
// order of the items. It's empty only if all of theirs are.
pub fn LabelledValues.top_values(self, k: Int) -> List<List<LabelledMode<V>>> fails NegativeK {
  claim terminates
  claim never panics
  claim fails == (k < 0)
  claim if succeeds { is_summarized_once() }
  claim if succeeds {
    result.size == @values.node_count() and every node, top in result {
      are_top(@values.branch(node), k, top.map(mode => mode.value))
        and every mode in top { mode.count == occurrences(@values.branch(node), mode.value) }
    }
  }

  claim if succeeds {
    every node, top in result {
      every mode in top { @is_least(node, mode.value, mode.label.value) }
    }
  }

  if k < 0 { fail NegativeK { k } }

  tops = find_labelled_top_ranks(@values.plan, @values.weighed_row(), @labels, k)
  proof @leads_are_tops(k, tops)
  proof @labels_are_least(tops)
  if_large.map(@values.plan.step_of, step => {
    tops[step].map(top => LabelledMode {
      value: @values.ranking.distinct[top.lead.rank],
      label: @labels.text(top.label),
      count: top.lead.count,
    })
  })
}

// The two middle values of a branch, counting repeats. With an odd number of items, they're the
// same. Values needn't be numbers, so taking their mean is left to you.
pub data Median<V> { low: V, high: V }

// Returns each branch's median, or none if it has no items. It takes O(nodes + n log² n) time,
// and with weights as long as `percentiles`.
pub fn Values.medians(self) -> List<Median<V>?> {
  claim terminates
  claim never panics
  claim is_summarized_once()
  claim result.size == @node_count()
  claim every node, found in result {
    if found is some(median) {
      is_median(@branch(node), median.low, median.high)
    } else {
      @branch(node).is_empty()
    }
  }

  middles = if @weighed is some(row) {
    find_targets(@plan, row, :middle)
  } else {
    find_middles(@plan, @ranking)
  }

  proof @middles_are_medians(middles)

  // Without this step, the search for why the indexes below are in range only just succeeds.
  prove every step in @plan.step_of {
    0 <= step < middles.size
      and if middles[step] is some(middle) {
        0 <= middle.low < @ranking.distinct.size and 0 <= middle.high < @ranking.distinct.size
      }
  }

  if_large.map(@plan.step_of, step => {
    middle = try middles[step]
    Median { low: @ranking.distinct[middle.low], high: @ranking.distinct[middle.high] }
  })
}

// `percentiles` was given a fraction that's below 0 or above 1, or a denominator that's below 1.
pub data BadFraction { numerator: Int, denominator: Int }

BadFraction is Shown {
  fn text(self) -> LogLine {
    if @denominator < 1 {
      "the fraction {@numerator}/{@denominator} has a denominator below 1"
    } else {
      "the fraction {@numerator}/{@denominator} isn't between 0 and 1"
    }
  }
}

// Returns the least of each branch's values that, with those below it, makes up at least this
// fraction of the branch, or none if it has no items. So `percentiles(99, 100)` is the 99th
// percentile. The comparison is exact. It takes O((nodes + n log n) log n) time.
pub fn Values.percentiles(self, numerator: Int, denominator: Int) -> List<V?> fails BadFraction {
  claim terminates
  claim never panics
  claim fails == (denominator < 1 or numerator < 0 or numerator > denominator)
  claim if succeeds { is_summarized_once() }
  claim if succeeds {
    result.size == @node_count() and every node, found in result {
      if found is some(value) {
        is_percentile(@branch(node), numerator, denominator, value)
      } else {
        @branch(node).is_empty()
      }
    }
  }

  if denominator < 1 or not 0 <= numerator <= denominator {
    fail BadFraction { numerator, denominator }
  }

  share = Fraction { numerator, denominator }
  found = find_targets(@plan, @weighed_row(), :percentile(share))
  proof @targets_are_percentiles(share, found)
  if_large.map(@plan.step_of, step => {
    pair = try found[step]
    some(@ranking.distinct[pair.low])
  })
}

// For each branch, the values that occur in it and nowhere else. A list for each node could take
// quadratic memory in a deep tree, so each value's rank is stored once, at the lowest such branch.
pub type Exclusives<V: Owned + Copy + Ordered> {
  plan: Frozen<Plan>,
  distinct: Frozen<List<V>>,
  homes: Homes,
}
  claim is_rising(@distinct) and @homes.fit(@plan, @distinct.size)

pub spec fn Exclusives.node_count(self) -> Int { @plan.step_of.size }

// The values that occur only inside a node's branch, in no particular order.
pub spec fn Exclusives.branch(self, node: Int) -> [V] {
  require 0 <= node < @node_count()

  @homes.listed_at(@plan, @plan.step_of[node]).map(rank => @distinct[rank])
}

// Finds the values that occur only inside each branch. It takes O(nodes + n log n) time.
pub fn Values.exclusives(self) -> Exclusives<V> {
  claim terminates
  claim never panics
  claim result.node_count() == @node_count()

  // A value is listed exactly when it occurs in the branch and nowhere else, and then only once.
  claim every node in 0..@node_count() {
    result.branch(node).all_distinct(value => value) and every value: V {
      result.branch(node).has(value) == (@branch(node).has(value) and not @outside(node).has(value))
    }
  }

  homes = Homes.new(@plan, @ranking)
  proof @homes_list_exclusives(homes)
  Exclusives { plan: @plan, distinct: @ranking.distinct, homes }
}

// Returns how many values occur only inside each branch.
pub fn Exclusives.counts(self) -> List<Int> {
  claim terminates
  claim never panics
  claim result.size == @node_count()
  claim every node, count in result { count == @branch(node).size }

  if_large.map(@plan.step_of, step => @homes.counts[step])
}

// Returns the values that occur only inside this node's branch, least first. It takes O(k log k)
// time for k of them.
pub fn Exclusives.in_branch(self, node: Int) -> List<V> {
  require 0 <= node < @plan.step_of.size
  claim terminates
  claim never panics
  claim result.is_sorted() and is_permutation(result, @branch(node))

  var ranks = @homes.confined_to(@plan, node)
  ranks.sort()
  values = if_large.map(ranks, rank => @distinct[rank])
  prove identical(values, ranks.map(rank => @distinct[rank]))
  values
}
