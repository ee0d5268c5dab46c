// Why the answers about a plan's steps and ranks are those about the caller's nodes and values.
part of rollups

// Whether the adds so far are those of the climbs from `first` on, and the places `start..end`.
spec fn Tree.has_added(self, first: Int, start: Int, end: Int) -> Bool {
  0 <= first <= @plan.climbs.size and every place in 0..@items.size {
    times_added(place)
      == climbs_with(place, @plan.climbs[first..], @plan.steps) + Int(start <= place < end)
  }
}

proof fn Values.leads_are_modes(self, leads: [Lead]) {
  require leads.size == @plan.steps.size
  require every node, step in @plan.step_of { is_lead(@branch_ranks(node), leads[step]) }
  claim every node, step in @plan.step_of {
    lead = leads[step]
    if lead.count != 0 {
      0 <= lead.rank < @ranking.distinct.size
        and is_mode(@branch(node), @ranking.distinct[lead.rank], lead.count)
    }
  } by {
    found = leads[step]
    if found.count != 0 {
      modes_agree(@branch_ranks(node), @ranking.distinct, @branch(node), found.rank, found.count)
    }
  }
}

proof fn Values.middles_are_medians(self, middles: [RankPair?]) {
  require middles.size == @plan.steps.size
  require every node, step in @plan.step_of { is_middle(@branch_ranks(node), middles[step]) }

  claim every node, step in @plan.step_of {
    if middles[step] is some(middle) {
      0 <= middle.low < @ranking.distinct.size
        and 0 <= middle.high < @ranking.distinct.size
        and is_median(@branch(node), @ranking.distinct[middle.low], @ranking.distinct[middle.high])
    }
  } by {
    if middles[step] is some(pair) {
      medians_agree(@branch_ranks(node), @ranking.distinct, @branch(node), pair.low, pair.high)
    }
  }
}

proof fn Values.homes_list_exclusives(self, homes: Homes) {
  require homes.fit(@plan, @ranking.distinct.size)
  require every step in 0..@plan.steps.size {
    homes.are_right_at(@plan, step, @ranking.ranks.ints(), @ranking.distinct.size)
  }

  claim every node, step in @plan.step_of {
    listed = homes.listed_at(@plan, step).map(rank => @ranking.distinct[rank])
    listed.all_distinct(value => value) and every value: V {
      listed.has(value) == (@branch(node).has(value) and not @outside(node).has(value))
    }
  } by {
    ranks = homes.listed_at(@plan, step)
    @has_same_ranks_unweighed(node)
    exclusives_agree(ranks, @branch_ranks(node), @outside_ranks(node), @ranking.distinct)
  }
}

proof fn Values.leads_are_tops(self, k: Int, tops: [List<Lead>]) {
  require tops.size == @plan.steps.size
  require every node, step in @plan.step_of { are_leads(@branch_ranks(node), k, tops[step]) }
  claim every node, step in @plan.step_of {
    (every lead in tops[step] {
      0 <= lead.rank < @ranking.distinct.size
        and lead.count == occurrences(@branch(node), @ranking.distinct[lead.rank])
    }) and are_top(@branch(node), k, tops[step].map(lead => @ranking.distinct[lead.rank]))
  } by {
    top = tops[step].map(lead => lead.rank)
    top_values = tops[step].map(lead => @ranking.distinct[lead.rank])
    tops_agree(@branch_ranks(node), @ranking.distinct, @branch(node), k, top, top_values)
  }
}

proof fn Values.targets_are_percentiles(self, share: Fraction, found: [RankPair?]) {
  require found.size == @plan.steps.size
  require every node, step in @plan.step_of {
    is_on_target(:percentile(share), @branch_ranks(node), found[step])
  }

  claim every node, step in @plan.step_of {
    if found[step] is some(ranks) {
      0 <= ranks.low < @ranking.distinct.size
        and is_percentile(
          @branch(node),
          share.numerator,
          share.denominator,
          @ranking.distinct[ranks.low],
        )
    }
  } by {
    if found[step] is some(pair) {
      percentiles_agree(
        @branch_ranks(node),
        @ranking.distinct,
        @branch(node),
        share.numerator,
        share.denominator,
        pair.low,
      )
    }
  }
}

// The queries that only ask which values occur can go by the ranks alone.
proof fn Values.has_same_ranks_unweighed(self, node: Int) {
  spec inside = @plan.held_at(@plan.step_of[node], @ranking.ranks.ints())
  spec outside = @plan.left_at(@plan.step_of[node], @ranking.ranks.ints())

  require 0 <= node < @node_count()

  claim distinct_count(@branch_ranks(node)) == distinct_count(inside)
  claim every rank: Int {
    @branch_ranks(node).has(rank) == inside.has(rank)
      and @outside_ranks(node).has(rank) == outside.has(rank)
  }

  if @weighed is some(row) {
    weights_are_ignored(@plan.held_at(@plan.step_of[node], row.entries), inside)
    weights_are_ignored(@plan.left_at(@plan.step_of[node], row.entries), outside)
  }
}

// Each item that weighs something has an entry, at the position that `counts` gives.
spec fn are_entries<T: Exact, V: Exact + Equal>(
  items: [T],
  value_of: fn(T) -> V,
  weight_of: fn(T) -> Int,
  counts: [Int],
  entries: [Weighed],
  distinct: [V],
) -> Bool {
  counts.size == items.size + 1
    and counts[0] == 0
    and counts[items.size] == entries.size
    and (every count in counts { 0 <= count <= entries.size })
    and (every later in 0..counts.size {
      every at in 0..later { counts[at] <= counts[later] }
    })
    and (every entry in entries { 0 <= entry.rank < distinct.size })
    and every place, item in items {
      counts[place + 1] == counts[place] + Int(weight_of(item) > 0)
        and if weight_of(item) > 0 {
          entry = entries[counts[place]]
          entry.weight == weight_of(item) and distinct[entry.rank] == value_of(item)
        }
    }
}

proof fn copies_agree<T: Exact, V: Exact + Equal>(
  items: [T],
  value_of: fn(T) -> V,
  weight_of: fn(T) -> Int,
  counts: [Int],
  entries: [Weighed],
  distinct: [V],
  start: Int,
  end: Int,
) {
  require are_entries(items, value_of, weight_of, counts, entries, distinct),
    0 <= start <= end <= items.size
  decreases end
  claim are_values_of(
    spelled_out(entries[counts[start]..counts[end]]).map(rank => distinct[rank]),
    repeated(items[start..end], weight_of),
    value_of,
  )

  if start == end { return }
  copies_agree(items, value_of, weight_of, counts, entries, distinct, start, end - 1)
}

proof fn rest_agrees<T: Exact, V: Exact + Equal>(
  items: [T],
  value_of: fn(T) -> V,
  weight_of: fn(T) -> Int,
  counts: [Int],
  entries: [Weighed],
  distinct: [V],
  start: Int,
  end: Int,
) {
  require are_entries(items, value_of, weight_of, counts, entries, distinct),
    0 <= start <= end <= items.size
  claim are_values_of(
    spelled_out(entries[..counts[start]] + entries[counts[end]..]).map(rank => distinct[rank]),
    repeated(items[..start] + items[end..], weight_of),
    value_of,
  )

  copies_agree(items, value_of, weight_of, counts, entries, distinct, 0, start)
  copies_agree(items, value_of, weight_of, counts, entries, distinct, end, items.size)
}

proof fn Tree.branches_are_repeated<T: Owned + Copy, V: Owned + Copy + Ordered>(
  self,
  value_of: fn(T) -> V,
  weight_of: fn(T) -> Int,
  counts: [Int],
  values: Values<V>,
) {
  spec entries = if values.weighed is some(row) { row.entries[..] } else { [] }
  spec distinct = values.ranking.distinct

  require values.weighed is not none, values.plan.step_of == @plan.step_of
  require are_entries(@items, value_of, weight_of, counts, entries, distinct)
  require every at, step in @plan.steps {
    values.plan.steps[at] == Step { ..step, end: counts[step.end] }
      and values.plan.climbs[step.climb].start == counts[@plan.climbs[step.climb].start]
  }

  claim every node in 0..@node_count() {
    are_values_of(values.branch(node), repeated(@branch(node), weight_of), value_of)
      and are_values_of(values.outside(node), repeated(@outside(node), weight_of), value_of)
  } by {
    step = @plan.steps[@plan.step_of[node]]
    start = @plan.climbs[step.climb].start
    copies_agree(@items, value_of, weight_of, counts, entries, distinct, start, step.end)
    rest_agrees(@items, value_of, weight_of, counts, entries, distinct, start, step.end)
  }
}

// Whether each branch has its items' values, as often as they weigh.
spec fn Tree.is_weighed_as<T: Owned + Copy, V: Owned + Copy + Ordered>(
  self,
  values: Values<V>,
  value_of: fn(T) -> V,
  weight_of: fn(T) -> Int,
) -> Bool {
  values.plan.item_count == @items.size
    and values.node_count() == @node_count()
    and every node in 0..@node_count() {
      are_values_of(values.branch(node), repeated(@branch(node), weight_of), value_of)
        and are_values_of(values.outside(node), repeated(@outside(node), weight_of), value_of)
    }
}

// Whether the values are those of the items that weigh something, at the places that `kept` gives.
spec fn Tree.is_kept_as<T: Owned + Copy, V: Owned + Copy + Ordered>(
  self,
  values: Values<V>,
  kept: Selection,
  value_of: fn(T) -> V,
  weight_of: fn(T) -> Int,
) -> Bool {
  kept.counts.size == @items.size + 1
    and (every place, item in @items { kept.places.has(place) == (weight_of(item) > 0) })
    and values.plan.place_count == kept.places.size
    and values.node_count() == @node_count()
    and (every at, rank in values.ranking.ranks.ints() {
      values.ranking.distinct[rank] == value_of(@items[kept.places[at]])
    })
    and every node in 0..@node_count() {
      every at, place in kept.places {
        values.plan.span(node).has(at) == @plan.span(node).has(place)
      }
    }
}

proof fn LabelledValues.leads_are_tops(self, k: Int, tops: [List<LabelledLead>]) {
  spec distinct = @values.ranking.distinct

  require tops.size == @values.plan.steps.size
  require every node, step in @values.plan.step_of {
    are_leads(@values.branch_ranks(node), k, tops[step].map(top => top.lead))
  }

  claim every node, step in @values.plan.step_of {
    (every top in tops[step] {
      0 <= top.lead.rank < distinct.size
        and top.lead.count == occurrences(@values.branch(node), distinct[top.lead.rank])
    }) and are_top(@values.branch(node), k, tops[step].map(top => distinct[top.lead.rank]))
  } by {
    ranks = tops[step].map(top => top.lead).map(lead => lead.rank)
    top_values = tops[step].map(top => distinct[top.lead.rank])
    tops_agree(@values.branch_ranks(node), distinct, @values.branch(node), k, ranks, top_values)
  }
}

proof fn LabelledValues.labels_are_least(self, tops: [List<LabelledLead>]) {
  spec plan = @values.plan
  spec distinct = @values.ranking.distinct

  require tops.size == plan.steps.size
  require every at, answer in tops {
    every top in answer {
      is_least_in(
        plan.held_at(at, @values.ranking.ranks.ints()),
        plan.held_at(at, @labels.numbers()),
        top,
      )
    }
  }

  claim every node, step in plan.step_of {
    every top in tops[step] {
      0 <= top.lead.rank < distinct.size
        and @labels.numbers().has(top.label)
        and @is_least(node, distinct[top.lead.rank], @labels.text(top.label).value)
    }
  }
}
