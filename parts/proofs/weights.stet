// Why a row of weighed ranks stands for the caller's items, each repeated as often as it weighs.
part of rollups

// The queries that only ask which values occur can go by the ranks alone.
proof fn Values.has_same_ranks_unweighed(self, node: Int) {
  spec inside = @plan.held_at(@plan.step_of[node], @ranking.ranks.ints())
  spec outside = @plan.left_at(@plan.step_of[node], @ranking.ranks.ints())

  require 0 <= node < @node_count()

  claim distinct_count(@branch_ranks(node)) == distinct_count(inside)
  claim every rank: Int {
    @branch_ranks(node).has(rank) == inside.has(rank)
      and @outside_ranks(node).has(rank) == outside.has(rank)
  }

  if @weighed is some(row) {
    weights_are_ignored(@plan.held_at(@plan.step_of[node], row.entries), inside)
    weights_are_ignored(@plan.left_at(@plan.step_of[node], row.entries), outside)
  }
}

// Each item that weighs something has an entry, at the position that `counts` gives.
spec fn are_entries<T: Exact, V: Exact + Equal>(
  items: [T],
  value_of: fn(T) -> V,
  weight_of: fn(T) -> Int,
  counts: [Int],
  entries: [Weighed],
  distinct: [V],
) -> Bool {
  counts.size == items.size + 1
    and counts[0] == 0
    and counts[items.size] == entries.size
    and (every count in counts { 0 <= count <= entries.size })
    and (every later in 0..counts.size {
      every at in 0..later { counts[at] <= counts[later] }
    })
    and (every entry in entries { 0 <= entry.rank < distinct.size })
    and every place, item in items {
      counts[place + 1] == counts[place] + Int(weight_of(item) > 0)
        and if weight_of(item) > 0 {
          entry = entries[counts[place]]
          entry.weight == weight_of(item) and distinct[entry.rank] == value_of(item)
        }
    }
}

proof fn copies_agree<T: Exact, V: Exact + Equal>(
  items: [T],
  value_of: fn(T) -> V,
  weight_of: fn(T) -> Int,
  counts: [Int],
  entries: [Weighed],
  distinct: [V],
  start: Int,
  end: Int,
) {
  require are_entries(items, value_of, weight_of, counts, entries, distinct),
    0 <= start <= end <= items.size
  decreases end
  claim are_values_of(
    spelled_out(entries[counts[start]..counts[end]]).map(rank => distinct[rank]),
    repeated(items[start..end], weight_of),
    value_of,
  )

  if start == end { return }
  copies_agree(items, value_of, weight_of, counts, entries, distinct, start, end - 1)
}

proof fn rest_agrees<T: Exact, V: Exact + Equal>(
  items: [T],
  value_of: fn(T) -> V,
  weight_of: fn(T) -> Int,
  counts: [Int],
  entries: [Weighed],
  distinct: [V],
  start: Int,
  end: Int,
) {
  require are_entries(items, value_of, weight_of, counts, entries, distinct),
    0 <= start <= end <= items.size
  claim are_values_of(
    spelled_out(entries[..counts[start]] + entries[counts[end]..]).map(rank => distinct[rank]),
    repeated(items[..start] + items[end..], weight_of),
    value_of,
  )

  copies_agree(items, value_of, weight_of, counts, entries, distinct, 0, start)
  copies_agree(items, value_of, weight_of, counts, entries, distinct, end, items.size)
}

proof fn Tree.branches_are_repeated<T: Owned + Copy, V: Owned + Copy + Ordered>(
  self,
  value_of: fn(T) -> V,
  weight_of: fn(T) -> Int,
  counts: [Int],
  values: Values<V>,
) {
  spec entries = if values.weighed is some(row) { row.entries[..] } else { [] }
  spec distinct = values.ranking.distinct

  require values.weighed is not none, values.plan.step_of == @plan.step_of
  require are_entries(@items, value_of, weight_of, counts, entries, distinct)
  require every at, step in @plan.steps {
    values.plan.steps[at] == Step { ..step, end: counts[step.end] }
      and values.plan.climbs[step.climb].start == counts[@plan.climbs[step.climb].start]
  }

  claim every node in 0..@node_count() {
    are_values_of(values.branch(node), repeated(@branch(node), weight_of), value_of)
      and are_values_of(values.outside(node), repeated(@outside(node), weight_of), value_of)
  } by {
    step = @plan.steps[@plan.step_of[node]]
    start = @plan.climbs[step.climb].start
    copies_agree(@items, value_of, weight_of, counts, entries, distinct, start, step.end)
    rest_agrees(@items, value_of, weight_of, counts, entries, distinct, start, step.end)
  }
}

// Whether the values are those of the items that weigh something, at the places that `kept` gives.
spec fn Tree.is_kept_as<T: Owned + Copy, V: Owned + Copy + Ordered>(
  self,
  values: Values<V>,
  kept: Selection,
  value_of: fn(T) -> V,
  weight_of: fn(T) -> Int,
) -> Bool {
  kept.counts.size == @items.size + 1
    and (every place, item in @items { kept.places.has(place) == (weight_of(item) > 0) })
    and values.plan.place_count == kept.places.size
    and values.node_count() == @node_count()
    and (every at, rank in values.ranking.ranks.ints() {
      values.ranking.distinct[rank] == value_of(@items[kept.places[at]])
    })
    and every node in 0..@node_count() {
      every at, place in kept.places {
        values.plan.span(node).has(at) == @plan.span(node).has(place)
      }
    }
}
