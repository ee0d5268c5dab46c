// Why the ranks that are listed for a branch are just those that occur nowhere else.
part of homes

// Each rank from the place `from` on has the first place from there that it's at.
spec fn are_firsts<N: Width>(ranks: [N], firsts: [N], from: Int) -> Bool {
  from >= 0 and every place in from..ranks.size {
    rank = ranks[place].int()
    0 <= rank < firsts.size
      and from <= firsts[rank].int() <= place
      and ranks[firsts[rank].int()].int() == rank
  }
}

spec fn is_last<N: Width>(ranks: [N], place: Int) -> Bool {
  0 <= place < ranks.size
    and every later in place + 1..ranks.size { ranks[later].int() != ranks[place].int() }
}

spec fn are_in_order(extents: [Extent]) -> Bool {
  (every extent in extents { 0 <= extent.first <= extent.last })
    and every later in 0..extents.size {
      every at in 0..later { extents[at].last < extents[later].last }
    }
}

// Each rank in the row has an extent, which runs from its first occurrence to its last.
spec fn are_extents(row: [Int], extents: [Extent]) -> Bool {
  are_in_order(extents)
    and (every extent in extents {
      extent.last < row.size
        and row[extent.first] == extent.rank
        and row[extent.last] == extent.rank
        and every place, rank in row { rank != extent.rank or extent.first <= place <= extent.last }
    })
    and every rank in row {
      any extent in extents { extent.rank == rank }
    }
}

// Whether the first `count` extents end before this place.
spec fn end_before(extents: [Extent], count: Int, place: Int) -> Bool {
  every at, extent in extents { at >= count or extent.last < place }
}

// Whether just those do.
spec fn are_split(extents: [Extent], count: Int, place: Int) -> Bool {
  every at, extent in extents { (at < count) == (extent.last < place) }
}

spec fn count_from(extents: [Extent], place: Int) -> Int {
  extents.count(extent => extent.first >= place)
}

spec fn Extent.is_in(self, plan: Plan, step: Int) -> Bool {
  0 <= step < plan.steps.size
    and plan.climbs[plan.steps[step].climb].start <= @first
    and @last < plan.steps[step].end
}

spec fn are_counts(plan: Plan, extents: [Extent], counts: [Int]) -> Bool {
  every step, count in counts { count == extents.count(extent => extent.is_in(plan, step)) }
}

// Of the first `done` steps that have the extent, `home` is the first one in the last climb.
spec fn is_home(plan: Plan, extent: Extent, home: Int, done: Int) -> Bool {
  (home == plan.steps.size or (home < done and extent.is_in(plan, home)))
    and every step in 0..done {
      if extent.is_in(plan, step) {
        home < plan.steps.size
          and (home <= step or plan.steps[step].climb < plan.steps[home].climb)
          and plan.steps[step].climb <= plan.steps[home].climb
      }
    }
}

// The first `done` steps have been taken, and the next one for the first `next` extents.
spec fn are_homes(plan: Plan, extents: [Extent], homes: [Int], done: Int, next: Int) -> Bool {
  homes.size == extents.size
    and every at, home in homes { is_home(plan, extents[at], home, done + Int(at < next)) }
}

// The place from which a step adds.
spec fn first_added(plan: Plan, step: Int) -> Int {
  require 0 <= step < plan.steps.size

  climb = plan.climbs[plan.steps[step].climb]
  if step == climb.first_step { climb.start } else { plan.steps[step - 1].end }
}

// A step isn't the home of an extent that ends before the places that it adds.
proof fn homes_stay(plan: Plan, extents: [Extent], homes: [Int], step: Int, next: Int) {
  require 0 <= step < plan.steps.size,
    are_in_order(extents),
    are_homes(plan, extents, homes, step, 0)
  require end_before(extents, next, first_added(plan, step))
  claim are_homes(plan, extents, homes, step, next)
    and end_before(extents, next, plan.steps[step].end)
}

proof fn step_completes(plan: Plan, extent: Extent, home: Int, step: Int) {
  require 0 <= step < plan.steps.size,
    is_home(plan, extent, home, step),
    extent.last >= first_added(plan, step)
  claim is_home(plan, extent, if extent.is_in(plan, step) { step } else { home }, step + 1)
}

// Nor is it the home of one that ends after them.
proof fn step_is_done(plan: Plan, extents: [Extent], homes: [Int], step: Int, next: Int) {
  require 0 <= step < plan.steps.size,
    0 <= next <= extents.size,
    are_homes(plan, extents, homes, step, next)
  require are_split(extents, next, plan.steps[step].end)
  claim are_homes(plan, extents, homes, step + 1, 0)
  claim extents.count(extent => extent.is_in(plan, step))
    == count_from(extents[..next], plan.climbs[plan.steps[step].climb].start)

  prove extents[next..].count(extent => extent.is_in(plan, step)) == 0
}

spec fn homes_at(step: Int, homes: [Int]) -> Int { homes.count(home => home == step) }
spec fn homes_before(step: Int, homes: [Int]) -> Int { homes.count(home => home < step) }

proof fn homes_add_up(step: Int, homes: [Int]) {
  claim homes_before(step + 1, homes) == homes_before(step, homes) + homes_at(step, homes)
}

proof fn homes_grow(low: Int, high: Int, homes: [Int]) {
  claim if low <= high { homes_before(low, homes) <= homes_before(high, homes) }
}

// Each extent has a place of its own in its home's part of `ranks`, or past the end if it has none.
spec fn is_grouped(
  extents: [Extent],
  homes: [Int],
  ranks: [Int],
  bounds: [Int],
  places: [Int],
) -> Bool {
  homes.size == extents.size
    and places.size == extents.size
    and bounds.last() == ranks.size
    and (every step, bound in bounds { bound == homes_before(step, homes) })
    and places.all_distinct(place => place)
    and every at, place in places {
      homes_before(homes[at], homes) <= place < homes_before(homes[at] + 1, homes)
        and (place >= ranks.size or ranks[place] == extents[at].rank)
    }
}

// What Homes are made from.
spec data Work { row: List<Int>, extents: List<Extent>, homes: List<Int>, places: List<Int> }

spec fn Homes.come_from(self, plan: Plan, work: Work) -> Bool {
  work.row.size == plan.place_count
    and are_extents(work.row, work.extents)
    and are_homes(plan, work.extents, work.homes, plan.steps.size, 0)
    and @counts.size == plan.steps.size
    and are_counts(plan, work.extents, @counts)
    and @bounds.size == plan.steps.size + 1
    and is_grouped(work.extents, work.homes, @ranks, @bounds, work.places)
}

spec fn Homes.can_list(self, plan: Plan, step: Int) -> Bool {
  if not 0 <= step < plan.steps.size
      or @counts.size != plan.steps.size
      or @bounds.size != @counts.size + 1 {
    return false
  }

  climb = plan.climbs[plan.steps[step].climb]
  below_climb = @counts[step] - (@bounds[step + 1] - @bounds[climb.first_step])
  0 <= @bounds[climb.first_step] <= @bounds[step + 1] <= @bounds[climb.end_step]
    and 0 <= below_climb <= @ranks.size - @bounds[climb.end_step]
}

// The step after those of the climbs that hang from a step's branch.
spec fn hanging_end(plan: Plan, step: Int) -> Int {
  require 0 <= step < plan.steps.size

  plan.steps.find_where(
    later => later.climb > plan.steps[step].climb
      and plan.climbs[later.climb].start >= plan.steps[step].end
  ) else plan.steps.size
}

// Whether `other` visits a node that's in this step's branch.
spec fn is_in_branch(plan: Plan, step: Int, other: Int) -> Bool {
  require 0 <= step < plan.steps.size

  climb = plan.climbs[plan.steps[step].climb]
  climb.first_step <= other <= step or climb.end_step <= other < hanging_end(plan, step)
}

proof fn count_is_of_homes(plan: Plan, extents: [Extent], homes: [Int], step: Int) {
  spec climb = plan.climbs[plan.steps[step].climb]

  require 0 <= step < plan.steps.size,
    homes.size == extents.size,
    climb.end_step <= hanging_end(plan, step)
  require every at, extent in extents {
    extent.is_in(plan, step) == is_in_branch(plan, step, homes[at])
  }

  decreases homes.size

  claim extents.count(extent => extent.is_in(plan, step))
    == homes_before(step + 1, homes)
      - homes_before(climb.first_step, homes)
      + homes_before(hanging_end(plan, step), homes)
      - homes_before(climb.end_step, homes)

  if homes.size > 0 {
    count_is_of_homes(plan, extents[..homes.size - 1], homes[..homes.size - 1], step)
  }
}

proof fn bounds_are_in_order(found: Homes, plan: Plan, work: Work) {
  require found.come_from(plan, work)
  claim found.bounds.sorted((a, b) => a < b) and found.bounds[0] == 0
  claim every home in work.homes { 0 <= home <= plan.steps.size }
}

// A step's list is made of the parts of its branch's steps.
proof fn list_is_two_parts(found: Homes, plan: Plan, work: Work, step: Int) {
  spec climb = plan.climbs[plan.steps[step].climb]

  require 0 <= step < plan.steps.size, found.come_from(plan, work)

  claim climb.end_step <= hanging_end(plan, step) <= plan.steps.size
  claim every at, extent in work.extents {
    extent.is_in(plan, step) == is_in_branch(plan, step, work.homes[at])
  }

  claim found.can_list(plan, step)
  claim found.counts[step]
    == found.bounds[step + 1]
      - found.bounds[climb.first_step]
      + found.bounds[hanging_end(plan, step)]
      - found.bounds[climb.end_step]

  bounds_are_in_order(found, plan, work)

  count_is_of_homes(plan, work.extents, work.homes, step)
}

proof fn each_place_is_filled(found: Homes, plan: Plan, work: Work) {
  require found.come_from(plan, work)
  claim every at in 0..found.ranks.size {
    any place in work.places { place == at }
  }

  claim found.ranks.all_distinct(rank => rank) and work.extents.all_distinct(extent => extent.rank)

  pigeonhole_in_range(work.places, place => place, 0, work.places.size)
}

// The parts of the steps `low..high` have just the ranks whose homes those are.
proof fn parts_have_their_ranks(
  found: Homes,
  plan: Plan,
  work: Work,
  low: Int,
  high: Int,
  rank: Int,
) {
  require found.come_from(plan, work), 0 <= low <= high <= plan.steps.size
  claim 0 <= found.bounds[low] <= found.bounds[high] <= found.ranks.size
  claim found.ranks[found.bounds[low]..found.bounds[high]].has(rank)
    == any at, extent in work.extents { extent.rank == rank and low <= work.homes[at] < high }

  bounds_are_in_order(found, plan, work)
  each_place_is_filled(found, plan, work)
  prove every at, place in work.places {
    (found.bounds[low] <= place < found.bounds[high]) == (low <= work.homes[at] < high)
  } by {
    homes_grow(work.homes[at] + 1, low, work.homes)
    homes_grow(low, work.homes[at], work.homes)
    homes_grow(work.homes[at] + 1, high, work.homes)
    homes_grow(high, work.homes[at], work.homes)
  }

  if found.ranks[found.bounds[low]..found.bounds[high]].find(rank) is some(offset)
      and work.places.find(found.bounds[low] + offset) is some(at) {
    prove work.extents[at].rank == rank and low <= work.homes[at] < high
  }
}

proof fn extent_is_confined(plan: Plan, row: [Int], extents: [Extent], step: Int, rank: Int) {
  require 0 <= step < plan.steps.size, row.size == plan.place_count, are_extents(row, extents)
  claim (plan.held_at(step, row).has(rank) and not plan.left_at(step, row).has(rank))
    == any extent in extents { extent.rank == rank and extent.is_in(plan, step) }
}

proof fn homes_fit(found: Homes, plan: Plan, work: Work, rank_count: Int) {
  require found.come_from(plan, work), every rank in work.row { 0 <= rank < rank_count }
  claim found.fit(plan, rank_count)

  bounds_are_in_order(found, plan, work)
  each_place_is_filled(found, plan, work)
  prove every step in 0..plan.steps.size { found.can_list(plan, step) } by {
    list_is_two_parts(found, plan, work, step)
  }
}

proof fn step_is_right(found: Homes, plan: Plan, work: Work, step: Int, rank_count: Int) {
  require 0 <= step < plan.steps.size, found.come_from(plan, work)
  claim found.are_right_at(plan, step, work.row, rank_count)

  climb = plan.climbs[plan.steps[step].climb]
  list_is_two_parts(found, plan, work, step)
  each_place_is_filled(found, plan, work)
  prove every rank in 0..rank_count {
    found.listed_at(plan, step).has(rank)
      == (plan.held_at(step, work.row).has(rank) and not plan.left_at(step, work.row).has(rank))
  } by {
    parts_have_their_ranks(found, plan, work, climb.first_step, step + 1, rank)
    parts_have_their_ranks(found, plan, work, climb.end_step, hanging_end(plan, step), rank)
    extent_is_confined(plan, work.row, work.extents, step, rank)
  }
}
