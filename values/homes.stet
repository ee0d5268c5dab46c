// Finds each value's home, which is the lowest node whose branch has all of its occurrences. A
// value is exclusive to a branch exactly when its home is in that branch.
import ../if_large
import ../numbers { Width, ints, zeros }
import ../tree/plan { Plan, steps_before }
import ./ranking { Ranking }

part proofs/homes

pub type Homes {
  // The ranks that have a home, in the order of their homes' steps.
  ranks: List<Int>,
  // Where each step's ranks start, and then where the last one's end.
  bounds: List<Int>,
  // For each step, how many ranks are confined to its branch.
  pub readonly counts: List<Int>,
}

// Whether these can be read with this plan, and have only the ranks below `rank_count`.
pub spec fn Homes.fit(self, plan: Plan, rank_count: Int) -> Bool {
  @counts.size == plan.steps.size
    and @bounds.size == plan.steps.size + 1
    and @bounds.sorted((a, b) => a < b)
    and @bounds[0] == 0
    and @bounds[plan.steps.size] == @ranks.size
    and (every rank in @ranks { 0 <= rank < rank_count })
    and every at in 0..plan.steps.size { @can_list(plan, at) }
}

// The ranks that these say are confined to a step's branch.
pub spec fn Homes.listed_at(self, plan: Plan, step: Int) -> [Int] {
  if not @can_list(plan, step) { return [] }

  climb = plan.climbs[plan.steps[step].climb]
  on_climb = @ranks[@bounds[climb.first_step]..@bounds[step + 1]]
  on_climb
    + @ranks[@bounds[climb.end_step]..@bounds[climb.end_step] + @counts[step] - on_climb.size]
}

// Whether each rank that occurs in a step's branch and nowhere else is listed once, and no other.
pub spec fn Homes.are_right_at(self, plan: Plan, step: Int, ranks: [Int], rank_count: Int) -> Bool {
  require 0 <= step < plan.steps.size, ranks.size == plan.place_count

  listed = @listed_at(plan, step)
  listed.all_distinct(rank => rank) and every rank in 0..rank_count {
    listed.has(rank)
      == (plan.held_at(step, ranks).has(rank) and not plan.left_at(step, ranks).has(rank))
  }
}

// A rank, and the first and last places that it's at.
data Extent { rank: Int, first: Int, last: Int }

pub fn Homes.new<V: Owned + Copy + Ordered>(plan: Plan, ranking: Ranking<V>) -> Homes {
  require ranking.ranks.size() == plan.place_count
  claim result.fit(plan, ranking.distinct.size)
  claim every step in 0..plan.steps.size {
    result.are_right_at(plan, step, ranking.ranks.ints(), ranking.distinct.size)
  }

  extents = match ranking.ranks {
    :narrow(ranks) => find_extents(ranks, ranking.distinct.size)
    :wide(ranks) => find_extents(ranks, ranking.distinct.size)
  }

  Homes.of(plan, extents, proof_only(ranking.ranks.ints()), ranking.distinct.size)
}

fn Homes.of(plan: Plan, extents: [Extent], row: ProofOnly<List<Int>>, _rank_count: Size) -> Homes {
  proved require row.size == plan.place_count,
    are_extents(row, extents),
    every rank in row { 0 <= rank < _rank_count }
  claim result.fit(plan, _rank_count)
  claim every step in 0..plan.steps.size { result.are_right_at(plan, step, row, _rank_count) }

  (homes, counts) = find_homes(plan, extents)
  (ranks, bounds, places) = group_by_home(extents, homes, plan.steps.size)
  found = Homes { ranks, bounds, counts }
  spec work = Work { row, extents, homes, places }
  proof homes_fit(found, plan, work, _rank_count)
  prove every step in 0..plan.steps.size { found.are_right_at(plan, step, row, _rank_count) } by {
    step_is_right(found, plan, work, step, _rank_count)
  }

  found
}

// Returns the step of each extent's home, and how many extents each step's branch has. A rank that
// occurs under two roots has no home, and gets the step after the last.
fn find_homes(plan: Plan, extents: [Extent]) -> (List<Int>, List<Int>) {
  proved require are_in_order(extents)
  claim terminates
  claim never panics
  claim are_homes(plan, extents, result.0, plan.steps.size, 0)
  claim result.1.size == plan.steps.size and are_counts(plan, extents, result.1)

  var homes = List.filled(extents.size, Int(plan.steps.size)), counts = List<Int>(), passed = 0
  counts.reserve_exact(plan.steps.size)
  for number, climb in plan.climbs {
    invariant counts.size == steps_before(plan.climbs, number) and are_counts(plan, extents, counts)
    invariant are_homes(plan, extents, homes, counts.size, 0)
    invariant 0 <= passed <= extents.size
      and (number == plan.climbs.size or end_before(extents, passed, plan.climbs[number].start))

    while passed < extents.size and extents[passed].last < climb.start {
      invariant 0 <= passed <= extents.size and end_before(extents, passed, climb.start)

      passed += 1
    }

    // A tally reads the row forward, so it only completes a rank by adding its last occurrence.
    var next = passed, count = 0
    for step in climb.first_step..climb.end_step {
      invariant counts.size == step and are_counts(plan, extents, counts)

      // The homes are right for the steps before this one.
      invariant are_homes(plan, extents, homes, step, 0)
      invariant passed <= next <= extents.size and count == count_from(extents[..next], climb.start)
      invariant are_split(
        extents,
        next,
        if step == climb.first_step { climb.start } else { plan.steps[step - 1].end },
      )

      proof homes_stay(plan, extents, homes, step, next)
      spec first_new = next
      while next < extents.size and extents[next].last < plan.steps[step].end {
        invariant first_new <= next <= extents.size
          and count == count_from(extents[..next], climb.start)

        // Climbs that hang from this one come later, so the lowest to complete a rank is the last.
        proof step_completes(plan, extents[next], homes[next], step)
        is_inside = Int(extents[next].first >= climb.start)
        homes[next] += is_inside * (step - homes[next])
        count += is_inside
        next += 1
      }

      proof step_is_done(plan, extents, homes, step, next)
      counts.push(count)
    }

    // The next climb starts no sooner, so it can skip the extents that were passed too.
    proof if number + 1 < plan.climbs.size { plan.starts_are_in_order(number, number + 1) }
  }

  (homes, counts)
}

// Returns the ranks that have a home in order of it, their bounds, and where each extent went.
fn group_by_home(
  extents: [Extent],
  homes: [Int],
  step_count: Size,
) -> (List<Int>, List<Int>, ProofOnly<List<Int>>) {
  proved require homes.size == extents.size,
    step_count <= Size.max_items(),
    every home in homes { 0 <= home <= step_count }
  claim never panics
  claim result.1.size == step_count + 1 and is_grouped(extents, homes, result.0, result.1, result.2)

  var bounds = List.filled(step_count + 1, 0)
  for done, home in homes {
    invariant every step, bound in bounds { bound == homes_at(step, homes[..done]) }

    bounds[home] += 1
  }

  proof homes_add_up(0, homes)
  for step in 0..step_count {
    invariant every other, bound in bounds {
      bound == if other <= step { homes_before(other + 1, homes) } else { homes_at(other, homes) }
    }

    proof homes_add_up(step + 1, homes)
    bounds[step + 1] += bounds[step]
  }

  // Each step's part is filled from its end, which leaves its bound at its start.
  var by_home = List.filled(extents.size, 0)
  spec var places = List<Int>()
  prove every step in 0..=step_count {
    homes_before(step + 1, homes) == homes_before(step, homes) + homes_at(step, homes)
  } by {
    homes_add_up(step, homes)
  }

  prove every high in 0..=step_count + 1 {
    every low in 0..high { homes_before(low + 1, homes) <= homes_before(high, homes) }
  } by {
    homes_grow(low + 1, high, homes)
  }

  for at, home in homes {
    invariant places.size == at and places.all_distinct(place => place)
    invariant every step, bound in bounds {
      bound == homes_before(step, homes) + homes_at(step, homes[at..])
        and bound <= homes_before(step + 1, homes)
    }

    invariant every done, place in places {
      bounds[homes[done]] <= place < homes_before(homes[done] + 1, homes)
        and by_home[place] == extents[done].rank
    }

    bounds[home] -= 1
    prove every place in places { place != bounds[home] }
    by_home[bounds[home]] = extents[at].rank
    spec places = places + [bounds[home]]
  }

  by_home.truncate(bounds[step_count])
  (by_home, bounds, proof_only(places))
}

// Returns the extent of each rank that occurs, in order of their last places.
fn find_extents<N: Width>(ranks: [N], rank_count: Size) -> List<Extent> {
  proved require ranks.size <= N.most(), every rank in ranks { 0 <= rank.int() < rank_count }
  proved require rank_count <= Size.max_items()
  claim are_extents(ints(ranks), result)

  (firsts, lasts) = if_large.both(
    ranks.size,
    () => first_places(ranks, rank_count),
    () => last_places(ranks, rank_count),
  )

  extents = if_large.map(lasts, last => {
    rank = ranks[last].int()
    Extent { rank, first: firsts[rank].int(), last }
  })

  prove every at, last in lasts { extents[at].rank == ranks[last].int() }
  extents
}

// Returns the first place of each rank.
fn first_places<N: Width>(ranks: [N], rank_count: Size) -> List<N> {
  proved require ranks.size <= N.most(), every rank in ranks { 0 <= rank.int() < rank_count }
  claim result.size == rank_count and are_firsts(ranks, result, 0)

  var firsts = zeros<N>(rank_count)
  for place, rank in reverse ranks { firsts[rank.int()] = N.of_int(place) }

  firsts
}

// Returns the places that are some rank's last, in order.
fn last_places(ranks: [any Width], rank_count: Size) -> List<Int> {
  proved require rank_count <= Size.max_items(),
    every rank in ranks { 0 <= rank.int() < rank_count }
  claim result.strictly_sorted((a, b) => a < b) and every last in result { is_last(ranks, last) }
  claim every rank in ranks {
    any last in result { ranks[last].int() == rank.int() }
  }

  // Every place is written, and kept only if its rank is new, since a branch would be mispredicted.
  var is_seen = List.filled(rank_count, false), lasts = List.filled(rank_count + 1, 0), found = 0
  for place, rank in reverse ranks {
    invariant found == is_seen.count(seen => seen)
    invariant every at in 0..found { lasts[at] >= place and is_last(ranks, lasts[at]) }
    invariant every at in 0..found {
      every earlier in 0..at { lasts[earlier] > lasts[at] }
    }

    invariant every other, seen in is_seen {
      if seen {
        any at in 0..found { ranks[lasts[at]].int() == other }
      }
    }

    lasts[found] = place
    found += Int(not replace(edit is_seen[rank.int()], true))
  }

  lasts.truncate(found)
  lasts.reverse()
  lasts
}

// Returns the ranks that are confined to a node's branch, in no particular order.
pub fn Homes.confined_to(self, plan: Plan, node: Int) -> List<Int> {
  step = plan.step_of[node]
  if @counts[step] == 0 { return [] }

  // The branch's steps are its own climb's up to the node, and all those of the climbs that hang
  // from that part. These come straight after its own climb, and have the rest of the count.
  climb = plan.climbs[plan.steps[step].climb]
  on_climb = @ranks[@bounds[climb.first_step]..@bounds[step + 1]]
  on_climb + @ranks[@bounds[climb.end_step]..][..@counts[step] - on_climb.size]
}
