// Finds each value's home, which is the lowest node whose branch has all of its occurrences. A
// value is exclusive to a branch exactly when its home is in that branch.
import ../if_large
import ../numbers { Width, zeros }
import ../tree/layout { Span }
import ../tree/plan { Plan }

// Whether a rank occurs in this span, and nowhere else.
pub spec fn is_confined(ranks: [Int], rank: Int, span: Span) -> Bool {
  ranks.has(rank) and every place, other in ranks { other != rank or span.has(place) }
}

pub type Homes {
  // The ranks that have a home, in the order of their homes' steps.
  ranks: List<Int>,
  // Where each step's ranks start, and then where the last one's end.
  bounds: List<Int>,
  // For each step, how many ranks are confined to its branch.
  pub readonly counts: List<Int>,
}

// Whether these can be read with this plan, and have only the ranks below `rank_count`.
pub spec fn Homes.fit(self, plan: Plan, rank_count: Int) -> Bool {
  @counts.size == plan.steps.size
    and @bounds.size == plan.steps.size + 1
    and @bounds.is_sorted()
    and @bounds[0] == 0
    and @bounds[plan.steps.size] == @ranks.size
    and (every rank in @ranks { 0 <= rank < rank_count })
    and every at, step in plan.steps {
      climb = plan.climbs[step.climb]
      below_climb = @counts[at] - (@bounds[at + 1] - @bounds[climb.first_step])
      0 <= below_climb <= @ranks.size - @bounds[climb.end_step]
    }
}

// A rank, and the first and last places that it's at.
data Extent { rank: Int, first: Int, last: Int }

// `ranks` has the rank at each place of the plan's row.
pub fn Homes.new(plan: Plan, ranks: [any Width], rank_count: Size) -> Homes {
  extents = find_extents(ranks, rank_count)

  // A rank that occurs under two roots has no home, and keeps the step after the last.
  var homes = List.filled(extents.size, Int(plan.steps.size)), counts = List<Int>(), passed = 0
  counts.reserve_exact(plan.steps.size)
  for climb in plan.climbs {
    while passed < extents.size and extents[passed].last < climb.start { passed += 1 }

    // A tally reads the row forward, so it only completes a rank by adding its last occurrence.
    var next = passed, count = 0
    for step in climb.first_step..climb.end_step {
      while next < extents.size and extents[next].last < plan.steps[step].end {
        // Climbs that hang from this one come later, so the lowest to complete a rank is the last.
        is_inside = Int(extents[next].first >= climb.start)
        homes[next] += is_inside * (step - homes[next])
        count += is_inside
        next += 1
      }

      counts.push(count)
    }
  }

  var bounds = List.filled(plan.steps.size + 1, 0)
  for home in homes { bounds[home] += 1 }
  for step in 0..plan.steps.size { bounds[step + 1] += bounds[step] }

  // Each step's part is filled from its end, which leaves its bound at its start.
  var by_home = List.filled(extents.size, 0)
  for at, home in homes {
    bounds[home] -= 1
    by_home[bounds[home]] = extents[at].rank
  }

  by_home.truncate(bounds[plan.steps.size])
  Homes { ranks: by_home, bounds, counts }
}

// Returns the extent of each rank that occurs, in order of their last places.
fn find_extents(ranks: [any Width], rank_count: Size) -> List<Extent> {
  (firsts, lasts) = if_large.both(
    ranks.size,
    () => first_places(ranks, rank_count),
    () => last_places(ranks, rank_count),
  )

  if_large.map(lasts, last => {
    rank = ranks[last].int()
    Extent { rank, first: firsts[rank].int(), last }
  })
}

// Returns the first place of each rank.
fn first_places<N: Width>(ranks: [N], rank_count: Size) -> List<N> {
  var firsts = zeros<N>(rank_count)
  for place, rank in reverse ranks { firsts[rank.int()] = N.of_int(place) }
  firsts
}

// Returns the places that are some rank's last, in order.
fn last_places(ranks: [any Width], rank_count: Size) -> List<Int> {
  // Every place is written, and kept only if its rank is new, since a branch would be mispredicted.
  var is_seen = List.filled(rank_count, false), lasts = List.filled(rank_count + 1, 0), found = 0
  for place, rank in reverse ranks {
    lasts[found] = place
    found += Int(not replace(edit is_seen[rank.int()], true))
  }

  lasts.truncate(found)
  lasts.reverse()
  lasts
}

// Returns the ranks that are confined to a node's branch, in no particular order.
pub fn Homes.confined_to(self, plan: Plan, node: Int) -> List<Int> {
  step = plan.step_of[node]
  if @counts[step] == 0 { return [] }

  // The branch's steps are its own climb's up to the node, and all those of the climbs that hang
  // from that part. These come straight after its own climb, and have the rest of the count.
  climb = plan.climbs[plan.steps[step].climb]
  on_climb = @ranks[@bounds[climb.first_step]..@bounds[step + 1]]
  on_climb + @ranks[@bounds[climb.end_step]..][..@counts[step] - on_climb.size]
}
