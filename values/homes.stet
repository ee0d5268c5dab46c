// Finds each value's home, which is the lowest node whose branch has all of its occurrences. A
// value is exclusive to a branch exactly when its home is in that branch.
import ../tree/layout { Span }
import ../tree/plan { Plan }

// Returns each rank's home, or none if it occurs under more than one root. `ranks` has the rank at
// each place of the plan's row.
pub fn find_homes(plan: Plan, ranks: [Int], rank_count: Size) -> List<Int?> {
  firsts = first_places(ranks, rank_count)
  var homes = List<Int?>.filled(rank_count, none)
  for step in plan.steps {
    // A tally reads the row forward, so it only completes a rank by adding its last occurrence.
    for place in step.first_new..step.span.end {
      first = firsts[place] else continue
      if first < step.span.start { continue }

      // Each larger branch that the home is poured into completes the rank again.
      edit home = homes[ranks[place]]
      if home is some(rival) and plan.layout.spans[rival].size() < step.span.size() { continue }
      home = step.node
    }
  }

  homes
}

// At each rank's last place, this has its first place. Everywhere else it has none.
fn first_places(ranks: [Int], rank_count: Size) -> List<Int?> {
  var extents = List<Span?>.filled(rank_count, none)
  for place, rank in ranks {
    extents[rank] = Span { start: extents[rank]?.start else place, end: place + 1 }
  }

  var firsts = List<Int?>.filled(ranks.size, none)
  for found in extents {
    if found is some(extent) { firsts[extent.end - 1] = extent.start }
  }

  firsts
}
