// Finds each value's home, which is the lowest node whose branch has all of its occurrences. A
// value is exclusive to a branch exactly when its home is in that branch.
import ../tree/layout { Layout, Span }
import ../tree/plan { Plan }

// Whether a rank occurs in this span, and nowhere else.
pub spec fn is_confined(ranks: [Int], rank: Int, span: Span) -> Bool {
  ranks.has(rank) and every place, other in ranks { other != rank or span.has(place) }
}

// Returns a row of ranks, and for each node the span of it that has those confined to its branch.
pub fn lay_out_by_home(plan: Plan, ranks: [Int], rank_count: Size) -> (List<Int>, List<Span>) {
  homes = find_homes(plan, ranks, rank_count)
  var housed = List<Int>(), holders = List<Int>()
  for rank, home in homes {
    holders.push(home else continue)
    housed.push(rank)
  }

  // The ranks are laid out as if each were an item that its home holds.
  layout = Layout.new(plan.layout.shape, holders) catch _ { panic("a home is a node") }
  row = List.filled_by(housed.size, place => housed[layout.row[place]])

  (row, layout.spans)
}

// Returns each rank's home, or none if it occurs under more than one root. `ranks` has the rank at
// each place of the plan's row.
fn find_homes(plan: Plan, ranks: [Int], rank_count: Size) -> List<Int?> {
  extents = find_extents(ranks, rank_count)
  firsts = first_places(ranks, extents)
  var homes = List<Int?>.filled(rank_count, none)
  for climb in plan.climbs {
    var end = climb.start
    for step in plan.steps_in(climb) {
      // A tally reads the row forward, so it only completes a rank by adding its last occurrence.
      for place in end..step.end {
        // Climbs that hang from this one come later, so the lowest to complete a rank is the last.
        if firsts[place] is some(first) and first >= climb.start { homes[ranks[place]] = step.node }
      }

      end = step.end
    }
  }

  homes
}

fn find_extents(ranks: [Int], rank_count: Size) -> List<Span?> {
  var extents = List<Span?>.filled(rank_count, none)
  for place, rank in ranks {
    extents[rank] = Span { start: extents[rank]?.start else place, end: place + 1 }
  }

  extents
}

// At each rank's last place, this has its first place. Everywhere else it has none. A place is read
// many times, and this saves a jump in memory to its rank's extent each time.
fn first_places(ranks: [Int], extents: [Span?]) -> List<Int?> {
  List<Int?>.filled_by(ranks.size, place => {
    if extents[ranks[place]] is some(extent) and extent.end == place + 1 {
      extent.start
    } else {
      none
    }
  })
}
