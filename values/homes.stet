// Finds each value's home, which is the lowest node whose branch has all of its occurrences. A
// value is exclusive to a branch exactly when its home is in that branch.
import ../tree/layout { Layout, Span }
import ../tree/plan { Plan, Step, smaller_adder_is_lower }

part proofs/homes

// Whether a rank occurs in this span, and nowhere else.
pub spec fn is_confined(ranks: [Int], rank: Int, span: Span) -> Bool {
  ranks.has(rank) and every place, other in ranks { other != rank or span.has(place) }
}

// Returns a row of ranks, and for each node the span of it that has those confined to its branch.
pub fn lay_out_by_home(plan: Plan, ranks: [Int], rank_count: Size) -> (List<Int>, List<Span>) {
  proved require ranks.size == plan.layout.row.size, every rank in ranks { 0 <= rank < rank_count }
  claim result.0.all_distinct(rank => rank) and every rank in result.0 { 0 <= rank < rank_count }
  claim result.1.size == plan.layout.spans.size
  claim every span in result.1 { span.start <= span.end <= result.0.size }
  claim every node, span in result.1 {
    every rank in 0..rank_count {
      result.0[span.start..span.end].has(rank) == is_confined(ranks, rank, plan.layout.spans[node])
    }
  }

  homes = find_homes(plan, ranks, rank_count)
  var housed = List<Int>(), holders = List<Int>()
  for rank, home in homes {
    invariant holders.size == housed.size and housed.all_distinct(other => other)
    invariant every at, other in housed { 0 <= other < rank and homes[other] == holders[at] }
    invariant every other in 0..rank { homes[other] is none or housed.has(other) }

    holders.push(home else continue)
    housed.push(rank)
  }

  // The ranks are laid out as if each were an item that its home holds.
  layout = Layout.new(plan.layout.shape, holders) catch _ { panic("a home is a node") }
  row = List.filled_by(housed.size, place => housed[layout.row[place]])
  prove every rank, home in homes { home is none or row.has(rank) }
  prove every node, span in layout.spans {
    every place, rank in row {
      span.has(place) == is_confined(ranks, rank, plan.layout.spans[node])
    }
  }

  (row, layout.spans)
}

// Returns each rank's home, or none if it occurs under more than one root. `ranks` has the rank at
// each place of the plan's row.
fn find_homes(plan: Plan, ranks: [Int], rank_count: Size) -> List<Int?> {
  proved require ranks.size == plan.layout.row.size, every rank in ranks { 0 <= rank < rank_count }
  claim result.size == rank_count
  claim every home in result {
    if home is some(node) { plan.layout.shape.has(node) }
  }

  claim every rank, home in result {
    every top, span in plan.layout.spans {
      is_confined(ranks, rank, span)
        == (home is some(node) and plan.layout.shape.is_under(node, top))
    }
  }

  extents = find_extents(ranks, rank_count)
  firsts = first_places(ranks, extents)
  var homes = List<Int?>.filled(rank_count, none)
  for at, step in plan.steps {
    invariant are_homes_so_far(plan, extents, homes, at, 0)

    // A tally reads the row forward, so it only completes a rank by adding its last occurrence.
    for place in step.first_new..step.span.end {
      invariant are_homes_so_far(plan, extents, homes, at, place)

      first = firsts[place] else continue
      if first < step.span.start { continue }

      // Each larger branch that the home is poured into completes the rank again.
      edit home = homes[ranks[place]]
      if home is some(rival) and plan.layout.spans[rival].size() < step.span.size() { continue }
      home = step.node
    }
  }

  prove every rank, home in homes {
    every top, span in plan.layout.spans {
      is_confined(ranks, rank, span)
        == (home is some(node) and plan.layout.shape.is_under(node, top))
    }
  } by {
    home_is_right(plan, ranks, extents, homes, rank, top)
  }

  homes
}

fn find_extents(ranks: [Int], rank_count: Size) -> List<Span?> {
  claim result.size == rank_count and are_extents(ranks, result)

  var extents = List<Span?>.filled(rank_count, none)
  for place, rank in ranks {
    invariant are_extents(ranks[..place], extents)

    extents[rank] = Span { start: extents[rank]?.start else place, end: place + 1 }
  }

  extents
}

// At each rank's last place, this has its first place. Everywhere else it has none. A place is read
// many times, and this saves a jump in memory to its rank's extent each time.
fn first_places(ranks: [Int], extents: [Span?]) -> List<Int?> {
  List<Int?>.filled_by(ranks.size, place => {
    if extents[ranks[place]] is some(extent) and extent.end == place + 1 {
      extent.start
    } else {
      none
    }
  })
}
