// Keeps track of the most common rank.
import ./summary { Summary }

// The count is 0 if there are no ranks.
pub data Lead { rank: Int = 0, count: Int = 0 }

pub type Leader { counts: List<Int>, lead: Lead = Lead {} }

pub Leader is Summary {
  fn empty(rank_count: Size) -> Leader { Leader { counts: List.filled(rank_count, 0) } }
  fn blank() -> Lead { Lead {} }

  // Counts only grow, so only the rank that was just added can take the lead.
  fn add(edit self, ranks: [Int]) -> Lead {
    var lead = @lead
    for rank in ranks {
      count = @counts[rank] + 1
      @counts[rank] = count

      // A tie goes to the lesser value.
      if count + Int(rank < lead.rank) > lead.count { lead = Lead { rank, count } }
    }

    @lead = lead
    lead
  }

  fn clear(edit self, held: [Int]) {
    clear_counts(edit @counts, held)
    @lead = Lead {}
  }
}

// Zeroes a count for each rank, given those that may not be 0.
pub fn clear_counts(edit counts: [Int], held: [Int]) {
  if held.size > counts.size / 8 {
    counts.fill(0)
  } else {
    for rank in held { counts[rank] = 0 }
  }
}
