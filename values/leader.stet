// Keeps track of the most common rank.
import ../numbers { Width, zeros }
import ./summary { Summary }

// The count is 0 if there are no ranks.
pub data Lead { rank: Int = 0, count: Int = 0 }

pub type Leader<N: Width> { counts: List<N>, lead: Lead = Lead {} }

pub Leader<N> is Summary {
  fn empty(rank_count: Size) -> Leader<N> { Leader { counts: zeros(rank_count) } }
  fn blank() -> Lead { Lead {} }

  // Counts only grow, so only the rank that was just added can take the lead.
  fn add(edit self, ranks: [N]) -> Lead {
    var lead = @lead
    for next in ranks {
      rank = next.int()
      count = @counts[rank].int() + 1
      @counts[rank] = N.of_int(count)

      // A tie goes to the lesser value.
      if count + Int(rank < lead.rank) > lead.count { lead = Lead { rank, count } }
    }

    @lead = lead
    lead
  }

  fn clear(edit self, held: [N]) {
    clear_counts(edit @counts, held)
    @lead = Lead {}
  }
}

// Zeroes a count for each rank, given those that may not be 0.
pub fn clear_counts<N: Width>(edit counts: [N], held: [N]) {
  if held.size > counts.size / 8 {
    counts.fill(N.of_int(0))
  } else {
    for rank in held { counts[rank.int()] = N.of_int(0) }
  }
}
