// Keeps track of the most common rank.
import ./counts { Counts }
import ./summary { Summary }

pub data Lead { rank: Int, count: Int }

pub type Leader { counts: Counts, lead: Lead? = none }

pub fn Leader.new(rank_count: Size) -> Leader { Leader { counts: Counts.new(rank_count) } }

// A tie goes to the lesser value.
fn Lead.beats(self, other: Lead) -> Bool {
  @count > other.count or (@count == other.count and @rank < other.rank)
}

pub Leader is Summary {
  // Counts only grow, so only the rank that was just added can take the lead.
  fn add(edit self, rank: Int) {
    @counts.add(rank)
    challenger = Lead { rank, count: @counts.of_rank[rank] }
    if @lead is some(lead) and lead.beats(challenger) { return }
    @lead = challenger
  }

  fn clear(edit self) {
    @counts.clear()
    @lead = none
  }

  fn answer(self) -> Lead? { @lead }
}
