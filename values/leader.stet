// Keeps track of the most common rank.
import ./answers { is_mode }
import ./counts { Counts }
import ./summary { Summary }

pub data Lead { rank: Int, count: Int }

pub type Leader { counts: Counts, lead: Lead? = none }
  claim is_lead(@counts.added, @lead)

spec fn is_lead(ranks: [Int], found: Lead?) -> Bool {
  if found is some(lead) { is_mode(ranks, lead.rank, lead.count) } else { ranks.is_empty() }
}

pub fn Leader.new(rank_count: Size) -> Leader { Leader { counts: Counts.new(rank_count) } }

// A tie goes to the lesser value.
fn Lead.beats(self, other: Lead) -> Bool {
  @count > other.count or (@count == other.count and @rank < other.rank)
}

pub Leader is Summary {
  spec fn held(self) -> [Int] { @counts.added }
  spec fn has_room_for(self, rank: Int) -> Bool { @counts.has_room_for(rank) }
  spec fn is_right(ranks: [Int], answer: Lead?) -> Bool { is_lead(ranks, answer) }

  // Counts only grow, so only the rank that was just added can take the lead.
  fn add(edit self, rank: Int) {
    @counts.add(rank)
    challenger = Lead { rank, count: @counts.of_rank[rank] }
    if @lead is some(lead) and lead.beats(challenger) { return }
    @lead = challenger
  }

  fn clear(edit self) {
    @counts.clear()
    @lead = none
  }

  fn answer(self) -> Lead? { @lead }
}
