// Counts how often each rank occurs.
import ./summary { Summary }

pub type Counts {
  // For each rank, how often it has been added.
  pub readonly of_rank: List<Int>,
  // The ranks whose counts aren't 0, so that clearing doesn't have to visit the rest.
  seen: List<Int> = [],
}

pub fn Counts.new(rank_count: Size) -> Counts { Counts { of_rank: List.filled(rank_count, 0) } }

pub Counts is Summary {
  fn add(edit self, rank: Int) {
    if @of_rank[rank] == 0 { @seen.push(rank) }
    @of_rank[rank] += 1
  }

  fn clear(edit self) {
    for rank in @seen { @of_rank[rank] = 0 }
    @seen.clear()
  }

  fn answer(self) -> Int { @seen.size }
}
