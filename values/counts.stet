// Counts how often each rank occurs.
import ./summary { Summary }

pub type Counts {
  // For each rank, how often it has been added.
  counts: List<Int>,
  // The ranks whose counts aren't 0, so that clearing doesn't have to visit the rest.
  seen: List<Int> = [],
}

pub fn Counts.new(rank_count: Size) -> Counts { Counts { counts: List.filled(rank_count, 0) } }

pub Counts is Summary {
  fn add(edit self, rank: Int) {
    if @counts[rank] == 0 { @seen.push(rank) }
    @counts[rank] += 1
  }

  fn clear(edit self) {
    for rank in @seen { @counts[rank] = 0 }
    @seen.clear()
  }

  fn answer(self) -> Int { @seen.size }
}
