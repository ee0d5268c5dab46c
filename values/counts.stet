// Counts how often each rank occurs.
import ./answers { distinct_count, occurrences }
import ./summary { Summary }

pub type Counts {
  // For each rank, how often it has been added.
  pub readonly of_rank: List<Int>,
  // The ranks whose counts aren't 0, so that clearing doesn't have to visit the rest.
  seen: List<Int> = [],
  pub readonly added: ProofOnly<List<Int>> = proof_only([]),
}
  claim every rank, count in @of_rank { count == occurrences(@added, rank) }
  claim every rank in @added { 0 <= rank < @of_rank.size and @seen.has(rank) }
  claim every rank in @seen { 0 <= rank < @of_rank.size }
  claim @seen.size == distinct_count(@added)

pub fn Counts.new(rank_count: Size) -> Counts { Counts { of_rank: List.filled(rank_count, 0) } }

pub Counts is Summary {
  spec fn held(self) -> [Int] { @added }
  spec fn has_room_for(self, rank: Int) -> Bool { 0 <= rank < @of_rank.size }
  spec fn is_right(ranks: [Int], answer: Int) -> Bool { answer == distinct_count(ranks) }

  fn add(edit self, rank: Int) {
    if @of_rank[rank] == 0 { @seen.push(rank) }
    @of_rank[rank] += 1
    @added = proof_only(@added + [rank])
  }

  fn clear(edit self) {
    for at, rank in @seen {
      invariant every other, count in @of_rank { count == 0 or @seen[at..].has(other) }

      @of_rank[rank] = 0
    }

    @seen.clear()
    @added = proof_only([])
  }

  fn answer(self) -> Int { @seen.size }
}
