// Counts how many different ranks there are.
import ./summary { Summary }

// A rank is in the tally if its mark is the current one, so a new mark empties it at once.
pub type Variety { marks: List<Int>, current: Int = 1, count: Int = 0 }

pub Variety is Summary {
  fn empty(rank_count: Size) -> Variety { Variety { marks: List.filled(rank_count, 0) } }
  fn blank() -> Int { 0 }

  fn add(edit self, ranks: [Int]) -> Int {
    for rank in ranks {
      @count += Int(replace(edit @marks[rank], @current) != @current)
    }

    @count
  }

  fn clear(edit self, _held: [Int]) { (@current, @count) = (@current + 1, 0) }
}
