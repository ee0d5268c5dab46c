// Counts how many different ranks there are.
import ../numbers { Width, zeros }
import ./summary { Summary }

// A rank is in the tally if its mark is the current one, so a new mark empties it at once.
pub type Variety<N: Width> { marks: List<N>, current: Int = 1, count: Int = 0 }

pub Variety<N> is Summary {
  fn empty(rank_count: Size) -> Variety<N> { Variety { marks: zeros(rank_count) } }
  fn blank() -> Int { 0 }

  fn add(edit self, ranks: [N]) -> Int {
    mark = N.of_int(@current)
    for rank in ranks {
      @count += Int(replace(edit @marks[rank.int()], mark).int() != @current)
    }

    @count
  }

  // Only a climb that has items uses up a mark, so the marks fit in N as their count does.
  fn clear(edit self, held: [N]) {
    (@current, @count) = (@current + Int(not held.is_empty()), 0)
  }
}
