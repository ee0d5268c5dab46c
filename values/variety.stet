// Counts how many different ranks there are.
import ../numbers { Width, ints, zeros }
import ./answers { distinct_count }
import ./summary { Summary, Unasked, can_count }

// A rank is in the tally if its mark is the current one, so a new mark empties it at once.
pub type Variety<N: Width> {
  marks: List<N>,
  current: Int = 1,
  count: Int = 0,
  added: ProofOnly<List<Int>> = proof_only([]),
}
  claim 0 < @current <= N.most() and are_marks(@marks, @current, @added)
  claim @count == distinct_count(@added)

spec fn are_marks<N: Width>(marks: [N], current: Int, ranks: [Int]) -> Bool {
  every rank, mark in marks {
    mark.int() <= current and (mark.int() == current) == ranks.has(rank)
  }
}

pub Variety<N> is Summary {
  spec fn held_for(ranks: [N]) -> [Int] { ints(ranks) }
  spec fn can_add(ranks: [N], count: Int, held: Int) -> Bool { can_count(ranks, count, held) }
  spec fn held(self) -> [Int] { @added }
  spec fn rank_count(self) -> Int { @marks.size }
  spec fn question(self) -> Unasked { Unasked {} }

  spec fn is_right(_: Unasked, ranks: [Int], answer: Int) -> Bool {
    answer == distinct_count(ranks)
  }

  fn empty(rank_count: Size, _: Unasked) -> Variety<N> { Variety { marks: zeros(rank_count) } }
  fn blank() -> Int { 0 }

  fn add(edit self, ranks: [N]) -> Int {
    mark = N.of_int(@current)
    for rank in ranks {
      // A rank is new exactly when its mark isn't the current one.
      invariant are_marks(@marks, @current, @added) and @count == distinct_count(@added)

      @count += Int(replace(edit @marks[rank.int()], mark).int() != @current)
      @added = proof_only(@added + [rank.int()])
    }

    @count
  }

  // Only a climb that has items uses up a mark, so a plan never runs out of them.
  fn clear(edit self, held: [N]) {
    if held.is_empty() { return }
    if @current == N.most() { (@marks, @current) = (zeros(@marks.size), 0) }
    (@current, @count, @added) = (@current + 1, 0, proof_only([]))
  }
}
