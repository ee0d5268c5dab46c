// Keeps track of the middle ranks, by counting each rank and moving a cursor among them.
import ../numbers { Width, ints, zeros }
import ./answers { count_below, count_up_to, is_median, occurrences, sorts_to }
import ./leader { are_counts, clear_counts }
import ./rank_set { RankSet }
import ./summary { Summary, Unasked, can_count }

// The ranks at two positions of the sorted order, which may be the same.
pub data RankPair { low: Int, high: Int }

pub type Halves<N: Width> {
  counts: List<N>,
  present: RankSet,
  size: Int = 0,
  // Any rank, which rests on the last middle. Clearing leaves it, as the next is likely to be near.
  cursor: Int = 0,
  // How many of the ranks that are held are less than the cursor.
  below: Int = 0,
}
  claim are_counts(@counts, @present.members) and @size == @present.members.size
  claim 0 <= @cursor <= @present.greatest and @present.greatest == max(@counts.size - 1, 0)
  claim @below == count_below(@present.members, @cursor)

pub spec fn is_middle(ranks: [Int], found: RankPair?) -> Bool {
  if found is some(middle) { is_median(ranks, middle.low, middle.high) } else { ranks.is_empty() }
}

pub Halves<N> is Summary {
  spec fn held_for(ranks: [N]) -> [Int] { ints(ranks) }
  spec fn can_add(ranks: [N], count: Int, held: Int) -> Bool { can_count(ranks, count, held) }
  spec fn held(self) -> [Int] { @present.members }
  spec fn rank_count(self) -> Int { @counts.size }
  spec fn question(self) -> Unasked { Unasked {} }
  spec fn is_right(_: Unasked, ranks: [Int], answer: RankPair?) -> Bool { is_middle(ranks, answer) }

  fn empty(rank_count: Size, _: Unasked) -> Halves<N> {
    Halves { counts: zeros(rank_count), present: RankSet.new(rank_count) }
  }

  fn blank() -> RankPair? { none }

  // The cursor passes one more rank at most for each that's added.
  fn add(edit self, ranks: [N]) -> RankPair? {
    var cursor = @cursor, below = @below
    spec var all = @held()
    for done, rank in ranks {
      invariant all == @present.members + ints(ranks[..done]) and @counts.size == old @counts.size
      invariant are_counts(@counts, all) and below == count_below(all, cursor)

      spec all = all + [rank.int()]
      edit count = @counts[rank.int()]
      count = N.of_int(count.int() + 1)
      below += Int(rank.int() < cursor)
    }

    @present.add_all(ranks)
    @size += ranks.size
    if @size == 0 { return none }

    middle = (@size - 1) / 2
    while below > middle {
      invariant 0 <= cursor < @counts.size and below == count_below(all, cursor)
      decreases cursor

      spec above = cursor
      cursor = @present.previous(cursor)
      proof none_between(all, cursor, above)
      proof up_to_is_below_and_equal(all, cursor)
      below -= @counts[cursor].int()
    }

    while below + @counts[cursor].int() <= middle {
      invariant 0 <= cursor < @counts.size and below == count_below(all, cursor) and below <= middle
      decreases @counts.size - cursor

      spec passed = cursor
      proof up_to_is_below_and_equal(all, cursor)
      below += @counts[cursor].int()
      cursor = @present.next(cursor)
      proof none_between(all, passed, cursor)
    }

    proof up_to_is_below_and_equal(all, cursor)
    (@cursor, @below) = (cursor, below)
    high = if @size / 2 < below + @counts[cursor].int() { cursor } else { @present.next(cursor) }
    proof none_between(all, cursor, high)
    proof up_to_is_below_and_equal(all, high)

    // Without these steps, the search only just succeeds.
    prove @present.members == all and sorts_to(all, cursor, middle)
    prove all.has(high) and occurrences(all, high) > 0
    prove sorts_to(all, high, @size / 2)
    RankPair { low: cursor, high }
  }

  fn clear(edit self, held: [N]) {
    clear_counts(edit @counts, held)
    @present.clear(held)
    (@size, @below) = (0, 0)
  }
}

proof fn up_to_is_below_and_equal(ranks: [Int], rank: Int) {
  claim count_up_to(ranks, rank) == count_below(ranks, rank) + occurrences(ranks, rank)
  claim count_up_to(ranks, rank) == ranks.size or any other in ranks { other > rank }
}

proof fn none_between(ranks: [Int], low: Int, high: Int) {
  claim if low < high and every rank in ranks { rank <= low or high <= rank } {
    count_below(ranks, high) == count_up_to(ranks, low)
  }
}
