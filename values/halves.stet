// Keeps track of the middle ranks, by counting each rank and moving a cursor among them.
import ../numbers { Width, zeros }
import ./leader { clear_counts }
import ./rank_set { RankSet }
import ./summary { Summary }

pub data Middle { low: Int, high: Int }

pub type Halves<N: Width> {
  counts: List<N>,
  present: RankSet,
  size: Int = 0,
  // Any rank, which rests on the last middle. Clearing leaves it, as the next is likely to be near.
  cursor: Int = 0,
  // How many of the ranks that are held are less than the cursor.
  below: Int = 0,
}

pub Halves<N> is Summary {
  fn empty(rank_count: Size) -> Halves<N> {
    Halves { counts: zeros(rank_count), present: RankSet.new(rank_count) }
  }

  fn blank() -> Middle? { none }

  // The cursor passes one more rank at most for each that's added.
  fn add(edit self, ranks: [N]) -> Middle? {
    var cursor = @cursor, below = @below
    for rank in ranks {
      edit count = @counts[rank.int()]
      count = N.of_int(count.int() + 1)
      below += Int(rank.int() < cursor)
    }

    @present.add_all(ranks)
    @size += ranks.size
    if @size == 0 { return none }

    middle = (@size - 1) / 2
    while below > middle {
      cursor = @present.previous(cursor)
      below -= @counts[cursor].int()
    }

    while below + @counts[cursor].int() <= middle {
      below += @counts[cursor].int()
      cursor = @present.next(cursor)
    }

    (@cursor, @below) = (cursor, below)
    high = if @size / 2 < below + @counts[cursor].int() { cursor } else { @present.next(cursor) }
    Middle { low: cursor, high }
  }

  fn clear(edit self, held: [N]) {
    clear_counts(edit @counts, held)
    @present.clear(held)
    (@size, @below) = (0, 0)
  }
}
