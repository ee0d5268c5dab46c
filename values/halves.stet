// Keeps track of the middle ranks, by counting each rank and moving a cursor among them.
import ./leader { clear_counts }
import ./rank_set { RankSet }
import ./summary { Summary }

pub data Middle { low: Int, high: Int }

pub type Halves {
  counts: List<Int>,
  present: RankSet,
  size: Int = 0,
  // Any rank, which rests on the last middle. Clearing leaves it, as the next is likely to be near.
  cursor: Int = 0,
  // How many of the ranks that are held are less than the cursor.
  below: Int = 0,
}

pub Halves is Summary {
  fn empty(rank_count: Size) -> Halves {
    Halves { counts: List.filled(rank_count, 0), present: RankSet.new(rank_count) }
  }

  fn blank() -> Middle? { none }

  // The cursor passes one more rank at most for each that's added.
  fn add(edit self, ranks: [Int]) -> Middle? {
    var cursor = @cursor, below = @below
    for rank in ranks {
      @counts[rank] += 1
      below += Int(rank < cursor)
    }

    @present.add_all(ranks)
    @size += ranks.size
    if @size == 0 { return none }

    middle = (@size - 1) / 2
    while below > middle {
      cursor = @present.previous(cursor)
      below -= @counts[cursor]
    }

    while below + @counts[cursor] <= middle {
      below += @counts[cursor]
      cursor = @present.next(cursor)
    }

    (@cursor, @below) = (cursor, below)
    high = if @size / 2 < below + @counts[cursor] { cursor } else { @present.next(cursor) }
    Middle { low: cursor, high }
  }

  fn clear(edit self, held: [Int]) {
    clear_counts(edit @counts, held)
    @present.clear(held)
    (@size, @below) = (0, 0)
  }
}
