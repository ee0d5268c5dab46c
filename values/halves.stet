// Keeps track of the middle ranks, with a heap for each half of them.
import ./summary { Summary }

pub data Middle { low: Int, high: Int }

// No rank in `lower` is above one in `upper`. With an odd number of ranks, `lower` has the extra.
pub type Halves { lower: Heap<Int>, upper: Heap<Int> }

fn greatest_first(a: Int, b: Int) -> Bool { a > b }
fn least_first(a: Int, b: Int) -> Bool { a < b }

// Pushes a rank and then pops the first, with one pass through the heap at most.
fn push_pop(edit heap: Heap<Int>, rank: Int, before: fn(Int, Int) -> Bool) -> Int {
  if heap.peek() is some(first) and before(first, rank) {
    heap.replace_first(rank, before)
  } else {
    rank
  }
}

pub Halves is Summary {
  fn empty(_rank_count: Size) -> Halves { Halves { lower: Heap(), upper: Heap() } }
  fn blank() -> Middle? { none }

  fn add(edit self, ranks: [Int]) -> Middle? {
    for rank in ranks {
      if @lower.size == @upper.size {
        @lower.push(push_pop(edit @upper, rank, least_first), greatest_first)
      } else {
        @upper.push(push_pop(edit @lower, rank, greatest_first), least_first)
      }
    }

    low = try @lower.peek()
    high = if @lower.size == @upper.size { try @upper.peek() } else { low }
    Middle { low, high }
  }

  fn clear(edit self, _held: [Int]) {
    @lower.clear()
    @upper.clear()
  }
}
