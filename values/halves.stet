// Keeps track of the middle ranks, with a heap for each half of them.
import ./answers { is_median }
import ./summary { Summary }

pub data Middle { low: Int, high: Int }

// No rank in `lower` is above one in `upper`. With an odd number of ranks, `lower` has the extra.
pub type Halves { lower: Heap<Int>, upper: Heap<Int>, added: ProofOnly<List<Int>> = proof_only([]) }
  claim is_heap(@lower.items(), greatest_first) and is_heap(@upper.items(), least_first)
  claim every low in @lower.items() {
    every high in @upper.items() { low <= high }
  }
  claim @upper.size <= @lower.size <= @upper.size + 1
  claim is_permutation(@lower.items() + @upper.items(), @added)

pub fn Halves.new() -> Halves { Halves { lower: Heap(), upper: Heap() } }

fn greatest_first(a: Int, b: Int) -> Bool { a > b }
fn least_first(a: Int, b: Int) -> Bool { a < b }

// Pushes a rank and then pops the first, with one pass through the heap at most.
fn push_pop(edit heap: Heap<Int>, rank: Int, before: fn(Int, Int) -> Bool) -> Int {
  if heap.peek() is some(first) and before(first, rank) {
    heap.replace_first(rank, before)
  } else {
    rank
  }
}

pub Halves is Summary {
  spec fn held(self) -> [Int] { @added }
  spec fn has_room_for(self, _rank: Int) -> Bool { true }

  spec fn is_right(ranks: [Int], answer: Middle?) -> Bool {
    if answer is some(middle) {
      is_median(ranks, middle.low, middle.high)
    } else {
      ranks.is_empty()
    }
  }

  fn add(edit self, rank: Int) {
    if @lower.size == @upper.size {
      @lower.push(push_pop(edit @upper, rank, least_first), greatest_first)
    } else {
      @upper.push(push_pop(edit @lower, rank, greatest_first), least_first)
    }

    @added = proof_only(@added + [rank])
  }

  fn clear(edit self) {
    @lower.clear()
    @upper.clear()
    @added = proof_only([])
  }

  fn answer(self) -> Middle? {
    low = try @lower.peek()
    high = if @lower.size == @upper.size { try @upper.peek() } else { low }
    proof halves_meet_at_the_median(@lower.items(), @upper.items(), @added, low, high)
    Middle { low, high }
  }
}

proof fn halves_meet_at_the_median(lower: [Int], upper: [Int], all: [Int], low: Int, high: Int) {
  require is_permutation(lower + upper, all), lower.has(low), low <= high
  require every rank in lower { rank <= low }, every rank in upper { high <= rank }
  require if lower.size == upper.size {
    upper.has(high)
  } else {
    lower.size == upper.size + 1 and high == low
  }

  claim is_median(all, low, high)

  prove all.size == lower.size + upper.size
  prove lower.count(rank => rank < low) < lower.size
  prove lower.count(rank => rank <= low) == lower.size
  prove lower.count(rank => rank <= high) == lower.size
  prove if upper.has(high) { upper.count(rank => rank <= high) > 0 }
  prove is_median(lower + upper, low, high)
}
