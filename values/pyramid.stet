// Finds the rank at any position of the sorted order, by keeping the weight of blocks of ranks.
//
// `Halves` moves a cursor one rank at a time, which won't do with weights: a heavy item can send it
// across all of a branch's values, and the next one can send it back.
import ./answers { is_percentile }
import ./halves { Middle, is_middle }
import ./summary { Summary }
import ./weighed { Weighed, can_weigh, spelled_out }

pub data Fraction { numerator: Int, denominator: Int }
  where 0 <= numerator <= denominator and denominator >= 1

// A percentile is one rank, which is given as both `low` and `high`.
pub type Target = middle | percentile(Fraction)

// The first level has each rank's weight. Each level after it has the weight of each block of 16 in
// the one before, and the last has 16 at most.
pub type Pyramid {
  target: Target,
  levels: List<List<Int>>,
  total: Int = 0,
  rank_count: ProofOnly<Int>,
  added: ProofOnly<List<Int>> = proof_only([]),
}

pub spec fn is_on_target(target: Target, ranks: [Int], found: Middle?) -> Bool {
  match target {
    :middle => is_middle(ranks, found)
    :percentile(share) => if found is some(middle) {
      is_percentile(ranks, share.numerator, share.denominator, middle.low)
    } else {
      ranks.is_empty()
    }
  }
}

pub Pyramid is Summary {
  spec fn ranks_in(entries: [Weighed]) -> [Int] { spelled_out(entries) }

  spec fn can_add(entries: [Weighed], count: Int, held: Int) -> Bool {
    can_weigh(entries, count, held)
  }

  spec fn held(self) -> [Int] { @added }
  spec fn rank_count(self) -> Int { @rank_count }
  spec fn question(self) -> Target { @target }

  spec fn is_right(target: Target, ranks: [Int], answer: Middle?) -> Bool {
    is_on_target(target, ranks, answer)
  }

  fn empty(rank_count: Size, target: Target) -> Pyramid {
    var levels = List<List<Int>>(), last = max(rank_count - 1, 0)
    while last > 0 {
      levels.push(List.filled(last + 1, 0))
      last /= 16
    }

    Pyramid { target, levels, rank_count: proof_only(rank_count) }
  }

  fn blank() -> Middle? { none }

  fn add(edit self, entries: [Weighed]) -> Middle? {
    for level, edit weights in @levels {
      for entry in entries { weights[entry.rank >> (4 * level)] += entry.weight }
    }

    for entry in entries { @total += entry.weight }

    @added = proof_only(@added + spelled_out(entries))
    if @total == 0 { return none }

    match @target {
      :middle => Middle { low: @rank_at((@total - 1) / 2), high: @rank_at(@total / 2) }
      :percentile(share) => {
        rank = @rank_at(max(share.part_of(@total), 1) - 1)
        Middle { low: rank, high: rank }
      }
    }
  }

  fn clear(edit self, held: [Weighed]) {
    for level, edit weights in @levels {
      for entry in held { weights[entry.rank >> (4 * level)] = 0 }
    }

    (@total, @added) = (0, proof_only([]))
  }
}

// The least weight that's at least this fraction of the total.
fn Fraction.part_of(self, total: Int) -> Int {
  total.mul_div(@numerator, @denominator, :ceiling) else panic("a fraction is at most the whole")
}

// Returns the rank that would be at this position if all the copies were sorted.
fn Pyramid.rank_at(self, position: Int) -> Int {
  var block = 0, below = 0
  for weights in reverse @levels {
    block *= 16
    while below + weights[block] <= position {
      below += weights[block]
      block += 1
    }
  }

  block
}
