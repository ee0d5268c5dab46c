// Finds the rank at any position of the sorted order, by keeping the weight of blocks of ranks.
//
// `Halves` moves a cursor one rank at a time, which won't do with weights: a heavy item can send it
// across all of a branch's values, and the next one can send it back.
import ./answers { is_percentile, sorts_to }
import ./halves { RankPair, is_middle }
import ./summary { Summary }
import ./weighed { Weighed, can_weigh, one_more_entry, spelled_out }

part proofs/pyramid

pub data Fraction { numerator: Int, denominator: Int }
  where 0 <= numerator <= denominator and denominator >= 1

// Which positions to find. A percentile has just one, whose rank is both `low` and `high`.
pub type Target = middle | percentile(Fraction)

// The number of ranks is a Size, and this is the largest.
const most_ranks = 1 << 56

// Each level drops 4 more of a rank's bits, so 14 are enough for any rank. The proofs only need a
// shift by 4 bits a level to fit an Int, and this is the most for which it does.
const most_levels = 15

// The first level has each rank's weight. Each level after it has the weight of each block of 16 in
// the one before, and the last has 16 at most.
pub type Pyramid {
  target: Target,
  levels: List<List<Int>>,
  total: Int = 0,
  rank_count: ProofOnly<Int>,
  added: ProofOnly<List<Int>> = proof_only([]),
}
  claim @total == @added.size and every rank in @added { 0 <= rank < @rank_count }
  claim @levels.size <= most_levels
    and block_at(@levels.size, max(@rank_count - 1, 0)) == 0
    and @rank_count <= most_ranks
  claim every level, weights in @levels {
    is_level(weights, level, max(@rank_count - 1, 0), @added)
  }

pub spec fn is_on_target(target: Target, ranks: [Int], found: RankPair?) -> Bool {
  match target {
    :middle => is_middle(ranks, found)
    :percentile(share) => if found is some(pair) {
      is_percentile(ranks, share.numerator, share.denominator, pair.low)
    } else {
      ranks.is_empty()
    }
  }
}

pub Pyramid is Summary {
  spec fn held_for(entries: [Weighed]) -> [Int] { spelled_out(entries) }

  spec fn can_add(entries: [Weighed], count: Int, held: Int) -> Bool {
    can_weigh(entries, count, held)
  }

  spec fn held(self) -> [Int] { @added }
  spec fn rank_count(self) -> Int { @rank_count }
  spec fn question(self) -> Target { @target }

  spec fn is_right(target: Target, ranks: [Int], answer: RankPair?) -> Bool {
    is_on_target(target, ranks, answer)
  }

  fn empty(rank_count: Size, target: Target) -> Pyramid {
    var levels = List<List<Int>>(), last = max(rank_count - 1, 0)
    spec greatest = last
    while last > 0 {
      invariant levels.size <= most_levels and last == block_at(levels.size, greatest)
      decreases last

      proof shift_is_block_at(levels.size, greatest)
      levels.push(List.filled(last + 1, 0))
      last /= 16
    }

    Pyramid { target, levels, rank_count: proof_only(rank_count) }
  }

  fn blank() -> RankPair? { none }

  fn add(edit self, entries: [Weighed]) -> RankPair? {
    spec greatest = @greatest()
    spec all = @added + spelled_out(entries)
    for level in 0..@levels.size {
      invariant every other, weights in @levels {
        is_level(weights, other, greatest, if other < level { all } else { @added })
      }

      add_to_level(edit @levels[level], level, entries, proof_only(greatest), @added)
    }

    for done, entry in entries {
      invariant @total == @added.size + spelled_out(entries[..done]).size

      proof one_more_entry(entries, done)
      @total += entry.weight
    }

    @added = proof_only(all)
    if @total == 0 { return none }

    match @target {
      :middle => RankPair { low: @rank_at((@total - 1) / 2), high: @rank_at(@total / 2) }
      :percentile(share) => {
        needed = share.part_of(@total)
        rank = @rank_at(max(needed, 1) - 1)
        proof position_is_percentile(@added, share, needed, rank)
        RankPair { low: rank, high: rank }
      }
    }
  }

  fn clear(edit self, held: [Weighed]) {
    spec greatest = @greatest()
    for level in 0..@levels.size {
      // The levels so far are empty, and the rest are as they were.
      invariant every other, weights in @levels {
        is_level(weights, other, greatest, if other < level { [] } else { @added })
      }

      clear_level(edit @levels[level], level, held, proof_only(greatest))
    }

    (@total, @added) = (0, proof_only([]))
  }
}

inline fn add_to_level(
  edit weights: [Int],
  level: Int,
  entries: [Weighed],
  greatest: ProofOnly<Int>,
  held: ProofOnly<List<Int>>,
) {
  proved require 0 <= level < most_levels, is_level(weights, level, greatest, held)
  proved require can_weigh(entries, greatest + 1, held.size)
  claim never panics
  claim is_level(weights, level, greatest, held + spelled_out(entries))

  for done, entry in entries {
    invariant is_level(weights, level, greatest, held + spelled_out(entries[..done]))

    proof shift_is_block_at(level, entry.rank)
    weights[entry.rank >> (4 * level)] += entry.weight
  }
}

inline fn clear_level(edit weights: [Int], level: Int, held: [Weighed], greatest: ProofOnly<Int>) {
  proved require 0 <= level < most_levels, is_level(weights, level, greatest, spelled_out(held))
  proved require can_weigh(held, greatest + 1, 0)
  claim never panics
  claim is_level(weights, level, greatest, [])

  for done, entry in held {
    invariant every block, weight in weights {
      weight == 0 or any later in held[done..] { block_at(level, later.rank) == block }
    }

    proof shift_is_block_at(level, entry.rank)
    weights[entry.rank >> (4 * level)] = 0
  }
}

// Whether `weight` is the least that's at least this fraction of the total.
spec fn Fraction.needs(self, total: Int, weight: Int) -> Bool {
  (weight - 1) * @denominator < total * @numerator <= weight * @denominator
}

fn Fraction.part_of(self, total: Int) -> Int {
  proved require total >= 0
  claim never panics
  claim 0 <= result <= total and @needs(total, result)

  total.mul_div(@numerator, @denominator, :ceiling) else panic("a fraction is at most the whole")
}

// Returns the rank that would be at this position if all the copies were sorted.
fn Pyramid.rank_at(self, position: Int) -> Int {
  proved require 0 <= position < @total
  claim terminates
  claim never panics
  claim sorts_to(@added, result, position)

  var block = 0, below = 0
  prove every rank in @added { block_at(@levels.size, rank) == 0 } by {
    blocks_are_in_order(@levels.size, rank, @greatest())
  }

  for level, weights in reverse @levels {
    invariant block >= 0 and below == count_before(@added, level, block)
    invariant below <= position < count_before(@added, level, block + 1)

    proof block_begins_with_its_first(@added, level, block)
    proof block_exists(@added, level, 16 * block, @greatest())
    block *= 16
    while below + weights[block] <= position {
      // `below` is the weight of all the blocks before this one.
      invariant 0 <= block < weights.size and below == count_before(@added, level, block)
      invariant below <= position < @total
        and count_before(@added, level, block + 1) == below + weights[block]
      decreases weights.size - block

      proof block_exists(@added, level, block + 1, @greatest())
      below += weights[block]
      block += 1
    }
  }

  block
}
