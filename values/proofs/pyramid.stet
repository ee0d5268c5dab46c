// What a Pyramid's levels stand for, and why a position in the sorted order is a percentile.
part of pyramid

// A rank's block in this level.
spec fn block_at(level: Int, rank: Int) -> Int {
  claim if rank >= 0 { 0 <= result <= rank }

  if level <= 0 { rank } else { block_at(level - 1, rank) / 16 }
}

spec fn count_in(ranks: [Int], level: Int, block: Int) -> Int {
  ranks.count(rank => block_at(level, rank) == block)
}

spec fn count_before(ranks: [Int], level: Int, block: Int) -> Int {
  ranks.count(rank => block_at(level, rank) < block)
}

spec fn is_level(weights: [Int], level: Int, greatest: Int, ranks: [Int]) -> Bool {
  weights.size == block_at(level, greatest) + 1
    and every block, weight in weights { weight == count_in(ranks, level, block) }
}

spec fn Pyramid.greatest(self) -> Int { max(@rank_count - 1, 0) }

proof fn blocks_are_in_order(level: Int, low: Int, high: Int) {
  require 0 <= low <= high
  claim block_at(level, low) <= block_at(level, high)
}

proof fn shift_is_block_at(level: Int, rank: Int) {
  require 0 <= level <= most_levels, 0 <= rank < 1 << 63
  claim rank >> (4 * level) == block_at(level, rank)

  if level > 0 { shift_is_block_at(level - 1, rank) }
}

proof fn block_begins_with_its_first(ranks: [Int], level: Int, block: Int) {
  require level >= 0, every rank in ranks { rank >= 0 }
  claim count_before(ranks, level, 16 * block) == count_before(ranks, level + 1, block)
}

proof fn block_exists(ranks: [Int], level: Int, block: Int, greatest: Int) {
  require every rank in ranks { 0 <= rank <= greatest },
    count_before(ranks, level, block) < ranks.size
  claim block <= block_at(level, greatest)

  prove every rank in ranks { block_at(level, rank) <= block_at(level, greatest) } by {
    blocks_are_in_order(level, rank, greatest)
  }
}

proof fn position_is_percentile(ranks: [Int], share: Fraction, needed: Int, rank: Int) {
  require share.needs(ranks.size, needed), sorts_to(ranks, rank, max(needed, 1) - 1)
  claim is_percentile(ranks, share.numerator, share.denominator, rank)
}
