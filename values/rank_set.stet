// A set of ranks that finds a member's neighbors in a few steps, however sparse it is.
import ../numbers { Width }

// The first level has a bit for each rank, and each level after it has a bit for each word of the
// one before, which is set if that word isn't 0. The last level is one word.
pub type RankSet { words: List<u64>, level_starts: List<Int> }

pub fn RankSet.new(rank_count: Size) -> RankSet {
  var level_starts = List<Int>(), total = 0, size = max(rank_count, 1)
  while level_starts.is_empty() or size > 1 {
    level_starts.push(total)
    size = size.ceil_div(64)
    total += size
  }

  RankSet { words: List.filled(total, u64(0)), level_starts }
}

pub fn RankSet.add_all(edit self, ranks: [any Width]) {
  for level, start in @level_starts {
    edit words = @words[start..]
    for rank in ranks {
      bit = rank.int() >> (6 * level)
      words[bit >> 6] |= u64(1) << (bit & 63)
    }
  }
}

// Empties the set, given all of its members.
pub fn RankSet.clear(edit self, members: [any Width]) {
  if members.size > @words.size / 16 {
    @words.fill(0)
    return
  }

  for level, start in @level_starts {
    for rank in members { @words[start + (rank.int() >> (6 * level) >> 6)] = 0 }
  }
}

// Returns the least member that's greater than `rank`, which there has to be.
pub fn RankSet.next(self, rank: Int) -> Int {
  var level = 0, bit = rank
  while @bits_above(level, bit) == 0 { (level, bit) = (level + 1, bit >> 6) }
  bit = (bit & ~63) + @bits_above(level, bit).trailing_zeros()
  for lower in reverse 0..level { bit = 64 * bit + @word(lower, bit).trailing_zeros() }
  bit
}

// Returns the greatest member that's less than `rank`, which there has to be.
pub fn RankSet.previous(self, rank: Int) -> Int {
  var level = 0, bit = rank
  while @bits_below(level, bit) == 0 { (level, bit) = (level + 1, bit >> 6) }
  bit = (bit & ~63) + @bits_below(level, bit).bit_width() - 1
  for lower in reverse 0..level { bit = 64 * bit + @word(lower, bit).bit_width() - 1 }
  bit
}

fn RankSet.word(self, level: Int, at: Int) -> u64 { @words[@level_starts[level] + at] }

fn RankSet.bits_above(self, level: Int, bit: Int) -> u64 {
  @word(level, bit >> 6) & (~u64(1) <<% (bit & 63))
}

fn RankSet.bits_below(self, level: Int, bit: Int) -> u64 {
  @word(level, bit >> 6) & ((u64(1) << (bit & 63)) - 1)
}
