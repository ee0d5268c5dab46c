// A set of ranks that finds a member's neighbors in a few steps, however sparse it is.
import ../numbers { Width, ints }

part proofs/rank_set

// The first level has a bit for each rank, and each level after it has a bit for each word of the
// one before, which is set if that word isn't 0. The last level is one word.
pub type RankSet {
  words: List<u64>,
  level_starts: List<Int>,
  pub readonly greatest: ProofOnly<Int>,
  pub readonly members: ProofOnly<List<Int>> = proof_only([]),
}
  claim are_levels(@level_starts, @greatest, @words.size)
  claim every rank in @members { 0 <= rank <= @greatest }
  claim every level, start in @level_starts { is_level(@words, start, @greatest, level, @members) }

pub fn RankSet.new(rank_count: Size) -> RankSet {
  spec greatest = max(rank_count - 1, 0)

  claim terminates
  claim never panics
  claim result.greatest == greatest and result.members.is_empty()

  var level_starts = List<Int>(), total = 0, size = max(rank_count, 1)
  while level_starts.is_empty() or size > 1 {
    invariant level_starts.size <= 10 and size == bit_at(level_starts.size, greatest) + 1
    decreases 10 - level_starts.size

    level_starts.push(total)
    size = size.ceil_div(64)
    total += size
  }

  RankSet { words: List.filled(total, u64(0)), level_starts, greatest: proof_only(greatest) }
}

internal fn RankSet.add_all(edit self, ranks: [any Width]) {
  spec all = old @members + ints(ranks)

  proved require every rank in ranks { 0 <= rank.int() <= @greatest }
  claim never panics
  claim @members == all and @greatest == old @greatest

  for level, start in @level_starts { mark(edit @words, start, level, ranks, @greatest, @members) }

  @members = proof_only(all)
}

// Sets these ranks' bits in one level.
inline fn mark(
  edit words: [u64],
  start: Int,
  level: Int,
  ranks: [any Width],
  greatest: ProofOnly<Int>,
  members: ProofOnly<List<Int>>,
) {
  proved require 0 <= level < 10, is_level(words, start, greatest, level, members)
  proved require every rank in ranks { 0 <= rank.int() <= greatest }
  claim never panics
  claim words.size == old words.size
    and is_level(words, start, greatest, level, members + ints(ranks))
  claim every at, word in words {
    start <= at < start + word_count(level, greatest) or word == (old words)[at]
  }

  for done, rank in ranks {
    invariant is_level(words, start, greatest, level, members + ints(ranks[..done]))

    bit = rank.int() >> (6 * level)
    proof shift_is_bit_at(level, rank.int())
    proof bits_are_in_order(level + 1, rank.int(), greatest)
    spec before = words
    words[start + (bit >> 6)] |= u64(1) << (bit & 63)
    proof one_more_member(
      before,
      words,
      start,
      greatest,
      level,
      members + ints(ranks[..done]),
      rank.int(),
    )
    prove members + ints(ranks[..done + 1]) == members + ints(ranks[..done]) + [rank.int()]
  }
}

// Filling the list zeroes roughly this many words in the time that it takes to clear one member,
// which is a jump in each level. As in `clear_counts`, it only affects the speed.
const words_per_member = 16

// Empties the set, given all of its members.
internal fn RankSet.clear(edit self, members: [any Width]) {
  proved require ints(members) == @members
  claim never panics
  claim @members.is_empty() and @greatest == old @greatest

  if members.size > @words.size / words_per_member {
    @words.fill(0)
  } else {
    for level, start in @level_starts {
      invariant every other in 0..level {
        every rank in @members {
          @words.get(@level_starts[other] + bit_at(other + 1, rank)) == some(u64(0))
        }
      }

      for rank in members {
        proof shift_is_bit_at(level, rank.int())
        proof bits_are_in_order(level + 1, rank.int(), @greatest)
        @words[start + (rank.int() >> (6 * level) >> 6)] = 0
      }
    }
  }

  prove every level, start in @level_starts { is_level(@words, start, @greatest, level, []) } by {
    level_is_cleared(old @words, @words, start, @greatest, level, @members)
  }

  @members = proof_only([])
}

// Returns the least member that's greater than `rank`, which there has to be.
internal fn RankSet.next(self, rank: Int) -> Int {
  proved require 0 <= rank <= @greatest, any member in @members { member > rank }
  claim terminates
  claim never panics
  claim result > rank and @members.has(result)
  claim every member in @members { member <= rank or member >= result }

  var level = 0, bit = rank
  while @bits_above(level, bit) == 0 {
    invariant @is_position(level, bit) and bit == bit_at(level, rank)
    invariant every member in @members { member <= rank or bit_at(level, member) > bit }
    decreases @level_starts.size - level

    proof @word_has_members(level, bit / 64)
    (level, bit) = (level + 1, bit >> 6)
  }

  proof @word_has_members(level, bit / 64)
  bit = (bit & ~63) + lowest_bit(@bits_above(level, bit))
  for lower in reverse 0..level {
    invariant is_marked(@members, lower, bit) and bit > bit_at(lower, rank)
    invariant every member in @members { member <= rank or bit_at(lower, member) >= bit }

    proof @word_has_members(lower, bit)
    bit = 64 * bit + lowest_bit(@word(lower, bit))
  }

  bit
}

// Returns the greatest member that's less than `rank`, which there has to be.
internal fn RankSet.previous(self, rank: Int) -> Int {
  proved require 0 <= rank <= @greatest, any member in @members { member < rank }
  claim terminates
  claim never panics
  claim result < rank and @members.has(result)
  claim every member in @members { member >= rank or member <= result }

  var level = 0, bit = rank
  while @bits_below(level, bit) == 0 {
    invariant @is_position(level, bit) and bit == bit_at(level, rank)
    invariant every member in @members { member >= rank or bit_at(level, member) < bit }
    decreases @level_starts.size - level

    proof @word_has_members(level, bit / 64)
    (level, bit) = (level + 1, bit >> 6)
  }

  proof @word_has_members(level, bit / 64)
  bit = (bit & ~63) + highest_bit(@bits_below(level, bit))
  for lower in reverse 0..level {
    invariant is_marked(@members, lower, bit) and bit < bit_at(lower, rank)
    invariant every member in @members { member >= rank or bit_at(lower, member) <= bit }

    proof @word_has_members(lower, bit)
    bit = 64 * bit + highest_bit(@word(lower, bit))
  }

  bit
}

fn RankSet.word(self, level: Int, at: Int) -> u64 { @words[@level_starts[level] + at] }

fn RankSet.bits_above(self, level: Int, bit: Int) -> u64 {
  proved require @is_position(level, bit)
  claim never panics
  claim every k in 0..64 {
    has_bit(result, k) == (k > bit % 64 and has_bit(@word_at(level, bit / 64), k))
  }

  @word(level, bit >> 6) & (~u64(1) <<% (bit & 63))
}

fn RankSet.bits_below(self, level: Int, bit: Int) -> u64 {
  proved require @is_position(level, bit)
  claim never panics
  claim every k in 0..64 {
    has_bit(result, k) == (k < bit % 64 and has_bit(@word_at(level, bit / 64), k))
  }

  @word(level, bit >> 6) & ((u64(1) << (bit & 63)) - 1)
}

inline fn lowest_bit(word: u64) -> Int {
  proved require word != 0
  claim has_bit(word, result) and every k in 0..64 { k >= result or not has_bit(word, k) }

  word.trailing_zeros()
}

inline fn highest_bit(word: u64) -> Int {
  proved require word != 0
  claim has_bit(word, result) and every k in 0..64 { k <= result or not has_bit(word, k) }

  word.bit_width() - 1
}
