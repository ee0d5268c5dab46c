// What a RankSet's bits stand for.
part of rank_set

// A rank's bit in this level, which is also its word in the level before.
spec fn bit_at(level: Int, rank: Int) -> Int {
  claim if rank >= 0 { 0 <= result <= rank }

  if level <= 0 { rank } else { bit_at(level - 1, rank) / 64 }
}

spec fn word_count(level: Int, greatest: Int) -> Int { bit_at(level + 1, greatest) + 1 }

// The levels' words are in the list, and no two levels share one.
spec fn are_in_a_row(starts: [Int], greatest: Int, total: Int) -> Bool {
  every level, start in starts {
    0 <= start
      and start + word_count(level, greatest) <= total
      and every lower in 0..level { starts[lower] + word_count(lower, greatest) <= start }
  }
}

spec fn are_levels(starts: [Int], greatest: Int, total: Int) -> Bool {
  0 <= greatest < 1 << 56
    and 1 <= starts.size <= 10
    and bit_at(starts.size, greatest) == 0
    and are_in_a_row(starts, greatest, total)
}

spec fn is_marked(members: [Int], level: Int, bit: Int) -> Bool {
  any member in members { bit_at(level, member) == bit }
}

// The word has a bit for just those members that belong in it.
spec fn is_word(word: u64, at: Int, level: Int, members: [Int]) -> Bool {
  every k in 0..64 { has_bit(word, k) == is_marked(members, level, 64 * at + k) }
}

spec fn is_level(words: [u64], start: Int, greatest: Int, level: Int, members: [Int]) -> Bool {
  0 <= start
    and start + word_count(level, greatest) <= words.size
    and every at in start..start + word_count(level, greatest) {
      is_word(words[at], at - start, level, members)
    }
}

spec fn RankSet.is_position(self, level: Int, bit: Int) -> Bool {
  0 <= level < @level_starts.size and 0 <= bit <= bit_at(level, @greatest)
}

spec fn RankSet.word_at(self, level: Int, at: Int) -> u64 {
  require 0 <= level < @level_starts.size, 0 <= at < word_count(level, @greatest)

  @words[@level_starts[level] + at]
}

proof fn bits_are_in_order(level: Int, low: Int, high: Int) {
  require 0 <= low <= high
  claim bit_at(level, low) <= bit_at(level, high)
}

proof fn shift_is_bit_at(level: Int, rank: Int) {
  require 0 <= level <= 10, 0 <= rank < 1 << 63
  claim rank >> (6 * level) == bit_at(level, rank)

  if level > 0 { shift_is_bit_at(level - 1, rank) }
}

proof fn one_more_member(
  before: [u64],
  after: [u64],
  start: Int,
  greatest: Int,
  level: Int,
  members: [Int],
  rank: Int,
) {
  spec bit = bit_at(level, rank)
  spec changed = start + bit / 64

  require level >= 0,
    rank >= 0,
    is_level(before, start, greatest, level, members),
    changed < before.size
  require after == before.with_item_at(changed, before[changed] | (u64(1) <<% (bit % 64)))

  claim is_level(after, start, greatest, level, members + [rank])
}

proof fn level_is_cleared(
  before: [u64],
  after: [u64],
  start: Int,
  greatest: Int,
  level: Int,
  members: [Int],
) {
  require level >= 0, is_level(before, start, greatest, level, members), after.size == before.size
  require every at, word in after { word == 0 or word == before[at] }
  require every rank in members {
    rank >= 0 and (after.get(start + bit_at(level + 1, rank)) else 0) == 0
  }

  claim is_level(after, start, greatest, level, [])
}

// What one word says about the members.
proof fn RankSet.word_has_members(self, level: Int, at: Int) {
  require 0 <= level < @level_starts.size
  claim every member in @members { bit_at(level + 1, member) <= bit_at(level + 1, @greatest) }
  claim if 0 <= at < word_count(level, @greatest) {
    is_word(@word_at(level, at), at, level, @members) and every member in @members {
      bit_at(level + 1, member) != at or has_bit(@word_at(level, at), bit_at(level, member) % 64)
    }
  }

  claim every k in 0..64 { not has_bit(0, k) }
}
