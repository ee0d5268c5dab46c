import random

test "a set finds each rank's neighbors, at any depth and after it's cleared" (
  seed: u32,
  size: u8,
) {
  var rng = random.new(seed)
  rank_count = [1, 2, 63, 64, 65, 4096, 4097, 300_000][rng.below(8)]
  var set = RankSet.new(rank_count)
  for _ in 0..3 {
    members = List.filled_by(rng.below(size % 40 + 1), _ => Int(rng.below(rank_count)))
    set.add_all(members)
    for rank in members + [0, rng.below(rank_count), rank_count - 1] {
      if members.filter(other => other > rank).min() is some(next) { expect set.next(rank) == next }
      if members.filter(other => other < rank).max() is some(previous) {
        expect set.previous(rank) == previous
      }
    }

    set.clear(members)
  }
}
