// Looks for many values in a sorted list.

// Each step of a binary search waits for the one before, so this many run side by side.
const lanes = 16

// Calls `found(at, count)` for each value in turn, where `count` of `sorted` are less than it.
pub fn count_below_each<V: Owned + Ordered>(sorted: [V], values: [V], found: fn(Int, Int)) {
  var done = 0
  while not sorted.is_empty() and done + lanes <= values.size {
    group = values[done..done + lanes]
    var lows = [0; lanes], size = sorted.size
    while size > 1 {
      half = size / 2
      for lane in 0..lanes {
        lows[lane] += half * Int(sorted[lows[lane] + half - 1] < group[lane])
      }

      size -= half
    }

    for lane, low in lows { found(done + lane, low + Int(sorted[low] < group[lane])) }
    done += lanes
  }

  for at in done..values.size {
    found(at, sorted.partition_point(other => other < values[at]))
  }
}
