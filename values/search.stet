// Looks for many values in a sorted list.

// Each step of a binary search waits for the one before, so this many run side by side.
const lanes = 16

pub spec fn is_ascending<V: Exact + Ordered>(values: [V]) -> Bool {
  every later in 0..values.size {
    every earlier in 0..later { values[earlier] <= values[later] }
  }
}

// Whether just the first `count` of `sorted` are less than `value`.
pub spec fn is_split<V: Exact + Ordered>(sorted: [V], value: V, count: Int) -> Bool {
  0 <= count <= sorted.size and every at, other in sorted { (other < value) == (at < count) }
}

// Calls `found(at, count)` for each value in turn, where `count` of `sorted` are less than it.
internal fn count_below_each<V: Owned + Ordered>(sorted: [V], values: [V], found: fn(Int, Int)) {
  proved require is_ascending(sorted)

  var done = 0
  while not sorted.is_empty() and done + lanes <= values.size {
    counts = count_below_in_lanes(sorted, values[done..done + lanes])
    for lane in 0..lanes { found(done + lane, counts[lane]) }
    done += lanes
  }

  for at in done..values.size {
    found(at, sorted.partition_point(other => other < values[at]))
  }
}

inline fn count_below_in_lanes<V: Owned + Ordered>(sorted: [V], group: [V]) -> [Int; lanes] {
  proved require is_ascending(sorted), sorted.size > 0, group.size == lanes
  claim every lane in 0..lanes { is_split(sorted, group[lane], result[lane]) }

  var lows = [0; lanes], size = sorted.size
  while size > 1 {
    invariant size >= 1
      and every lane in 0..lanes { is_within(sorted, group[lane], lows[lane], size) }

    half = size / 2
    for lane in 0..lanes {
      invariant every other in 0..lanes {
        is_within(sorted, group[other], lows[other], if other < lane { size - half } else { size })
      }

      lows[lane] += half * Int(sorted[lows[lane] + half - 1] < group[lane])
    }

    size -= half
  }

  for lane in 0..lanes { lows[lane] += Int(sorted[lows[lane]] < group[lane]) }

  lows
}

// Whether the search for `value` can be confined to `size` positions from `low` on.
spec fn is_within<V: Exact + Ordered>(sorted: [V], value: V, low: Int, size: Int) -> Bool {
  0 <= low and low + size <= sorted.size and every at, other in sorted {
    if other < value { at < low + size } else { at >= low }
  }
}
