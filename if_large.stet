// Shares work among the cores only if there's enough of it to repay waking them.
import parallel

const least_shared = 1 << 12

pub inline fn map<T, U>(items: [T], convert: pure fn(T) -> U) -> List<U> {
  if items.size < least_shared { items.map(convert) } else { parallel.map(items, convert) }
}

// Runs two jobs of about this size. The first stays on the caller's thread.
pub inline fn both<A: Owned, B: Owned>(
  size: Int,
  first: nonblocking fn() -> A,
  second: pure fn() -> B,
) -> (A, B) {
  if size < least_shared { (first(), second()) } else { parallel.both_complete(first, second) }
}
