// The plain count that the scripts compare answers with. It uses none of the package.

pub fn occurrences<V: Key + Copy + Owned>(values: [V]) -> Map<V, Int> {
  var counts = Map<V, Int>()
  for value in values { counts.increment(value) }
  counts
}
