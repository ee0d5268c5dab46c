test "each value is told how many are below it" (unsorted: List<i8>, count: u8) {
  sorted = unsorted.sorted()
  values = List.filled_by(count, at => i8.wrap(at * 37))
  var found = List<(Int, Int)>()
  count_below_each(sorted, values, (at, below) => found.push((at, below)))
  expect found
    == List.filled_by(count, at => (Int(at), Int(sorted.count(other => other < values[at]))))
}
