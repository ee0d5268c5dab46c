test "a branch has its largest child first, and its own items last" {
  (layout, free) = Layout.new(Shape.new([none, 0, 0]), [1, 1, 2])
  expect layout.largest == [2, none, none]
  expect free == [3, 2, 0]
  expect layout.spans.map(span => (span.start, span.end)) == [(0, 4), (2, 3), (0, 2)]
}

test "the largest child is the one with the most items, and not the most nodes" {
  expect Layout.new(Shape.new([none, 0, 1, 2, 0]), [0, 0, 0, 1, 2]).0.largest[0] == 4
}
