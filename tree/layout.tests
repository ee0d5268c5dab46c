import ./samples { Recipe }

test "a branch has its largest child first, and its own items last" {
  layout = Layout.new(Shape.new([none, 0, 0]), [0, 1, 2, 2])
  expect layout.largest == [2, none, none]
  expect layout.row == [2, 3, 1, 0]
  expect layout.spans.map(span => (span.start, span.end)) == [(0, 4), (2, 3), (0, 2)]
}

test "the largest child is the one with the most items, and not the most nodes" {
  expect Layout.new(Shape.new([none, 0, 1, 2, 0]), [3, 4, 4]).largest[0] == 4
}

test "an item has to be held by a node" {
  node = each(-1, 1, Int.max_value())
  expect Layout.new(Shape.new([none]), [0, node]) fails TreeError.unknown_node(1, node)
}

test "a span has each of its branch's items once, and no others" (recipe: Recipe) {
  sample = recipe.sample()
  layout = Layout.new(Shape.new(sample.parents), sample.items.map(item => item.0))
  items = List.filled_by(sample.items.size, item => Int(item))
  for node, span in layout.spans {
    inside = items.filter(item => sample.is_under(sample.items[item].0, node))
    expect layout.row[span.start..span.end].sorted() == inside
  }
}
