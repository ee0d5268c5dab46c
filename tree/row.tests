import random
import ./layout { Layout }
import ./samples { Recipe }
import ./shape { Shape }

fn lay_out<N: Width>(parents: [Int?], items: [(Int, Int)]) -> (Layout, List<N>) {
  holders = Holders<N>.new(items, parents.size)
  (layout, free) = Layout.new(Shape.new(parents), holders.counts)
  (layout, holders.into_row(free))
}

test "the row has a branch's largest child first, and its own items last" {
  items = [(0, 10), (1, 11), (2, 12), (2, 13)]
  (_, row) = lay_out<u32>([none, 0, 0], items)
  expect row == [2, 3, 1, 0]
  expect gather(items, row) == [12, 13, 11, 10]
}

test "an item has to be held by a node" {
  node = each(-1, 1, Int.max_value())
  expect Holders<u32>.new([(0, 7), (node, 7)], 1) fails TreeError.unknown_node(1, node)
}

test "a span has each of its branch's items once, and no others" (recipe: Recipe) {
  sample = recipe.sample()
  (layout, row) = lay_out<Int>(sample.parents, sample.items)
  expect lay_out<u32>(sample.parents, sample.items).1.map(Int) == row
  items = List.filled_by(sample.items.size, item => Int(item))
  for node, span in layout.spans {
    inside = items.filter(item => sample.is_under(sample.items[item].0, node))
    expect row[span.start..span.end].sorted() == inside
  }
}

test "places are inverted, in one part or in several" {
  count = each(0, 257, least_divided - 1, least_divided, least_divided + 3)
  var places = List.filled_by(count, place => u32(place)), rng = random.new(1)
  rng.shuffle(edit places)
  row = invert(places)
  expect row.size == count and every item, place in places { row[place] == item }
}
