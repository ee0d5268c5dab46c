// Why a span of the rearranged items has just the items that the caller put in that branch.
part of rollups

proof fn filter_is_slice<X: Exact>(all: [X], start: Int, end: Int, is_kept: fn(X) -> Bool) {
  require 0 <= start <= end <= all.size, every at, x in all { is_kept(x) == (start <= at < end) }
  claim identical(all.filter(is_kept), all[start..end])

  prove all[..start].filter(is_kept).is_empty() and all[end..].filter(is_kept).is_empty()
  prove identical(all[start..end].filter(is_kept), all[start..end])
}

proof fn row_is_a_permutation(layout: Layout) {
  claim is_permutation(layout.row, range_list(0, layout.row.size))

  numbers = range_list(0, layout.row.size)
  prove every item in 0..layout.row.size {
    layout.row.count_of(item) == 1 and numbers.count_of(item) == 1
  }
}

proof fn span_has_branch<X: Exact>(layout: Layout, items: [(Int, X)], placed: [X], top: Int) {
  spec span = layout.spans[top]

  require layout.shape.has(top), items.size == layout.holders.size
  require every at, item in items { item.0 == layout.holders[at] }
  require placed.size == items.size,
    every place, at in layout.row { identical(placed[place], items[at].1) }

  claim is_permutation(placed[span.start..span.end], layout.shape.items_under(top, items))

  pairs = layout.row.map(at => items[at])
  row_is_a_permutation(layout)
  prove identical(range_list(0, items.size).map(at => items[at]), items)
  filter_is_slice(pairs, span.start, span.end, item => layout.shape.is_under(item.0, top))
  prove identical(placed[span.start..span.end], pairs[span.start..span.end].map(item => item.1))
}
