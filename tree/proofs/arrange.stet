// Why a span of the rearranged items has just the items that the caller put in that branch.
part of arrange

pub spec fn has_branch<X: Exact>(
  shape: Shape,
  top: Int,
  items: [(Int, X)],
  placed: [X],
  span: Span,
) -> Bool {
  span.start <= span.end <= placed.size
    and is_permutation(placed[span.start..span.end], shape.items_under(top, items))
    and is_permutation(placed[..span.start] + placed[span.end..], shape.items_outside(top, items))
}

proof fn filter_is_slice<X: Exact>(all: [X], start: Int, end: Int, is_kept: fn(X) -> Bool) {
  require 0 <= start <= end <= all.size, every at, x in all { is_kept(x) == (start <= at < end) }
  claim identical(all.filter(is_kept), all[start..end])
  claim identical(all.filter(x => not is_kept(x)), all[..start] + all[end..])
}

proof fn row_is_a_permutation(row: [Int]) {
  require row.all_distinct(item => item), every item in row { 0 <= item < row.size }
  claim is_permutation(row, range_list(0, row.size))

  pigeonhole_in_range(row, item => item, 0, row.size)
  numbers = range_list(0, row.size)
  prove every item in 0..row.size { row.count_of(item) == 1 and numbers.count_of(item) == 1 }
}

proof fn span_has_branch<X: Exact>(
  shape: Shape,
  top: Int,
  items: [(Int, X)],
  row: [Int],
  placed: [X],
  span: Span,
) {
  require row.size == items.size, placed.size == items.size, span.start <= span.end <= items.size
  require row.all_distinct(item => item), every item in row { 0 <= item < row.size }
  require every place, item in row {
    identical(placed[place], items[item].1)
      and shape.is_under(items[item].0, top) == span.has(place)
  }

  claim has_branch(shape, top, items, placed, span)

  pairs = row.map(at => items[at])
  row_is_a_permutation(row)
  prove identical(range_list(0, items.size).map(at => items[at]), items)
  filter_is_slice(pairs, span.start, span.end, item => shape.is_under(item.0, top))
  prove identical(placed[span.start..span.end], pairs[span.start..span.end].map(item => item.1))
  prove identical(
    placed[..span.start] + placed[span.end..],
    (pairs[..span.start] + pairs[span.end..]).map(item => item.1),
  )
}
