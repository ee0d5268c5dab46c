// Takes a caller's parents and items through the shape and the layout, to a plan and a row.
import ../if_large
import ../numbers { Width, ints }
import ./layout { Layout, Span }
import ./plan { Plan }
import ./row { Holders, gather }
import ./shape { Shape, TreeError }

part proofs/arrange

// Returns the plan, the items in the order of its row, and that row.
pub fn arrange<T: Owned + Copy, N: Width>(
  parents: [Int?],
  items: [(Int, T)],
) -> (Plan, List<T>, List<N>) fails TreeError {
  require max(parents.size, items.size) <= N.most()
  claim succeeds
    == (Shape.new(parents) succeeds and every item in items { 0 <= item.0 < parents.size })
  claim if succeeds and Shape.new(parents) returns checked {
    (planned, in_row, numbers) = result
    planned.step_of.size == parents.size
      and planned.place_count == items.size
      and planned.item_count == items.size
      and in_row.size == items.size
      and numbers.size == items.size
      and every top in 0..parents.size {
        has_branch(checked, top, items, in_row, planned.span(top))
      }
  }

  shape = Shape.new(parents)
  holders = Holders<N>.new(items, parents.size)
  (layout, free) = Layout.new(shape, holders.counts)
  row = holders.into_row(free)

  // The items aren't the first job's result, or their type would have to be able to change threads.
  var placed = List<T>()
  (_, plan) =
    if_large.both(parents.size, () => { placed = gather(items, row) }, () => Plan.new(layout))
  prove every top, span in layout.spans { has_branch(layout.shape, top, items, placed, span) } by {
    span_has_branch(layout.shape, top, items, ints(row), placed, span)
  }

  (plan, placed, row)
}
