// Sorts a tree's items into the row that its layout describes.
//
// Items are only touched on the caller's thread, since some types, such as a handle to a part of a
// web page, may not leave it.
import ../numbers { Width, zeros }
import ./shape { TreeError }

// Which node holds each item.
pub type Holders<N: Width> {
  nodes: List<N>,
  // For each node, how many items it holds itself.
  pub readonly counts: List<Int>,
}

pub fn Holders.new<N: Width, T>(items: [(Int, T)], node_count: Size) -> Holders<N> fails TreeError {
  claim succeeds == every item in items { 0 <= item.0 < node_count }

  var nodes = zeros<N>(items.size), counts = List.filled(node_count, 0)
  for item, (node, _) in items {
    if not 0 <= node < node_count { fail :unknown_node(item, node) }
    nodes[item] = N.of_int(node)
  }

  for node in nodes { counts[node.int()] += 1 }
  Holders { nodes, counts }
}

// Returns the item at each place. `free` has the first place for each node's own items.
pub fn Holders.into_row(take self, take free: List<Int>) -> List<N> {
  for edit number in @nodes {
    edit place = free[number.int()]
    number = N.of_int(place)
    place += 1
  }

  invert(@nodes)
}

// A core can only write to its own part of a list, so each reads all the places, and picks out its
// own. More parts would repeat that reading more than they'd save.
const parts = 4
const least_divided = 1 << 17

// Returns the item at each place, given each item's place.
fn invert<N: Width>(places: [N]) -> List<N> {
  var row = zeros<N>(places.size)
  if places.size < least_divided {
    for item, place in places { row[place.int()] = N.of_int(item) }
    return row
  }

  row.parallel_chunks(places.size.ceil_div(parts), (start, edit part) => {
    // Every item is written here, and kept only if it's in the part, which saves a wrong guess.
    var picked = [0; 256]
    for first in 0..places.size by picked.size {
      var count = 0
      for item in first..min(first + picked.size, places.size) {
        picked[count] = item
        count += Int((places[item].int() >= start) & (places[item].int() < start + part.size))
      }

      for item in picked[..count] { part[places[item].int() - start] = N.of_int(item) }
    }
  })

  row
}

// How many turns ahead a jump in memory is prefetched.
const lead = 12

// Copies the items in the order of the row, so that what they own is side by side in memory too.
pub fn gather<T: Copy>(items: [(Int, T)], row: [any Width]) -> List<T> {
  List.filled_by(row.size, place => {
    if row.get(place + lead) is some(soon) { items.prefetch(soon.int()) }
    items[row[place].int()].1
  })
}
