// Sorts a tree's items into the row that its layout describes.
//
// Items are only touched on the caller's thread, since some types, such as a handle to a part of a
// web page, may not leave it.
import ../numbers { Width, zeros }
import ./shape { TreeError }

// Which node holds each item.
pub type Holders<N: Width> {
  pub readonly nodes: List<N>,
  // For each node, how many items it holds itself.
  pub readonly counts: List<Int>,
}
  claim @nodes.size <= N.most() and @counts.sum() == @nodes.size
  claim every node in @nodes { 0 <= node.int() < @counts.size }
  claim every node, count in @counts { count == held_by(node, @nodes) }

spec fn held_by<N: Width>(node: Int, nodes: [N]) -> Int {
  nodes.count(other => other.int() == node)
}

internal fn Holders.new<N: Width, T>(items: [(Int, T)], node_count: Size) -> Holders<N>
    fails TreeError {
  proved require max(items.size, node_count) <= N.most()
  claim succeeds == every item in items { 0 <= item.0 < node_count }
  claim if succeeds {
    result.counts.size == node_count
      and result.nodes.size == items.size
      and every at, item in items { result.nodes[at].int() == item.0 }
  }

  var nodes = zeros<N>(items.size), counts = List.filled(node_count, 0)
  for item, (node, _) in items {
    if not 0 <= node < node_count { fail :unknown_node(item, node) }
    nodes[item] = N.of_int(node)
  }

  for item, node in nodes {
    invariant counts.sum() == item
    invariant every other, count in counts { count == held_by(other, nodes[..item]) }

    counts[node.int()] += 1
  }

  Holders { nodes, counts }
}

// Whether these are the numbers `0..numbers.size`, in some order.
pub spec fn is_shuffle<N: Width>(numbers: [N]) -> Bool {
  numbers.all_distinct(number => number.int())
    and every number in numbers { 0 <= number.int() < numbers.size }
}

// Each node's own items fit in the row from its first place on, and no two nodes share a place.
spec fn have_room(counts: [Int], firsts: [Int], place_count: Int) -> Bool {
  firsts.size == counts.size
    and (every node, first in firsts { 0 <= first and first + counts[node] <= place_count })
    and every a in 0..firsts.size {
      every b in 0..firsts.size {
        a == b or min(firsts[a] + counts[a], firsts[b] + counts[b]) <= max(firsts[a], firsts[b])
      }
    }
}

// Returns the item at each place. `free` has the first place for each node's own items.
internal fn Holders.into_row(take self, take free: List<Int>) -> List<N> {
  spec nodes = old @nodes
  spec firsts = old free

  proved require have_room(@counts, free, @nodes.size)
  claim result.size == nodes.size and is_shuffle(result)
  claim every place, item in result {
    node = nodes[item.int()].int()
    firsts[node] <= place < firsts[node] + (old @counts)[node]
  }

  spec counts = @counts
  var places = take @nodes
  for item, edit number in places {
    invariant every later in item..places.size { places[later].int() == nodes[later].int() }
    invariant every node, next in free {
      firsts[node] <= next and next + held_by(node, nodes[item..]) == firsts[node] + counts[node]
    }

    invariant every done in 0..item {
      firsts[nodes[done].int()] <= places[done].int() < free[nodes[done].int()]
    }

    invariant every done in 0..item {
      every other in 0..done { places[done].int() != places[other].int() }
    }

    edit place = free[number.int()]
    number = N.of_int(place)
    place += 1
  }

  proof pigeonhole_in_range(places, place => place.int(), 0, places.size)
  invert(places)
}

// A core can only write to its own part of a list, so each reads all the places, and picks out its
// own. More parts would repeat that reading more than they'd save.
const parts = 4
const least_divided = 1 << 17

// Returns the item at each place, given each item's place.
fn invert<N: Width>(places: [N]) -> List<N> {
  proved require is_shuffle(places), places.size <= N.most()
  claim result.size == places.size
    and every item, place in places { result[place.int()].int() == item }

  var row = zeros<N>(places.size)
  if places.size < least_divided {
    for item, place in places { row[place.int()] = N.of_int(item) }
    return row
  }

  row.parallel_chunks(places.size.ceil_div(parts), (start, edit part) => {
    invariant every item, place in places {
      if place.int() < start { row[place.int()].int() == item }
    }

    invert_part(places, start, edit part)
  })

  row
}

// Whether `part`, which begins at the place `start`, has this item, unless it belongs elsewhere.
spec fn is_placed<N: Width>(item: Int, place: Int, start: Int, part: [N]) -> Bool {
  if start <= place < start + part.size { part[place - start].int() == item }
}

inline fn invert_part<N: Width>(places: [N], start: Int, edit part: [N]) {
  proved require is_shuffle(places), places.size <= N.most(), 0 <= start <= places.size
  claim part.size == old part.size
  claim every item, place in places { is_placed(item, place.int(), start, part) }

  // Every item is written here, and kept only if it's in the part, which saves a wrong guess.
  var picked = [0; 256]
  spec var done = 0
  for first in 0..places.size by picked.size {
    var count = 0
    for item in first..min(first + picked.size, places.size) {
      invariant every at in 0..count {
        0 <= picked[at] < places.size and start <= places[picked[at]].int() < start + part.size
      }

      invariant every seen in first..item {
        if start <= places[seen].int() < start + part.size {
          any at in 0..count { picked[at] == seen }
        }
      }

      picked[count] = item
      count += Int((places[item].int() >= start) & (places[item].int() < start + part.size))
    }

    for turn, item in picked[..count] {
      invariant every other in 0..first { is_placed(other, places[other].int(), start, part) }
      invariant every at in 0..turn { is_placed(picked[at], places[picked[at]].int(), start, part) }

      part[places[item].int() - start] = N.of_int(item)
    }

    spec done = min(first + picked.size, places.size)
  }
}

// How many turns ahead a jump in memory is prefetched.
const prefetch_distance = 12

// Copies the items in the order of the row, so that what they own is side by side in memory too.
internal fn gather<T: Copy>(items: [(Int, T)], row: [any Width]) -> List<T> {
  proved require every item in row { 0 <= item.int() < items.size }
  claim result.size == row.size
    and every place, item in row { identical(result[place], items[item.int()].1) }

  List.filled_by(row.size, place => {
    if row.get(place + prefetch_distance) is some(soon) { items.prefetch(soon.int()) }
    items[row[place].int()].1
  })
}
