#!/bin/sh
# Checks that a program whose own claims rely on the package's can be released. It has to prove
# those again, as an importer, and that can fail where the package's own `stet prove` passes.
# Run it from the project's top. With no cache it takes about a quarter of an hour.
set -eu
. test/helpers/scratch_program.sh
cat > src/main.stet << 'END'
import acme/rollups { LabelledMode, Tally, Tree }

data Shipment { kilos: F64, words: List<Text> }
Shipment is Ordered

data Newest<T: Owned + Copy> { items: List<T> = [] }

Newest<T> is Tally {
  fn add(edit self, item: T) { @items.push(item) }
  fn remove(edit self, _item: T) { _ = @items.pop() }
}

// Relies on the calls that need no weights, and returns the size of each list of answers.
fn sizes<V: Owned + Copy + Ordered>(parents: [Int?], items: [(Int, V)]) -> [Int; 5] {
  claim terminates
  claim never panics
  claim if succeeds {
    every size in result { size == parents.size }
  }

  tree = Tree.new(parents, items)
  values = tree.values_by(value => value)
  exclusives = values.exclusives()
  if not parents.is_empty() { _ = exclusives.in_branch(0) }
  [
    values.distinct_counts().size,
    values.modes().size,
    values.medians().size,
    exclusives.counts().size,
    tree.roll_up(Newest<V> {}, (_, tally) => tally.items.size).size,
  ]
}

// The same for the rest, where each item is a value and its weight.
fn weighted_sizes<V: Owned + Copy + Ordered>(parents: [Int?], items: [(Int, (V, Int))]) -> [Int; 2] {
  claim terminates
  claim never panics
  claim if succeeds {
    every size in result { size == parents.size }
  }

  values = Tree.new(parents, items).weighted_values_by(item => item.0, item => item.1)
  [values.top_values(5).size, values.percentiles(99, 100).size]
}

// And for labels.
fn labelled_sizes<V: Owned + Copy + Ordered>(
  parents: [Int?],
  items: [(Int, (V, Int, Text))],
) -> [Int; 2] {
  claim terminates
  claim never panics
  claim if succeeds {
    every size in result { size == parents.size }
  }

  tree = Tree.new(parents, items)
  even = tree.labelled_values_by(item => item.0, item => item.2)
  weighted = tree.labelled_weighted_values_by(item => item.0, item => item.1, item => item.2)
  [even.top_values(5).size, weighted.top_values(5).size]
}

// A closure that builds its label may run out of room, so a proof can't take it to return.
fn built_labels(parents: [Int?], items: [(Int, Int)]) -> List<List<LabelledMode<Int>>> {
  claim if succeeds { result.size == parents.size }

  Tree.new(parents, items)
    .labelled_weighted_values_by(item => item / 10, item => item % 3, item => "c{item}")
    .top_values(5)
}

fn counts_with_effects(parents: [Int?], items: [(Int, Int)], edit calls: Int) -> List<Int> {
  claim if succeeds { result.size == parents.size }

  Tree.new(parents, items)
    .values_by(item => {
      calls +%= 1
      item
    })
    .distinct_counts()
}

fn main() {
  Console.print("{sizes<Int>([none, 0], [(1, 7)])}")
  Console.print("{sizes<Text>([none, 0], [(1, "Ann")])}")
  Console.print("{sizes<F64>([none, 0], [(1, 0.5)])}")
  Console.print("{sizes<Shipment>([none, 0], [(1, Shipment { kilos: 0.5, words: ["fragile"] })])}")
  Console.print("{weighted_sizes<Int>([none, 0], [(1, (7, 3))])}")
  Console.print("{weighted_sizes<Text>([none, 0], [(1, ("Ann", 3))])}")
  Console.print("{weighted_sizes<F64>([none, 0], [(1, (0.5, 3))])}")
  Console.print("{weighted_sizes<Shipment>([none, 0], [(1, (Shipment { kilos: 0.5, words: [] }, 3))])}")
  Console.print("{labelled_sizes<Int>([none, 0], [(1, (7, 3, "Ann"))])}")
  Console.print("{labelled_sizes<Text>([none, 0], [(1, ("ann", 3, "Ann"))])}")
  Console.print("{labelled_sizes<F64>([none, 0], [(1, (0.5, 3, "Ann"))])}")
  Console.print("{labelled_sizes<Shipment>([none, 0], [(1, (Shipment { kilos: 0.5, words: [] }, 3, "Ann"))])}")
  Console.print("{built_labels([none, 0], [(0, 7), (1, 80)]).map(top => top.size)}")
  var calls = 0
  Console.print("{counts_with_effects([none, 0], [(0, 7), (1, 8)], edit calls)}")
}
END
stet release
test "$(out/main | uniq)" = "[2, 2, 2, 2, 2]
[2, 2]
[2, 1]"
