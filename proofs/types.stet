// Generic code is proved only for the types and closures that it's given, so this file gives it
// some. Nothing here is ever run.
part of proved

// Every built-in call is proved for each of these types of value. To add a type, add it here.
pub fn ask_of_each_type(
  ints: Inputs<Int>,
  texts: Inputs<Text>,
  floats: Inputs<F64>,
  pairs: Inputs<(Text, Int)>,
  releases: Inputs<Release>,
  shipments: Inputs<Shipment>,
) fails TreeError | WeightError | Unordered {
  ints.ask()
  texts.ask()
  floats.ask()
  pairs.ask()
  releases.ask()
  shipments.ask()
}

pub data Release { major: Int, weight: F64 }
Release is Ordered

// std sorts by a key that's costly to copy, as this is, in another way.
pub data Shipment { kilos: F64, words: List<Text> }
Shipment is Ordered

// An item is a value, or a value and its weight, or those and a label.
pub data Inputs<V: Owned + Copy + Ordered> {
  parents: List<Int?>,
  items: List<(Int, V)>,
  weighted: Tree<(V, Int)>,
  labelled: Tree<(V, Int, Text)>,
}

fn Inputs.ask(self) fails TreeError | WeightError | Unordered {
  ask_plainly(@parents, @items)
  ask_with_weights(@weighted)
  ask_with_labels(@labelled)
}

fn ask_plainly<V: Owned + Copy + Ordered>(parents: [Int?], items: [(Int, V)])
    fails TreeError | Unordered {
  claim terminates
  claim never panics

  values = Tree.new(parents, items).values_by(value => value)
  _ = (values.distinct_counts(), values.modes(), values.medians(), values.exclusives().counts())
  if not parents.is_empty() { _ = values.exclusives().in_branch(0) }
  _ = (values.top_values(5) catch _ { [] }, values.percentiles(99, 100) catch _ { [] })
}

// The queries are proved for any Values, so only the making of one is left.
fn ask_with_weights<V: Owned + Copy + Ordered>(tree: Tree<(V, Int)>) fails WeightError | Unordered {
  claim terminates
  claim never panics

  _ = tree.weighted_values_by(item => item.0, item => item.1)
}

fn ask_with_labels<V: Owned + Copy + Ordered>(tree: Tree<(V, Int, Text)>)
    fails WeightError | Unordered {
  claim terminates
  claim never panics

  even = tree.labelled_values_by(item => item.0, item => item.2)
  weighted = tree.labelled_weighted_values_by(item => item.0, item => item.1, item => item.2)
  _ = (even.top_values(5) catch _ { [] }, weighted.top_values(5) catch _ { [] })
}

// `values_by` is also proved for a closure that edits something, and so may give one item a
// different value each time.
pub fn count_calls(tree: Tree<Int>, edit calls: Int) -> List<Int> fails Unordered {
  tree
    .values_by(item => {
      calls +%= 1
      item ^ calls
    })
    .distinct_counts()
}

// `roll_up` is proved for a stack of Ints, and for a stack of Texts whose answer may fail.
data Stack<T: Owned + Copy> { items: List<T> = [] }

Stack<T> is Tally {
  fn add(edit self, item: T) { @items.push(item) }
  fn remove(edit self, _item: T) { _ = @items.pop() }
}

pub fn branch_items(tree: Tree<Int>) -> List<List<Int>> {
  claim terminates
  claim never panics

  tree.roll_up(Stack<Int> {}, (_, stack) => stack.items)
}

pub data Crowded { node: Int }

pub fn newest_names(tree: Tree<Text>, most: Int) -> List<Text?> fails Crowded {
  tree.roll_up(Stack<Text> {}, (node, stack) => {
    if stack.items.size > most { fail Crowded { node } }
    stack.items.last()
  })
}
