// Generic code is proved only for the types that it's given, so this gives it some more. It also
// has the claims about several calls. Users can't import it.
import ./rollups { Tally, Tree, TreeError, Unordered }

data Stack<T: Owned + Copy> { items: List<T> = [] }

Stack<T> is Tally {
  fn add(edit self, item: T) { @items.push(item) }
  fn remove(edit self, _item: T) { _ = @items.pop() }
}

pub fn branch_items(tree: Tree<Int>) -> List<List<Int>> {
  claim terminates
  claim never panics

  tree.roll_up(Stack<Int> {}, (_, stack) => stack.items)
}

pub data Crowded { node: Int }

pub fn newest_names(tree: Tree<Text>, most: Int) -> List<Text?> fails Crowded {
  tree.roll_up(Stack<Text> {}, (node, stack) => {
    if stack.items.size > most { fail Crowded { node } }
    stack.items.last()
  })
}

fn ask_everything<V: Owned + Copy + Ordered>(parents: [Int?], items: [(Int, V)])
    fails TreeError | Unordered {
  values = Tree.new(parents, items).values_by(value => value)
  _ = (values.distinct_counts(), values.modes(), values.medians(), values.exclusives().counts())
  if not parents.is_empty() { _ = values.exclusives().in_branch(0) }
}

pub fn ask_of_floats(parents: [Int?], items: [(Int, F64)]) fails TreeError | Unordered {
  ask_everything(parents, items)
}

pub fn ask_of_pairs(parents: [Int?], items: [(Int, (Text, Int))]) fails TreeError | Unordered {
  ask_everything(parents, items)
}

pub data Release { major: Int, weight: F64 }
Release is Ordered

pub fn ask_of_records(parents: [Int?], items: [(Int, Release)]) fails TreeError | Unordered {
  ask_everything(parents, items)
}

// A closure that edits something may give one item a different value each time.
pub fn count_calls(tree: Tree<Int>, edit calls: Int) -> List<Int> fails Unordered {
  tree
    .values_by(item => {
      calls +%= 1
      item ^ calls
    })
    .distinct_counts()
}
