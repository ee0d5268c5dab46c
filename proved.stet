// Generic code is proved only for the types that it's given, so this gives `roll_up` some. Users
// can't import it.
import ./rollups { Tally, Tree }

data Stack { items: List<Int> = [] }

Stack is Tally {
  fn add(edit self, item: Int) { @items.push(item) }
  fn remove(edit self, _item: Int) { _ = @items.pop() }
}

pub fn branch_items(tree: Tree<Int>) -> List<List<Int>> {
  claim terminates
  claim never panics

  tree.roll_up(Stack {}, (_, stack) => stack.items)
}
