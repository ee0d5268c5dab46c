// A tally for tests.
import rollups { Tally }

// Keeps the items themselves, and checks that they're removed newest first.
pub data Stack { items: List<Int> = [] }

pub Stack is Tally {
  fn add(edit self, item: Int) { @items.push(item) }

  fn remove(edit self, item: Int) {
    if @items.pop() != item { panic("{item} isn't the newest item") }
  }
}
