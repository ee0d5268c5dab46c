// Trees for tests, and the slow, plain way to find what's in a branch. It uses none of the package.
import random
import ../test/helpers/forms { Form }

pub data Sample { parents: List<Int?>, items: List<(Int, Int)> }

// What a generated test draws. The sizes are small, since the plain answers take cubic time.
pub data Recipe { form: Form, nodes: NodeCount, items: ItemCount, values: ValueCount, seed: u32 }
pub type NodeCount = Int where 1 <= it <= 24
pub type ItemCount = Int where 0 <= it <= 60
pub type ValueCount = Int where 1 <= it <= 30

// The nodes are numbered at random, so a parent is as likely to come after its child as before.
pub fn Recipe.sample(self) -> Sample {
  var rng = random.new(@seed)
  parents = Renumbering.new(@nodes, edit rng).parents(@form.parents(@nodes, ~@seed))
  items = List.filled_by(@items, _ => (Int(rng.below(@nodes)), 10 * rng.below(@values) - 50))
  Sample { parents, items }
}

pub fn Sample.is_under(self, node: Int, top: Int) -> Bool {
  var at = node
  while at != top { at = @parents[at] else return false }
  true
}

// The values in a branch, in order.
pub fn Sample.values_under(self, top: Int) -> List<Int> {
  @items.filter(((node, _)) => @is_under(node, top)).map(((_, value)) => value).sorted()
}

// How many items each node holds itself.
pub fn Sample.own_counts(self) -> List<Int> {
  List.filled_by(@parents.size, node => Int(@items.count(item => item.0 == node)))
}

// The same nodes hold the items, but each item is its own position in the list.
pub fn Sample.positions(self) -> List<(Int, Int)> {
  List.filled_by(@items.size, at => (@items[at].0, Int(at)))
}

// A new number for each node, drawn at random.
pub data Renumbering { numbers: List<Int> }

pub fn Renumbering.new(nodes: Int, edit rng: random.Rng) -> Renumbering {
  var numbers = List.filled_by(nodes, node => Int(node))
  rng.shuffle(edit numbers)
  Renumbering { numbers }
}

pub fn Renumbering.parents(self, given: [Int?]) -> List<Int?> {
  var parents = List<Int?>.filled(given.size, none)
  for node, link in given {
    parents[@numbers[node]] = link.map(parent => @numbers[parent])
  }

  parents
}

// The items are shuffled too.
pub fn Renumbering.items<T: Owned + Copy>(
  self,
  given: [(Int, T)],
  edit rng: random.Rng,
) -> List<(Int, T)> {
  var items = given.map(((node, item)) => (@numbers[node], item))
  rng.shuffle(edit items)
  items
}

// Puts the answers for the new numbers in the order of the old ones.
pub fn Renumbering.undo<A: Owned + Copy>(self, answers: [A]) -> List<A> {
  @numbers.map(node => answers[node])
}
