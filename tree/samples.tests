// Trees for tests, and the slow, plain way to find what's in a branch. It uses none of the package.
import random

pub data Sample { parents: List<Int?>, items: List<(Int, Int)> }

pub type Form = bushy | stringy | forest | chain | star | binary | comb

fn parent_in(form: Form, node: Int, edit rng: random.Rng) -> Int? {
  if node == 0 { return none }
  match form {
    :bushy => rng.below(node)
    :stringy => node - 1 - rng.below(min(node, 3))
    :forest => if rng.below(4) == 0 { none } else { rng.below(node) }
    :chain => node - 1
    :star => 0
    :binary => (node - 1) / 2
    :comb => (node - 1) / 2 * 2
  }
}

// Each parent comes before its children.
pub fn Form.parents(self, nodes: Int, seed: u32 = 0) -> List<Int?> {
  var rng = random.new(seed)
  List.filled_by(nodes, node => parent_in(self, node, edit rng))
}

// What a generated test draws. The sizes are small, since the plain answers take cubic time.
pub data Recipe { form: Form, nodes: NodeCount, items: ItemCount, values: ValueCount, seed: u32 }
pub type NodeCount = Int where 1 <= it <= 24
pub type ItemCount = Int where 0 <= it <= 60
pub type ValueCount = Int where 1 <= it <= 30

// The nodes are numbered at random, so a parent is as likely to come after its child as before.
pub fn Recipe.sample(self) -> Sample {
  var rng = random.new(@seed), numbers = List.filled_by(@nodes, node => Int(node))
  rng.shuffle(edit numbers)
  var parents = List<Int?>.filled(@nodes, none)
  for node, link in @form.parents(@nodes, ~@seed) {
    parents[numbers[node]] = link.map(parent => numbers[parent])
  }

  items = List.filled_by(@items, _ => (Int(rng.below(@nodes)), 10 * rng.below(@values) - 50))
  Sample { parents, items }
}

pub fn Sample.is_under(self, node: Int, top: Int) -> Bool {
  var at = node
  while at != top { at = @parents[at] else return false }
  true
}

// The values in a branch, in order.
pub fn Sample.values_under(self, top: Int) -> List<Int> {
  @items.filter(((node, _)) => @is_under(node, top)).map(((_, value)) => value).sorted()
}

// How many items each node holds itself.
pub fn Sample.own_counts(self) -> List<Int> {
  List.filled_by(@parents.size, node => Int(@items.count(item => item.0 == node)))
}
