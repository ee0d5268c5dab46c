// Trees of several shapes, for both the tests and the scripts. It uses none of the package.
import random

pub type Form = bushy | stringy | forest | chain | star | binary | comb

fn parent_in(form: Form, node: Int, edit rng: random.Rng) -> Int? {
  if node == 0 { return none }
  match form {
    :bushy => rng.below(node)
    :stringy => node - 1 - rng.below(min(node, 3))
    :forest => if rng.below(4) == 0 { none } else { rng.below(node) }
    :chain => node - 1
    :star => 0
    :binary => (node - 1) / 2
    :comb => (node - 1) / 2 * 2
  }
}

// Each parent comes before its children.
pub fn Form.parents(self, nodes: Int, seed: u32 = 0) -> List<Int?> {
  var rng = random.new(seed)
  List.filled_by(nodes, node => parent_in(self, node, edit rng))
}

// Node i holds the whole number i.
pub fn own_numbers(nodes: Int) -> List<(Int, Int)> {
  List.filled_by(nodes, node => (Int(node), Int(node)))
}
