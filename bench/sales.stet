// Makes up a company and its sales. In both kinds of tree, a parent comes before its children.
import random
import rollups { Tally }

pub data Sale { customer: Text, product: Int, cents: Int }

const product_count = 20_000
pub const best_seller_cents = 100_000

// Counts the products that have sold at least $1,000.
pub type BestSellers { sold: List<Int>, pub readonly count: Int = 0 }

pub fn BestSellers.new() -> BestSellers { BestSellers { sold: List.filled(product_count, 0) } }

fn BestSellers.record(edit self, product: Int, cents: Int) {
  edit total = @sold[product]
  @count += Int(total + cents >= best_seller_cents) - Int(total >= best_seller_cents)
  total += cents
}

pub BestSellers is Tally {
  fn add(edit self, sale: Sale) { @record(sale.product, sale.cents) }
  fn remove(edit self, sale: Sale) { @record(sale.product, -sale.cents) }
}

// Returns a number below `count`. The greater `skew` is, the more it favors the low ones.
fn skewed(edit rng: random.Rng, count: Int, skew: Int) -> Int {
  (F64(count) * rng.float().powi(skew)).to_int_clamped(0, count - 1)
}

// Each of seven levels is several times as wide as the last, and some managers get many more
// reports than others.
pub fn company(edit rng: random.Rng, nodes: Int) -> List<Int?> {
  var parents: List<Int?> = [none], level_start = 0
  for level in 1..7 {
    level_end = parents.size
    size = F64(nodes).pow(F64(level) / 6.0).round().to_int_clamped(1, nodes)
    while parents.size < size {
      parents.push(level_start + skewed(edit rng, max(level_end - level_start, 1), 2))
    }

    if parents.size > level_end { level_start = level_end }
  }

  parents
}

// A long spine, with twigs and now and then a larger branch off it.
pub fn lopsided(edit rng: random.Rng, nodes: Int) -> List<Int?> {
  var parents: List<Int?> = [none], spine = 0
  while parents.size < nodes {
    first = parents.size
    for node in first..min(first + skewed(edit rng, 200, 60), nodes - 1) {
      parents.push(if node == first { spine } else { rng.between(first, node - 1) })
    }

    parents.push(spine)
    spine = parents.size - 1
  }

  parents
}

fn any_sale(edit rng: random.Rng, customers: Int) -> Sale {
  names = ["ann", "bo", "carlos", "dmitri", "elizabeth", "fatima", "gus", "hiroshi"]
  families = ["garcia", "ito", "johnson", "kowalski", "li", "miller", "nguyen"]
  hosts = ["example.com", "mail.example.org", "example.net"]
  id = skewed(edit rng, customers, 3) * 7919 % 1_000_003
  product = skewed(edit rng, product_count, 2) * 7919 % product_count
  Sale {
    customer: "{names[id % 8]}.{families[id / 8 % 7]}{id / 56}@{hosts[id % 3]}",
    product,
    cents: 99 + product % 97 * 50 + skewed(edit rng, 100_000, 6),
  }
}

// Nineteen sales in twenty are at a leaf.
pub fn sales_at_leaves(edit rng: random.Rng, parents: [Int?], count: Int) -> List<(Int, Sale)> {
  var is_leaf = List.filled(parents.size, true)
  for link in parents {
    if link is some(parent) { is_leaf[parent] = false }
  }

  var leaves = List.filled_by(parents.size, node => Int(node)).filter(node => is_leaf[node])
  rng.shuffle(edit leaves)
  List.filled_by(count, _ => {
    is_at_leaf = rng.below(20) > 0
    node = if is_at_leaf {
      leaves[skewed(edit rng, leaves.size, 2)]
    } else {
      rng.below(parents.size)
    }

    (node, any_sale(edit rng, max(count / 10, 1)))
  })
}

pub fn two_sales_each(edit rng: random.Rng, nodes: Int) -> List<(Int, Sale)> {
  var holders = List.filled_by(2 * nodes, sale => Int(sale / 2))
  rng.shuffle(edit holders)
  holders.map(node => (node, any_sale(edit rng, max(nodes / 2, 1))))
}
