// Compares a sales report with a plain count of each branch. Unlike the other tests, this runs on
// several threads, with enough texts for many chunks, piles and rounds of their real sizes.
import random
import rollups { Median, Mode, Tree }
import ../bench/sales {
  BestSellers, Sale, best_seller_cents, company, lopsided, sales_at_leaves, two_sales_each,
}
import ./helpers/counts { occurrences }

data WrongAnswer { query: Text, node: Int }

// The plain version of a tree, which uses none of the package.
data PlainTree { children: List<List<Int>>, held: List<List<Sale>>, sizes: List<Int> }

fn PlainTree.new(parents: [Int?], items: [(Int, Sale)]) -> PlainTree {
  var children = List.filled(parents.size, List<Int>())
  var held = List.filled(parents.size, List<Sale>())
  for (node, sale) in items { held[node].push(sale) }
  var sizes = held.map(own => Int(own.size))
  for node, link in reverse parents {
    parent = link else continue
    children[parent].push(node)
    sizes[parent] += sizes[node]
  }

  PlainTree { children, held, sizes }
}

fn PlainTree.branch(self, top: Int) -> List<Sale> {
  var inside = List<Sale>(), waiting: List<Int> = [top]
  while waiting.pop() is some(node) {
    inside.extend(@held[node])
    waiting.extend(@children[node])
  }

  inside
}

fn plain_mode<V: Key + Copy + Owned + Ordered>(counts: Map<V, Int>) -> Mode<V>? {
  count = try counts.values().max()
  Mode { value: try counts.filter((_, other) => other == count).keys().min(), count }
}

fn plain_median(sorted: [Int]) -> Median<Int>? {
  if sorted.is_empty() { return none }
  Median { low: sorted[(sorted.size - 1) / 2], high: sorted[sorted.size / 2] }
}

fn plain_best_sellers(inside: [Sale]) -> Int {
  var sold = Map<Int, Int>()
  for sale in inside { sold.get_or_insert(sale.product, 0) += sale.cents }
  sold.count((_, cents) => cents >= best_seller_cents)
}

// Checks every branch that has up to 1,000 sales, and one in `one_in` of the others.
fn check(parents: [Int?], items: [(Int, Sale)], one_in: Int) {
  tree = Tree.new(parents, items)
  customers = tree.values_by(sale => sale.customer)
  distinct = customers.distinct_counts()
  regulars = customers.modes()
  exclusives = customers.exclusives()
  exclusive_counts = exclusives.counts()
  favorites = tree.values_by(sale => sale.product).modes()
  medians = tree.values_by(sale => sale.cents).medians()
  best_sellers = tree.roll_up(BestSellers.new(), (_, tally) => tally.count)

  plain = PlainTree.new(parents, items)
  everywhere = occurrences(items.map(item => item.1.customer))
  for node, size in plain.sizes {
    if size > 1000 and node % one_in != 0 { continue }

    inside = plain.branch(node)
    visits = occurrences(inside.map(sale => sale.customer))
    only_here = visits.filter((customer, count) => everywhere[customer] == count).keys().sorted()
    checks = [
      ("distinct customers", distinct[node] == visits.size),
      ("commonest customer", regulars[node] == plain_mode(visits)),
      ("exclusive customers", exclusives.in_branch(node) == only_here),
      ("their count", exclusive_counts[node] == only_here.size),
      (
        "commonest product",
        favorites[node] == plain_mode(occurrences(inside.map(sale => sale.product))),
      ),
      ("median amount", medians[node] == plain_median(inside.map(sale => sale.cents).sorted())),
      ("own tally", best_sellers[node] == plain_best_sellers(inside)),
    ]

    for (query, is_right) in checks {
      if not is_right { fail WrongAnswer { query, node } }
    }
  }
}

fn main() {
  var rng = random.new(1)
  divisions = company(edit rng, 20_000)
  check(divisions, sales_at_leaves(edit rng, divisions, 1_000_000), 1)
  spine = lopsided(edit rng, 500_000)
  check(spine, two_sales_each(edit rng, spine.size), 50_000)
}
