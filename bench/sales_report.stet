// Times a year's sales report on a company's tree, and then on a deep, lopsided one. Times go to
// the log, and a digest of every answer to the output, so that two builds can be compared.
//
// An argument divides both loads by that number.
import random
import rollups { Tally, Tree }

data Sale { customer: Text, product: Int, cents: Int }

const product_count = 20_000
const best_seller_cents = 100_000

// Counts the products that have sold at least $1,000.
type BestSellers { sold: List<Int> = List.filled(product_count, 0), count: Int = 0 }

fn BestSellers.record(edit self, product: Int, cents: Int) {
  edit total = @sold[product]
  @count += Int(total + cents >= best_seller_cents) - Int(total >= best_seller_cents)
  total += cents
}

BestSellers is Tally {
  fn add(edit self, sale: Sale) { @record(sale.product, sale.cents) }
  fn remove(edit self, sale: Sale) { @record(sale.product, -sale.cents) }
}

// Returns a number below `count`. The greater `skew` is, the more it favors the low ones.
fn skewed(edit rng: random.Rng, count: Int, skew: Int) -> Int {
  (F64(count) * rng.float().powi(skew)).to_int_clamped(0, count - 1)
}

// Each of seven levels is several times as wide as the last, and some managers get many more
// reports than others.
fn company(edit rng: random.Rng, nodes: Int) -> List<Int?> {
  var parents: List<Int?> = [none], level_start = 0
  for level in 1..7 {
    level_end = parents.size
    size = F64(nodes).pow(F64(level) / 6.0).round().to_int_clamped(1, nodes)
    while parents.size < size {
      parents.push(level_start + skewed(edit rng, max(level_end - level_start, 1), 2))
    }

    if parents.size > level_end { level_start = level_end }
  }

  parents
}

// A long spine, with twigs and now and then a larger branch off it.
fn lopsided(edit rng: random.Rng, nodes: Int) -> List<Int?> {
  var parents: List<Int?> = [none], spine = 0
  while parents.size < nodes {
    first = parents.size
    for node in first..min(first + skewed(edit rng, 200, 60), nodes - 1) {
      parents.push(if node == first { spine } else { rng.between(first, node - 1) })
    }

    parents.push(spine)
    spine = parents.size - 1
  }

  parents
}

fn any_sale(edit rng: random.Rng, customers: Int) -> Sale {
  names = ["ann", "bo", "carlos", "dmitri", "elizabeth", "fatima", "gus", "hiroshi"]
  families = ["garcia", "ito", "johnson", "kowalski", "li", "miller", "nguyen"]
  hosts = ["example.com", "mail.example.org", "example.net"]
  id = skewed(edit rng, customers, 3) * 7919 % 1_000_003
  product = skewed(edit rng, product_count, 2) * 7919 % product_count
  Sale {
    customer: "{names[id % 8]}.{families[id / 8 % 7]}{id / 56}@{hosts[id % 3]}",
    product,
    cents: 99 + product % 97 * 50 + skewed(edit rng, 100_000, 6),
  }
}

// Nineteen sales in twenty are at a leaf.
fn sales_at_leaves(edit rng: random.Rng, parents: [Int?], count: Int) -> List<(Int, Sale)> {
  var is_leaf = List.filled(parents.size, true)
  for link in parents {
    if link is some(parent) { is_leaf[parent] = false }
  }

  var leaves = List.filled_by(parents.size, node => Int(node)).filter(node => is_leaf[node])
  rng.shuffle(edit leaves)
  List.filled_by(count, _ => {
    is_at_leaf = rng.below(20) > 0
    node = if is_at_leaf {
      leaves[skewed(edit rng, leaves.size, 2)]
    } else {
      rng.below(parents.size)
    }

    (node, any_sale(edit rng, max(count / 10, 1)))
  })
}

fn two_sales_each(edit rng: random.Rng, nodes: Int) -> List<(Int, Sale)> {
  var holders = List.filled_by(2 * nodes, sale => Int(sale / 2))
  rng.shuffle(edit holders)
  holders.map(node => (node, any_sale(edit rng, max(nodes / 2, 1))))
}

// Each parent comes before its children.
fn top_three_levels(parents: [Int?]) -> List<Int> {
  var depths = List<Int>(), top = List<Int>()
  for node, link in parents {
    depths.push(if link is some(parent) { depths[parent] + 1 } else { 0 })
    if depths[node] < 3 { top.push(node) }
  }

  top
}

type Stopwatch { total: Duration = 0s }

fn Stopwatch.time<R: Owned, E>(edit self, label: LogLine, work: fn() -> R fails E) -> R fails E {
  start = Clock.monotonic()
  answer = work()
  taken = Clock.monotonic() - start
  @total += taken
  Log.line("  {label}: {taken.ms()} ms")
  answer
}

fn digest<T>(answers: [T], number_of: fn(T) -> Int) -> Int {
  var hash = 0
  for answer in answers { hash = hash *% 1_000_003 +% number_of(answer) }
  hash
}

fn text_digest(text: Str) -> Int { digest(text.bytes, byte => Int(byte)) }

fn report(title: Str, parents: [Int?], take sales: List<(Int, Sale)>) {
  Log.line("{parents.size} nodes, {sales.size} sales")
  top = top_three_levels(parents)
  var watch = Stopwatch {}

  start = Clock.monotonic()
  tree = Tree.new(parents, sales)
  watch.total += Clock.monotonic() - start
  Log.line("  tree: {watch.total.ms()} ms")

  customers = watch.time("customers", () => tree.values_by(sale => sale.customer))
  distinct = watch.time("distinct customers", () => customers.distinct_counts())
  regulars = watch.time("commonest customer", () => customers.modes())
  exclusives = watch.time("exclusive customers", () => customers.exclusives())
  exclusive_counts = watch.time("their counts", () => exclusives.counts())
  lists = watch.time("their lists", () => top.map(node => exclusives.in_branch(node)))
  products = watch.time("products", () => tree.values_by(sale => sale.product))
  favorites = watch.time("commonest product", () => products.modes())
  amounts = watch.time("amounts", () => tree.values_by(sale => sale.cents))
  medians = watch.time("median amount", () => amounts.medians())
  best_sellers = watch.time("own tally", () => tree.roll_up(BestSellers {}, (_, t) => t.count))
  Log.line("  in all: {watch.total.ms()} ms")

  Console.print("{title}: {distinct[0]} customers, {best_sellers[0]} best sellers")
  for number in [
    digest(distinct, count => count),
    digest(regulars, found => found.map(mode => text_digest(mode.value) ^ mode.count) else -1),
    digest(exclusive_counts, count => count),
    digest(lists, list => digest(list, customer => text_digest(customer))),
    digest(favorites, found => found.map(mode => (mode.value << 32) + mode.count) else -1),
    digest(medians, found => found.map(median => (median.low << 32) + median.high) else -1),
    digest(best_sellers, count => count),
  ] {
    Console.print("  {number}")
  }
}

fn main() -> u8 {
  divisor = match Env.args() {
    [] => 1
    [arg] if arg.to_int() is some(number) and 1 <= number <= 100_000 => number
    else => {
      Log.line("usage: sales_report [DIVISOR]")
      return 2
    }
  }

  var rng = random.new(2027)
  divisions = company(edit rng, 100_000 / divisor)
  report("company", divisions, sales_at_leaves(edit rng, divisions, 5_000_000 / divisor))
  spine = lopsided(edit rng, 1_000_000 / divisor)
  report("lopsided", spine, two_sales_each(edit rng, spine.size))
  0
}
