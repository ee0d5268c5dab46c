// Times a year's sales report on a company's tree, and then on a deep, lopsided one. Times go to
// the log, and a digest of every answer to the output, so that two builds can be compared.
//
// An argument divides both loads by that number.
import random
import rollups { Tree }
import ./sales { BestSellers, Sale, company, lopsided, sales_at_leaves, two_sales_each }

// Each parent comes before its children.
fn top_three_levels(parents: [Int?]) -> List<Int> {
  var depths = List<Int>(), top = List<Int>()
  for node, link in parents {
    depths.push(if link is some(parent) { depths[parent] + 1 } else { 0 })
    if depths[node] < 3 { top.push(node) }
  }

  top
}

type Stopwatch { total: Duration = 0s }

fn Stopwatch.time<R: Owned, E>(edit self, label: LogLine, work: fn() -> R fails E) -> R fails E {
  start = Clock.monotonic()
  answer = work()
  taken = Clock.monotonic() - start
  @total += taken
  Log.line("  {label}: {taken.ms()} ms")
  answer
}

fn digest<T>(answers: [T], number_of: fn(T) -> Int) -> Int {
  var hash = 0
  for answer in answers { hash = hash *% 1_000_003 +% number_of(answer) }
  hash
}

fn text_digest(text: Str) -> Int { digest(text.bytes, byte => Int(byte)) }

fn report(title: Str, parents: [Int?], take items: List<(Int, Sale)>) {
  Log.line("{parents.size} nodes, {items.size} sales")
  top = top_three_levels(parents)
  var watch = Stopwatch {}

  start = Clock.monotonic()
  tree = Tree.new(parents, items)
  watch.total += Clock.monotonic() - start
  Log.line("  tree: {watch.total.ms()} ms")

  customers = watch.time("customers", () => tree.values_by(sale => sale.customer))
  distinct = watch.time("distinct customers", () => customers.distinct_counts())
  regulars = watch.time("commonest customer", () => customers.modes())
  exclusives = watch.time("exclusive customers", () => customers.exclusives())
  exclusive_counts = watch.time("their counts", () => exclusives.counts())
  lists = watch.time("their lists", () => top.map(node => exclusives.in_branch(node)))
  products = watch.time("products", () => tree.values_by(sale => sale.product))
  favorites = watch.time("commonest product", () => products.modes())
  amounts = watch.time("amounts", () => tree.values_by(sale => sale.cents))
  medians = watch.time("median amount", () => amounts.medians())
  best_sellers = watch.time("own tally", () => tree.roll_up(BestSellers.new(), (_, t) => t.count))
  Log.line("  in all: {watch.total.ms()} ms")

  Console.print("{title}: {distinct[0]} customers, {best_sellers[0]} best sellers")
  for number in [
    digest(distinct, count => count),
    digest(regulars, found => found.map(mode => text_digest(mode.value) ^ mode.count) else -1),
    digest(exclusive_counts, count => count),
    digest(lists, list => digest(list, customer => text_digest(customer))),
    digest(favorites, found => found.map(mode => (mode.value << 32) + mode.count) else -1),
    digest(medians, found => found.map(median => (median.low << 32) + median.high) else -1),
    digest(best_sellers, count => count),
  ] {
    Console.print("  {number}")
  }
}

fn main() -> u8 {
  divisor = match Env.args() {
    [] => 1
    [arg] if arg.to_int() is some(number) and 1 <= number <= 100_000 => number
    else => {
      Log.line("usage: sales_report [DIVISOR]")
      return 2
    }
  }

  var rng = random.new(2027)
  divisions = company(edit rng, 100_000 / divisor)
  report("company", divisions, sales_at_leaves(edit rng, divisions, 5_000_000 / divisor))
  spine = lopsided(edit rng, 1_000_000 / divisor)
  report("lopsided", spine, two_sales_each(edit rng, spine.size))
  0
}
