// Reports on each part of a company, from its departments' sales.
import rollups { Tally, Tree }

data Sale { customer: Text, dollars: Int }

// A tally of our own, which counts the customers who have spent at least $100 in all.
type BigSpenders { spent: Map<Text, Int> = Map(), count: Int = 0 }

fn BigSpenders.record(edit self, customer: Str, dollars: Int) {
  edit total = @spent.get_or_insert(customer, 0)
  @count += Int(total + dollars >= 100) - Int(total >= 100)
  total += dollars
}

BigSpenders is Tally {
  fn add(edit self, sale: Sale) { @record(sale.customer, sale.dollars) }
  fn remove(edit self, sale: Sale) { @record(sale.customer, -sale.dollars) }
}

fn main() {
  names = ["Company", "Retail", "Shops", "Online", "Wholesale"]
  company = Tree.new(
    [none, 0, 1, 1, 0],
    [
      (2, Sale { customer: "Ann", dollars: 60 }),
      (2, Sale { customer: "Bo", dollars: 20 }),
      (3, Sale { customer: "Ann", dollars: 50 }),
      (3, Sale { customer: "Cy", dollars: 30 }),
      (4, Sale { customer: "Cy", dollars: 400 }),
      (4, Sale { customer: "Cy", dollars: 250 }),
      (4, Sale { customer: "Di", dollars: 90 }),
    ],
  )

  customers = company.values_by(sale => sale.customer)
  distinct = customers.distinct_counts()
  regulars = customers.modes()
  exclusives = customers.exclusives()
  medians = company.values_by(sale => sale.dollars).medians()
  big_spenders = company.roll_up(BigSpenders {}, (_, tally) => tally.count)

  for node, name in names {
    Console.print("{name}: {distinct[node]} customers, {big_spenders[node]} at $100 or more")
    if regulars[node] is some(mode) { Console.print("  most sales: {mode.value} ({mode.count})") }
    if medians[node] is some(median) {
      Console.print("  median sale: ${F64(median.low + median.high) / 2.0}")
    }

    only_here = exclusives.in_branch(node)
    if not only_here.is_empty() { Console.print("  only here: {only_here.join(", ")}") }
  }

  // Here a sale counts once for each of its dollars.
  revenue = company.weighted_values_by(sale => sale.customer, sale => sale.dollars)
  Console.print("Biggest customers")
  for node, top in revenue.top_values(2) {
    Console.print("  {names[node]}: {top.map(mode => "{mode.value} ${mode.count}").join(", ")}")
  }

  if company.values_by(sale => sale.dollars).percentiles(3, 4)[0] is some(dollars) {
    Console.print("Three quarters of all sales are for ${dollars} or less")
  }

  // Here a customer's value is a key in lower case, and their label is the name to show for it.
  named = company.labelled_values_by(sale => sale.customer.lower_ascii(), sale => sale.customer)
  frequent = named.top_values(2)[0].map(mode => "{mode.label} ({mode.count})")
  Console.print("Most frequent customers: {frequent.join(", ")}")
}
