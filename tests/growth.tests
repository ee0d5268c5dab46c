// Calls whose work and memory test/growth.sh measures.
import rollups { Tree }
import ../test/helpers/forms { Form, own_numbers }
import ./stack { Stack }

// Each node holds one item, and most values differ.
fn scattered(form: Form, nodes: Int) -> Tree<Int> {
  items = List.filled_by(nodes, node => (Int(node), node * 7919 % (nodes - nodes / 8)))
  Tree.new(form.parents(nodes), items)
}

// Distinct counts, modes, medians, exclusive values and a tally of one's own, with no weights.
fn ask_for_counts(form: Form, nodes: Int) {
  tree = scattered(form, nodes)
  values = tree.values_by(value => value)
  exclusives = values.exclusives()
  _ = (values.distinct_counts(), values.modes(), values.medians(), exclusives.counts())
  _ = tree.roll_up(Stack {}, (_, stack) => stack.items.size)
  for node, count in exclusives.counts() {
    if count < 10 { _ = exclusives.in_branch(node) }
  }
}

// Top values and percentiles, with no weights.
fn ask_for_tops(form: Form, nodes: Int) {
  values = scattered(form, nodes).values_by(value => value)
  _ = (values.top_values(5), values.percentiles(99, 100))
}

// Every query, with weights. Every other node holds a light value, and the rest hold heavy ones at
// each end in turn, which swing a median across all of the light ones. A few weigh 0.
fn ask_by_weight(form: Form, nodes: Int, scale: Int) {
  tree = Tree.new(form.parents(nodes), own_numbers(nodes))
  values = tree.weighted_values_by(
    node => if node % 2 == 0 { node } else if node % 4 == 1 { -1 } else { nodes },
    node => scale
      * if node == nodes - 1 {
        nodes
      } else if node % 2 == 1 {
        2 * nodes
      } else {
        Int(node % 10 != 0)
      },
  )

  _ = (values.distinct_counts(), values.modes(), values.medians(), values.exclusives().counts())
  _ = (values.top_values(5), values.percentiles(1, 2), values.percentiles(99, 100))
  if form is :star { _ = values.top_values(Int.max_value()) }
}

// Labelled top values. One value is everywhere, with a different label each time. The last node has
// the least of those, which is as long as the tree is large, and is listed at each node above it.
fn ask_for_labels(form: Form, nodes: Int) {
  tree = Tree.new(form.parents(nodes), own_numbers(nodes))
  _ = tree.labelled_values_by(node => node * 7919 % nodes, node => "c{node}").top_values(5)
  _ = tree
    .labelled_weighted_values_by(
      node => if node % 2 == 1 { -1 } else { node },
      node => node % 10,
      node => if node == nodes - 1 { "a".repeat(nodes) } else { "c{node}" },
    )
    .top_values(5)
}
