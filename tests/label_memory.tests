// Calls with long labels, whose memory test/label_memory.sh measures. Each checks its answers too.
import rollups { LabelledValues, Tree }
import ../test/helpers/forms { Form, own_numbers }

fn chain(nodes: Int) -> Tree<Int> { Tree.new(Form.chain.parents(nodes), own_numbers(nodes)) }

// One node holds the whole numbers below `items`.
fn heap(items: Int) -> Tree<Int> {
  Tree.new([none], List.filled_by(items, item => (0, Int(item))))
}

fn labelled(
  tree: Tree<Int>,
  is_weighted: Bool,
  value_of: fn(Int) -> Int,
  label_of: fn(Int) -> Text,
) -> LabelledValues<Int> {
  if is_weighted {
    tree.labelled_weighted_values_by(value_of, _ => 1, label_of)
  } else {
    tree.labelled_values_by(value_of, label_of)
  }
}

fn one_label_on_a_chain(nodes: Int, bytes: Int, is_weighted: Bool) -> Bool {
  text = "x".repeat(bytes)
  tops = labelled(chain(nodes), is_weighted, _ => 1, _ => text).top_values(5)
  for node, top in tops {
    [mode] = top else return false
    if mode.value != 1 or mode.label.value != text or mode.count != nodes - node { return false }
  }

  tops.size == nodes
}

fn a_hundred_descriptions(items: Int) -> Bool {
  text = "x".repeat(2000)
  values = labelled(heap(items), false, item => item % 100, item => "{item % 100} {text}")
  values.top_values(5)[0].map(mode => (mode.value, mode.label.value, mode.count))
    == List.filled_by(5, value => (Int(value), "{value} {text}", items / 100))
}

test "a long label is given whole" {
  expect one_label_on_a_chain(30, 10_000, each(false, true))
  expect a_hundred_descriptions(1000)
}

// How the repeats of some labels are spread among the items.
type Spread = same | in_turn | in_blocks | scattered | among_short | after_short | before_short

const repeated_labels = 200

// Which of the repeated labels an item has, or none if it has a short one of its own.
fn Spread.repeat_at(self, item: Int, items: Int) -> Int? {
  scattered = item * item % 1_000_003 % repeated_labels
  match self {
    :same => 0
    :in_turn => item % repeated_labels
    :in_blocks => item * repeated_labels / items
    :scattered => scattered
    :among_short => if item % 3 == 0 { none } else { scattered }
    :after_short => if item < items / 3 { none } else { scattered }
    :before_short => if item >= items / 3 * 2 { none } else { scattered }
  }
}

// The repeated labels have `bytes` bytes, and differ only at their ends. Each of the others is cut
// from a text as long as that, so it has room to spare.
fn spread_labels(spread: Spread, items: Int, bytes: Int, is_weighted: Bool) -> Bool {
  texts = List.filled_by(repeated_labels, number => "{number}".pad_start(bytes, 'x'))
  values = labelled(
    heap(items),
    is_weighted,
    _ => 1,
    item => {
      if spread.repeat_at(item, items) is some(number) { return texts[number] }
      var own = "y{item} {texts[0]}"
      own.truncate(8)
      own
    },
  )

  values.top_values(1)[0][0].label.size == bytes
}

test "however a label's repeats are spread, it's given whole" {
  expect spread_labels(each(Spread.all), 1000, each(8, 3000), each(false, true))
}
