// Chooses a label for each item too, and shows one beside each top value.
part of rollups

// A value and a label for each of a tree's items.
pub type LabelledValues<V: Owned + Copy + Ordered> {
  // The same values without their labels, for the other queries.
  pub readonly values: Values<V>,
  labels: Labels,
}
  claim @labels.ranks.ints().size == @values.plan.place_count

// Whether an item in a node's branch has this value and this label, and weighs something.
pub spec fn LabelledValues.has(self, node: Int, value: V, label: Text) -> Bool {
  require 0 <= node < @values.node_count()

  span = @values.plan.span(node)
  any place in span.start..span.end { @has_at(place, value, label) }
}

spec fn LabelledValues.has_at(self, place: Int, value: V, label: Text) -> Bool {
  require 0 <= place < @values.plan.place_count

  @values.ranking.distinct[@values.ranking.ranks.ints()[place]] == value
    and @labels.texts[@labels.ranks.ints()[place]].value == label
}

// Whether this is the least label that isn't empty, of those that the branch's items give the
// value, or is empty and so are they all.
pub spec fn LabelledValues.is_least(self, node: Int, value: V, label: Text) -> Bool {
  require 0 <= node < @values.node_count()

  @has(node, value, label) and every other: Text {
    if other != "" and @has(node, value, other) { label != "" and label <= other }
  }
}

// As `values_by`, but each item also has a label to show beside its value, such as a customer's
// name beside an account number. Each item's label is asked for once, and any text will do.
pub fn Tree.labelled_values_by<T: Owned + Copy, V: Owned + Copy + Ordered>(
  self,
  value_of: fn(T) -> V,
  label_of: fn(T) -> Text,
) -> LabelledValues<V> fails Unordered {
  // Labels change neither what's refused nor the values.
  claim succeeds == (@values_by(value_of) succeeds)
  claim if succeeds and @values_by(value_of) returns plain { identical(result.values, plain) }
  claim if succeeds {
    result.values.node_count() == @node_count() and every node in 0..@node_count() {
      every value: V {
        every label: Text {
          result.has(node, value, label)
            == any item in @branch(node) { value_of(item) == value and label_of(item) == label }
        }
      }
    }
  }

  values = @values_by(value_of)
  LabelledValues { values, labels: Labels.new(@items, label_of) }
}

// As `weighted_values_by`, with labels as in `labelled_values_by`. An item that weighs 0 is left
// out, so its label is never asked for.
pub fn Tree.labelled_weighted_values_by<T: Owned + Copy, V: Owned + Copy + Ordered>(
  self,
  value_of: fn(T) -> V,
  weight_of: fn(T) -> Int,
  label_of: fn(T) -> Text,
) -> LabelledValues<V> fails WeightError | Unordered {
  // Labels change neither what's refused nor the values.
  claim succeeds == (@weighted_values_by(value_of, weight_of) succeeds)
  claim (fails WeightError) == (@weighted_values_by(value_of, weight_of) fails WeightError)
  claim if succeeds and @weighted_values_by(value_of, weight_of) returns plain {
    identical(result.values, plain)
  }

  claim if succeeds {
    result.values.node_count() == @node_count() and every node in 0..@node_count() {
      every value: V {
        every label: Text {
          result.has(node, value, label) == any item in @branch(node) {
            weight_of(item) > 0 and value_of(item) == value and label_of(item) == label
          }
        }
      }
    }
  }

  (values, kept) = @weigh(value_of, weight_of)
  labelled = LabelledValues { values, labels: @label_kept(kept, label_of) }
  proof @kept_items_are_labelled(labelled, kept, value_of, weight_of, label_of)
  labelled
}

// This is a function of its own for the same reason as `rank_kept`.
fn Tree.label_kept(self, kept: Selection, label_of: fn(T) -> Text) -> Labels {
  require kept.counts.size == @items.size + 1
  claim result.ranks.ints().size == kept.places.size
  claim every at, rank in result.ranks.ints() {
    result.texts[rank].value == label_of(@items[kept.places[at]])
  }

  Labels.new(kept.places, place => {
    // This spares an importer from proving it.
    prove 0 <= place < @items.size
    label_of(@items[place])
  })
}

// One of a branch's top values, with a label. That's shared and not copied, since a deep tree may
// list a long one at every node.
pub data LabelledMode<V> { value: V, label: Frozen<Text>, count: Int }

// As `Values.top_values`, and in the same time, but each value has a label. That's the least one
// that isn't empty, of the branch's own items that have the value, so it doesn't depend on the
// order of the items. It's empty only if all of theirs are.
pub fn LabelledValues.top_values(self, k: Int) -> List<List<LabelledMode<V>>> fails NegativeK {
  claim terminates
  claim never panics
  claim fails == (k < 0)
  claim if succeeds { is_summarized_once() }
  claim if succeeds {
    result.size == @values.node_count() and every node, top in result {
      are_top(@values.branch(node), k, top.map(mode => mode.value))
        and every mode in top { mode.count == occurrences(@values.branch(node), mode.value) }
    }
  }

  claim if succeeds {
    every node, top in result {
      every mode in top { @is_least(node, mode.value, mode.label.value) }
    }
  }

  if k < 0 { fail NegativeK { k } }

  tops = find_labelled_top_ranks(@values.plan, @values.weighed_row(), @labels, k)
  proof @values.leads_are_tops(k, tops, top => top.lead)
  proof @labels_are_least(tops)
  if_large.map(@values.plan.step_of, step => {
    tops[step].map(top => LabelledMode {
      value: @values.ranking.distinct[top.lead.rank],
      label: @labels.text(top.label),
      count: top.lead.count,
    })
  })
}
