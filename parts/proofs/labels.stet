// Why the numbers that a tally chose stand for the right labels.
part of rollups

// A branch has a value and a label just if one of its items that weighs something does.
proof fn Tree.kept_items_are_labelled<T: Owned + Copy, V: Owned + Copy + Ordered>(
  self,
  labelled: LabelledValues<V>,
  kept: Selection,
  value_of: fn(T) -> V,
  weight_of: fn(T) -> Int,
  label_of: fn(T) -> Text,
) {
  require @is_kept_as(labelled.values, kept, value_of, weight_of)
  require every at, place in kept.places {
    labelled.has_at(at, value_of(@items[place]), label_of(@items[place]))
  }

  claim every node in 0..@node_count() {
    every item in @branch(node) {
      if weight_of(item) > 0 { labelled.has(node, value_of(item), label_of(item)) }
    }
  } by {
    prove every at, place in kept.places {
      if @plan.span(node).has(place) {
        labelled.has(node, value_of(@items[place]), label_of(@items[place]))
      }
    }
  }

  claim every node in 0..@node_count() {
    span = labelled.values.plan.span(node)
    every at in span.start..span.end {
      any item in @branch(node) {
        weight_of(item) > 0 and labelled.has_at(at, value_of(item), label_of(item))
      }
    }
  } by {
    short = labelled.values.plan.span(node)
    prove every at in short.start..short.end {
      identical(@branch(node)[kept.places[at] - @plan.span(node).start], @items[kept.places[at]])
    }
  }
}

proof fn LabelledValues.labels_are_least(self, tops: [List<LabelledLead>]) {
  spec plan = @values.plan
  spec distinct = @values.ranking.distinct

  require tops.size == plan.steps.size
  require every at, answer in tops {
    every top in answer {
      is_least_in(
        plan.held_at(at, @values.ranking.ranks.ints()),
        plan.held_at(at, @labels.numbers()),
        top,
      )
    }
  }

  claim every node, step in plan.step_of {
    every top in tops[step] {
      0 <= top.lead.rank < distinct.size
        and @labels.has_text(top.label)
        and @is_least(node, distinct[top.lead.rank], @labels.text(top.label).value)
    }
  }
}
