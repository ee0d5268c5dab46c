// Why the numbers that a tally chose stand for the right labels.
part of rollups

proof fn LabelledValues.leads_are_tops(self, k: Int, tops: [List<LabelledLead>]) {
  spec distinct = @values.ranking.distinct

  require tops.size == @values.plan.steps.size
  require every node, step in @values.plan.step_of {
    are_leads(@values.branch_ranks(node), k, tops[step].map(top => top.lead))
  }

  claim every node, step in @values.plan.step_of {
    (every top in tops[step] {
      0 <= top.lead.rank < distinct.size
        and top.lead.count == occurrences(@values.branch(node), distinct[top.lead.rank])
    }) and are_top(@values.branch(node), k, tops[step].map(top => distinct[top.lead.rank]))
  } by {
    ranks = tops[step].map(top => top.lead).map(lead => lead.rank)
    top_values = tops[step].map(top => distinct[top.lead.rank])
    tops_agree(@values.branch_ranks(node), distinct, @values.branch(node), k, ranks, top_values)
  }
}

proof fn LabelledValues.labels_are_least(self, tops: [List<LabelledLead>]) {
  spec plan = @values.plan
  spec distinct = @values.ranking.distinct

  require tops.size == plan.steps.size
  require every at, answer in tops {
    every top in answer {
      is_least_in(
        plan.held_at(at, @values.ranking.ranks.ints()),
        plan.held_at(at, @labels.numbers()),
        top,
      )
    }
  }

  claim every node, step in plan.step_of {
    every top in tops[step] {
      0 <= top.lead.rank < distinct.size
        and @labels.numbers().has(top.label)
        and @is_least(node, distinct[top.lead.rank], @labels.text(top.label).value)
    }
  }
}
