// Why the answers about a plan's steps and ranks are those about the caller's nodes and values.
part of rollups

proof fn Values.leads_are_modes(self, leads: [Lead]) {
  require leads.size == @plan.steps.size
  require every node, step in @plan.step_of { is_lead(@branch_ranks(node), leads[step]) }
  claim every node, step in @plan.step_of {
    lead = leads[step]
    if lead.count != 0 {
      0 <= lead.rank < @ranking.distinct.size
        and is_mode(@branch(node), @ranking.distinct[lead.rank], lead.count)
    }
  } by {
    found = leads[step]
    if found.count != 0 {
      modes_agree(@branch_ranks(node), @ranking.distinct, @branch(node), found.rank, found.count)
    }
  }
}

// `lead_of` leaves out the label, if a top value has one.
proof fn Values.leads_are_tops<V: Owned + Copy + Ordered, X: Owned>(
  self,
  k: Int,
  tops: [List<X>],
  lead_of: fn(X) -> Lead,
) {
  spec distinct = @ranking.distinct

  require tops.size == @plan.steps.size
  require every node, step in @plan.step_of {
    are_leads(@branch_ranks(node), k, tops[step].map(lead_of))
  }

  claim every node, step in @plan.step_of {
    (every top in tops[step] {
      0 <= lead_of(top).rank < distinct.size
        and lead_of(top).count == occurrences(@branch(node), distinct[lead_of(top).rank])
    }) and are_top(@branch(node), k, tops[step].map(top => distinct[lead_of(top).rank]))
  } by {
    ranks = tops[step].map(lead_of).map(lead => lead.rank)
    top_values = tops[step].map(top => distinct[lead_of(top).rank])
    tops_agree(@branch_ranks(node), distinct, @branch(node), k, ranks, top_values)
  }
}

proof fn Values.middles_are_medians(self, middles: [RankPair?]) {
  require middles.size == @plan.steps.size
  require every node, step in @plan.step_of { is_middle(@branch_ranks(node), middles[step]) }

  claim every node, step in @plan.step_of {
    if middles[step] is some(middle) {
      0 <= middle.low < @ranking.distinct.size
        and 0 <= middle.high < @ranking.distinct.size
        and is_median(@branch(node), @ranking.distinct[middle.low], @ranking.distinct[middle.high])
    }
  } by {
    if middles[step] is some(pair) {
      medians_agree(@branch_ranks(node), @ranking.distinct, @branch(node), pair.low, pair.high)
    }
  }
}

proof fn Values.targets_are_percentiles(self, share: Fraction, found: [RankPair?]) {
  require found.size == @plan.steps.size
  require every node, step in @plan.step_of {
    is_on_target(:percentile(share), @branch_ranks(node), found[step])
  }

  claim every node, step in @plan.step_of {
    if found[step] is some(ranks) {
      0 <= ranks.low < @ranking.distinct.size
        and is_percentile(
          @branch(node),
          share.numerator,
          share.denominator,
          @ranking.distinct[ranks.low],
        )
    }
  } by {
    if found[step] is some(pair) {
      percentiles_agree(
        @branch_ranks(node),
        @ranking.distinct,
        @branch(node),
        share.numerator,
        share.denominator,
        pair.low,
      )
    }
  }
}
