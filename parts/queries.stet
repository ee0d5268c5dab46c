// The queries that a built-in tally answers: distinct counts, modes, top values, medians and
// percentiles.
part of rollups

// `summarize` keeps the bound on adds, so a query that calls it just once does too.
spec fn is_summarized_once() -> Bool { summary.summarize.calls.size == 1 }

// Returns how many different values each branch has. It takes O(nodes + n log n) time.
pub fn Values.distinct_counts(self) -> List<Int> {
  claim terminates
  claim never panics
  claim is_summarized_once()
  claim result.size == @node_count()
  claim every node, count in result { count == distinct_count(@branch(node)) } by {
    @has_same_ranks_unweighed(node)
    distinct_counts_agree(@branch_ranks(node), @ranking.distinct, @branch(node))
  }

  counts = count_distinct(@plan, @ranking)
  if_large.map(@plan.step_of, step => counts[step])
}

// One of a branch's most common values, and how often it occurs there.
pub data Mode<V> { value: V, count: Int }

// Returns each branch's most common value, or none if it has no items. Of values that are equally
// common, the least wins. It takes O(nodes + n log n) time.
pub fn Values.modes(self) -> List<Mode<V>?> {
  claim terminates
  claim never panics
  claim is_summarized_once()
  claim result.size == @node_count()
  claim every node, found in result {
    if found is some(mode) {
      is_mode(@branch(node), mode.value, mode.count)
    } else {
      @branch(node).is_empty()
    }
  }

  leads = if @weighed is some(row) {
    find_weighed_leads(@plan, row)
  } else {
    find_leads(@plan, @ranking)
  }

  proof @leads_are_modes(leads)
  if_large.map(@plan.step_of, step => {
    lead = leads[step]
    if lead.count == 0 { return none }
    Mode { value: @ranking.distinct[lead.rank], count: lead.count }
  })
}

// `top_values` was asked for fewer than no values.
pub data NegativeK { k: Int }

NegativeK is Shown {
  fn text(self) -> LogLine {
    "can't list the top {@k} values, since that's a negative number"
  }
}

// Returns each branch's `k` most common values with their counts, commonest first, or all of them
// if it has fewer. Of values that are equally common the least comes first, also at the cut. It
// takes O(nodes + (listed + n log n) log k) time.
pub fn Values.top_values(self, k: Int) -> List<List<Mode<V>>> fails NegativeK {
  claim terminates
  claim never panics
  claim fails == (k < 0)
  claim if succeeds { is_summarized_once() }
  claim if succeeds {
    result.size == @node_count() and every node, top in result {
      are_top(@branch(node), k, top.map(mode => mode.value))
        and every mode in top { mode.count == occurrences(@branch(node), mode.value) }
    }
  }

  if k < 0 { fail NegativeK { k } }

  tops = find_top_ranks(@plan, @weighed_row(), k)
  proof @leads_are_tops(k, tops, lead => lead)
  if_large.map(@plan.step_of, step => {
    tops[step].map(lead => Mode { value: @ranking.distinct[lead.rank], count: lead.count })
  })
}

// The two middle values of a branch, counting repeats. With an odd number of items, they're the
// same. Values needn't be numbers, so taking their mean is left to you.
pub data Median<V> { low: V, high: V }

// Returns each branch's median, or none if it has no items. It takes O(nodes + n log² n) time,
// and with weights as long as `percentiles`.
pub fn Values.medians(self) -> List<Median<V>?> {
  claim terminates
  claim never panics
  claim is_summarized_once()
  claim result.size == @node_count()
  claim every node, found in result {
    if found is some(median) {
      is_median(@branch(node), median.low, median.high)
    } else {
      @branch(node).is_empty()
    }
  }

  middles = if @weighed is some(row) {
    find_targets(@plan, row, :middle)
  } else {
    find_middles(@plan, @ranking)
  }

  proof @middles_are_medians(middles)

  // Without this step, the search for why the indexes below are in range only just succeeds.
  prove every step in @plan.step_of {
    0 <= step < middles.size
      and if middles[step] is some(middle) {
        0 <= middle.low < @ranking.distinct.size and 0 <= middle.high < @ranking.distinct.size
      }
  }

  if_large.map(@plan.step_of, step => {
    middle = try middles[step]
    Median { low: @ranking.distinct[middle.low], high: @ranking.distinct[middle.high] }
  })
}

// `percentiles` was given a fraction that's below 0 or above 1, or a denominator that's below 1.
pub data BadFraction { numerator: Int, denominator: Int }

BadFraction is Shown {
  fn text(self) -> LogLine {
    if @denominator < 1 {
      "the fraction {@numerator}/{@denominator} has a denominator below 1"
    } else {
      "the fraction {@numerator}/{@denominator} isn't between 0 and 1"
    }
  }
}

// Returns the least of each branch's values that, with those below it, makes up at least this
// fraction of the branch, or none if it has no items. So `percentiles(99, 100)` is the 99th
// percentile. The comparison is exact. It takes O((nodes + n log n) log n) time.
pub fn Values.percentiles(self, numerator: Int, denominator: Int) -> List<V?> fails BadFraction {
  claim terminates
  claim never panics
  claim fails == (denominator < 1 or numerator < 0 or numerator > denominator)
  claim if succeeds { is_summarized_once() }
  claim if succeeds {
    result.size == @node_count() and every node, found in result {
      if found is some(value) {
        is_percentile(@branch(node), numerator, denominator, value)
      } else {
        @branch(node).is_empty()
      }
    }
  }

  if denominator < 1 or not 0 <= numerator <= denominator {
    fail BadFraction { numerator, denominator }
  }

  share = Fraction { numerator, denominator }
  found = find_targets(@plan, @weighed_row(), :percentile(share))
  proof @targets_are_percentiles(share, found)
  if_large.map(@plan.step_of, step => {
    pair = try found[step]
    some(@ranking.distinct[pair.low])
  })
}
