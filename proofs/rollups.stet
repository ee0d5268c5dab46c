// Why the answers about a plan's steps and ranks are those about the caller's nodes and values.
part of rollups

// Whether the adds so far are those of the climbs from `first` on, and the places `start..end`.
spec fn Tree.has_added(self, first: Int, start: Int, end: Int) -> Bool {
  0 <= first <= @plan.climbs.size and every place in 0..@items.size {
    times_added(place)
      == climbs_with(place, @plan.climbs[first..], @plan.steps) + Int(start <= place < end)
  }
}

proof fn Values.leads_are_modes(self, leads: [Lead]) {
  require leads.size == @plan.steps.size
  require every step, lead in leads { is_lead(@plan.held_at(step, @ranking.ranks.ints()), lead) }
  claim every node, step in @plan.step_of {
    lead = leads[step]
    if lead.count != 0 {
      0 <= lead.rank < @ranking.distinct.size
        and is_mode(@branch(node), @ranking.distinct[lead.rank], lead.count)
    }
  } by {
    found = leads[step]
    if found.count != 0 {
      modes_agree(@branch_ranks(node), @ranking.distinct, @branch(node), found.rank, found.count)
    }
  }
}

proof fn Values.middles_are_medians(self, middles: [Middle?]) {
  require middles.size == @plan.steps.size
  require every step, found in middles {
    is_middle(@plan.held_at(step, @ranking.ranks.ints()), found)
  }

  claim every node, step in @plan.step_of {
    if middles[step] is some(middle) {
      0 <= middle.low < @ranking.distinct.size
        and 0 <= middle.high < @ranking.distinct.size
        and is_median(@branch(node), @ranking.distinct[middle.low], @ranking.distinct[middle.high])
    }
  } by {
    if middles[step] is some(pair) {
      medians_agree(@branch_ranks(node), @ranking.distinct, @branch(node), pair.low, pair.high)
    }
  }
}

proof fn Values.homes_list_exclusives(self, homes: Homes) {
  require homes.fit(@plan, @ranking.distinct.size)
  require every step in 0..@plan.steps.size {
    homes.are_right_at(@plan, step, @ranking.ranks.ints(), @ranking.distinct.size)
  }

  claim every node, step in @plan.step_of {
    listed = homes.listed_at(@plan, step).map(rank => @ranking.distinct[rank])
    listed.all_distinct(value => value) and every value: V {
      listed.has(value) == (@branch(node).has(value) and not @outside(node).has(value))
    }
  } by {
    ranks = homes.listed_at(@plan, step)
    exclusives_agree(ranks, @branch_ranks(node), @outside_ranks(node), @ranking.distinct)
  }
}
