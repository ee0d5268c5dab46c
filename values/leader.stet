// Keeps track of the most common rank.
import ../numbers { Width, ints, zeros }
import ./answers { is_mode, occurrences }
import ./summary { Summary, Unasked, can_count }

// The count is 0 if there are no ranks.
pub data Lead { rank: Int = 0, count: Int = 0 }

pub type Leader<N: Width> {
  counts: List<N>,
  lead: Lead = Lead {},
  added: ProofOnly<List<Int>> = proof_only([]),
}
  claim are_counts(@counts, @added) and is_lead(@added, @lead)

pub spec fn are_counts<N: Width>(counts: [N], ranks: [Int]) -> Bool {
  (every rank in ranks { 0 <= rank < counts.size })
    and every rank, count in counts { count.int() == occurrences(ranks, rank) }
}

pub spec fn is_lead(ranks: [Int], lead: Lead) -> Bool {
  if ranks.is_empty() { lead.count == 0 } else { is_mode(ranks, lead.rank, lead.count) }
}

pub Leader<N> is Summary {
  spec fn held_for(ranks: [N]) -> [Int] { ints(ranks) }
  spec fn can_add(ranks: [N], count: Int, held: Int) -> Bool { can_count(ranks, count, held) }
  spec fn held(self) -> [Int] { @added }
  spec fn rank_count(self) -> Int { @counts.size }
  spec fn question(self) -> Unasked { Unasked {} }
  spec fn is_right(_: Unasked, ranks: [Int], answer: Lead) -> Bool { is_lead(ranks, answer) }

  fn empty(rank_count: Size, _: Unasked) -> Leader<N> { Leader { counts: zeros(rank_count) } }
  fn blank() -> Lead { Lead {} }

  // Counts only grow, so only the rank that was just added can take the lead.
  fn add(edit self, ranks: [N]) -> Lead {
    var lead = @lead
    for next in ranks {
      invariant are_counts(@counts, @added) and is_lead(@added, lead)

      rank = next.int()
      count = @counts[rank].int() + 1
      @counts[rank] = N.of_int(count)
      @added = proof_only(@added + [rank])

      // A tie goes to the lesser value.
      if count + Int(rank < lead.rank) > lead.count { lead = Lead { rank, count } }
    }

    @lead = lead
    lead
  }

  fn clear(edit self, held: [N]) {
    clear_counts(edit @counts, held)
    (@lead, @added) = (Lead {}, proof_only([]))
  }
}

// Filling a list zeroes roughly this many counts in the time that it takes to jump to one. It only
// affects the speed, and any constant keeps the cost of clearing in proportion to what's held.
const counts_per_jump = 8

// Zeroes a count for each rank, given those that may not be 0.
internal fn clear_counts<N: Width>(edit counts: [N], held: [N]) {
  proved require are_counts(counts, ints(held))
  claim counts.size == old counts.size and every count in counts { count.int() == 0 }

  if held.size > counts.size / counts_per_jump {
    counts.fill(N.of_int(0))
  } else {
    for done, rank in held {
      invariant every other, count in counts { count.int() == 0 or ints(held)[done..].has(other) }

      counts[rank.int()] = N.of_int(0)
    }
  }
}
