// Keeps track of the k heaviest ranks.
//
// Weights only grow, so a rank that has been cut from the list can only come back when it's added
// to. The rest are never looked at.
import ./answers { are_top, copies, is_ahead, occurrences }
import ./leader { Lead, are_counts }
import ./summary { Summary }
import ./weighed { Weighed, can_weigh, one_more_entry, spelled_out }

part proofs/podium

pub type Natural = Int where it >= 0

pub type Podium {
  k: Natural,
  weights: List<Int>,
  // The ranks that beat the cut, in no particular order.
  contenders: List<Int> = [],
  // The best rank that has been dropped, with the weight that it had then.
  cut: Lead = Lead {},
  added: ProofOnly<List<Int>> = proof_only([]),
}
  claim are_counts(@weights, @added) and are_contenders(@contenders, @weights, @cut, @k)

// A tie goes to the lesser value.
inline fn beats(weight: Int, rank: Int, other: Lead) -> Bool {
  weight > other.count or (weight == other.count and rank < other.rank)
}

pub spec fn are_leads(ranks: [Int], k: Int, leads: [Lead]) -> Bool {
  are_top(ranks, k, leads.map(lead => lead.rank))
    and every lead in leads { lead.count == occurrences(ranks, lead.rank) }
}

pub Podium is Summary {
  spec fn held_for(entries: [Weighed]) -> [Int] { spelled_out(entries) }

  spec fn can_add(entries: [Weighed], count: Int, held: Int) -> Bool {
    can_weigh(entries, count, held)
  }

  spec fn held(self) -> [Int] { @added }
  spec fn rank_count(self) -> Int { @weights.size }
  spec fn question(self) -> Natural { @k }

  spec fn is_right(k: Natural, ranks: [Int], answer: List<Lead>) -> Bool {
    are_leads(ranks, k, answer)
  }

  fn empty(rank_count: Size, k: Natural) -> Podium {
    Podium { k, weights: List.filled(rank_count, 0) }
  }

  fn blank() -> List<Lead> { [] }

  fn add(edit self, entries: [Weighed]) -> List<Lead> {
    for done, entry in entries {
      invariant @added == old @added + spelled_out(entries[..done])

      proof one_more_entry(entries, done)
      @add_one(entry)

      // Trimming at twice k keeps each sort short, and still costs only log k for each contender.
      if @contenders.size / 2 > @k { @trim() }
    }

    @trim()
    proof @contenders_are_top()
    @contenders.map(rank => Lead { rank, count: @weights[rank] })
  }

  fn clear(edit self, held: [Weighed]) {
    for done, entry in held {
      invariant every rank, weight in @weights {
        weight == 0 or any later in held[done..] { later.rank == rank }
      }

      @weights[entry.rank] = 0
    }

    @contenders.clear()
    (@cut, @added) = (Lead {}, proof_only([]))
  }
}

inline fn Podium.add_one(edit self, entry: Weighed) {
  proved require 0 <= entry.rank < @weights.size, 0 < entry.weight <= Int.max_value() - @added.size
  claim never panics
  claim @added == old @added + copies(entry.rank, entry.weight)
  claim @k == old @k and @weights.size == old @weights.size

  before = @weights[entry.rank]
  after = before + entry.weight
  @weights[entry.rank] = after
  if beats(after, entry.rank, @cut) and not beats(before, entry.rank, @cut) {
    @contenders.push(entry.rank)
  }

  @added = proof_only(@added + copies(entry.rank, entry.weight))
}

// Puts the contenders in order, and drops all but the first k.
fn Podium.trim(edit self) {
  claim never panics
  claim @is_trimmed() and @added == old @added and @k == old @k and @weights == old @weights

  @contenders.sort_with((a, b) => beats(@weights[a], a, Lead { rank: b, count: @weights[b] }))
  if @contenders.get(@k) is some(rank) {
    @cut = Lead { rank, count: @weights[rank] }
    @contenders.truncate(@k)
  }
}
