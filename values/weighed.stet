// Ranks that have weights. To a proof, each is as many copies of its rank as it weighs.
import ./answers { copies, distinct_count }
import ./ranking { Ranking }

part proofs/weighed

pub data Weighed { rank: Int, weight: Int }

pub spec fn spelled_out(entries: [Weighed]) -> [Int] {
  claim every rank in result {
    any entry in entries { entry.rank == rank }
  }

  entries.flat_map(entry => copies(entry.rank, entry.weight))
}

// Whether these are ranks, and their weight fits an Int, on top of what's held already.
pub spec fn can_weigh(entries: [Weighed], rank_count: Int, held_weight: Int) -> Bool {
  held_weight + spelled_out(entries).size <= Int.max_value()
    and every entry in entries { 0 <= entry.rank < rank_count and entry.weight > 0 }
}

// An entry for each place of a plan.
pub type WeighedRow { pub readonly entries: List<Weighed>, pub readonly rank_count: Size }
  claim can_weigh(@entries, @rank_count, 0)

// Gives each rank the weight at its position.
pub fn WeighedRow.new<V: Owned + Copy + Ordered>(
  ranking: Ranking<V>,
  weights: [Int],
) -> WeighedRow {
  require weights.size == ranking.ranks.size(), every weight in weights { weight > 0 }
  require weights.sum() <= Int.max_value()
  claim result.rank_count == ranking.distinct.size and result.entries.size == weights.size
  claim every at, entry in result.entries {
    entry.rank == ranking.ranks.ints()[at] and entry.weight == weights[at]
  }

  ranks = ranking.ranks
  entries = List.filled_by(ranks.size(), at => Weighed { rank: ranks.get(at), weight: weights[at] })
  proof size_is_total(entries, weights)
  WeighedRow { entries, rank_count: ranking.distinct.size }
}

// Gives each rank the weight 1.
pub fn WeighedRow.even<V: Owned + Copy + Ordered>(ranking: Ranking<V>) -> WeighedRow {
  claim result.rank_count == ranking.distinct.size
  claim result.entries == ranking.ranks.ints().map(rank => Weighed { rank, weight: 1 })

  ranks = ranking.ranks
  entries = List.filled_by(ranks.size(), at => Weighed { rank: ranks.get(at), weight: 1 })
  proof even_weights_change_nothing(entries, ranks.ints())
  WeighedRow { entries, rank_count: ranking.distinct.size }
}
