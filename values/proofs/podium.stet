// Why the contenders, once they're sorted and trimmed, are the top ranks.
part of podium

// The contenders are just the ranks that beat the cut, and none is dropped until there are k.
spec fn are_contenders(contenders: [Int], weights: [Int], cut: Lead, k: Int) -> Bool {
  contenders.all_distinct(rank => rank)
    and (every rank in contenders { 0 <= rank < weights.size })
    and (every rank, weight in weights { contenders.has(rank) == beats(weight, rank, cut) })
    and (cut == Lead {} or (cut.count > 0 and contenders.size >= k))
}

spec fn Podium.is_trimmed(self) -> Bool {
  @contenders.size <= @k and every later in 0..@contenders.size {
    every at in 0..later { is_ahead(@added, @contenders[at], @contenders[later]) }
  }
}

proof fn Podium.contenders_are_top(self) {
  require @is_trimmed()
  claim are_top(@added, @k, @contenders)
}
