// How a list of entries relates to the copies that it stands for.
part of weighed

pub proof fn one_more_entry(entries: [Weighed], at: Int) {
  require 0 <= at < entries.size
  claim spelled_out(entries[..at + 1])
    == spelled_out(entries[..at]) + copies(entries[at].rank, entries[at].weight)
  claim spelled_out(entries[..at + 1]).size <= spelled_out(entries).size
}

proof fn size_is_total(entries: [Weighed], weights: [Int]) {
  require entries.size == weights.size,
    every at, entry in entries { entry.weight == weights[at] > 0 }
  decreases entries.size
  claim spelled_out(entries).size == weights.sum()

  last = entries.size - 1
  if last >= 0 { size_is_total(entries[..last], weights[..last]) }
}

proof fn copies_count_once(ranks: [Int], rank: Int, weight: Int) {
  require weight > 0
  decreases weight
  claim distinct_count(ranks + copies(rank, weight)) == distinct_count(ranks + [rank])

  if weight > 1 { copies_count_once(ranks, rank, weight - 1) }
}

// Which ranks occur doesn't depend on what they weigh.
pub proof fn weights_are_ignored(entries: [Weighed], ranks: [Int]) {
  require entries.size == ranks.size
  require every at, entry in entries { entry.rank == ranks[at] and entry.weight > 0 }
  decreases entries.size
  claim every rank: Int { spelled_out(entries).has(rank) == ranks.has(rank) }
  claim distinct_count(spelled_out(entries)) == distinct_count(ranks)

  last = entries.size - 1
  if last < 0 { return }
  weights_are_ignored(entries[..last], ranks[..last])
  copies_count_once(spelled_out(entries[..last]), ranks[last], entries[last].weight)
}

pub proof fn even_weights_change_nothing(entries: [Weighed], ranks: [Int]) {
  require entries.size == ranks.size
  require every at, entry in entries { entry.rank == ranks[at] and entry.weight == 1 }
  decreases entries.size
  claim spelled_out(entries) == ranks

  last = entries.size - 1
  if last < 0 { return }
  even_weights_change_nothing(entries[..last], ranks[..last])
}
