// Picks some of a row's places, to make a shorter row of just those.

pub type Selection {
  // The places that are kept, in order.
  pub readonly places: List<Int>,
  // For each place, and then for the row's end, how many of those before it are kept.
  pub readonly counts: List<Int>,
}
  claim @counts.first() == 0 and @counts.last() == @places.size and are_counts(@counts, @places)

spec fn are_counts(counts: [Int], places: [Int]) -> Bool {
  (every count in counts { 0 <= count <= places.size })
    and (every later in 0..counts.size {
      every at in 0..later { counts[at] <= counts[later] }
    })
    and every at, place in places {
      0 <= place < counts.size - 1 and counts[place] == at and counts[place + 1] == at + 1
    }
}

pub spec fn Selection.is_for(self, weights: [Int]) -> Bool {
  @counts.size == weights.size + 1 and every place, weight in weights {
    @counts[place + 1] == @counts[place] + Int(weight > 0)
      and (weight <= 0 or @places.get(@counts[place]) == place)
  }
}

// Keeps the places that weigh something.
pub fn Selection.new(weights: [Int]) -> Selection {
  claim result.is_for(weights)

  var places = List<Int>(), counts: List<Int> = [0]
  counts.reserve_exact(weights.size)
  for place, weight in weights {
    if weight > 0 { places.push(place) }
    counts.push(places.size)
  }

  Selection { places, counts }
}

// Returns the weights of the places that are kept, given those that it was made from.
pub fn Selection.pick(self, weights: [Int]) -> List<Int> {
  require @counts.size == weights.size + 1
  claim never panics
  claim result == @places.map(place => weights[place])
  claim if @is_for(weights) and weights.all(weight => weight >= 0) {
    result.sum() == weights.sum()
  } by {
    @total_is_kept(weights, weights.size)
  }

  @places.map(place => weights[place])
}

proof fn Selection.total_is_kept(self, weights: [Int], end: Int) {
  require @is_for(weights), 0 <= end <= weights.size, every weight in weights { weight >= 0 }
  decreases end
  claim @places[..@counts[end]].map(place => weights[place]).sum() == weights[..end].sum()

  if end > 0 { @total_is_kept(weights, end - 1) }
}
