// Why piles that are sorted apart from each other make one run.
part of runs

pub spec fn total_size<V: Exact>(runs: [List<V>]) -> Int {
  claim result >= 0

  runs.sum(run => run.size)
}

// How many of the runs' values go in the piles before this one.
spec fn size_before(pile: Int, cuts: [List<Int>]) -> Int {
  cuts.sum(run_cuts => run_cuts.get(pile) else 0)
}

proof fn piles_add_up<V: Exact + Ordered>(
  runs: [List<V>],
  dividers: [V],
  cuts: [List<Int>],
  pile: Int,
) {
  require are_cuts(runs, dividers, cuts), 0 <= pile <= dividers.size
  decreases runs.size
  claim 0 <= size_before(pile, cuts) <= size_before(pile + 1, cuts) <= total_size(runs)

  if runs.size > 0 {
    piles_add_up(runs[..runs.size - 1], dividers, cuts[..runs.size - 1], pile)
  }
}

// `cuts` has where each of `count` pieces of a list starts, and then its size.
spec fn is_cut_into(count: Int, size: Int, cuts: [Int]) -> Bool {
  count >= 0
    and cuts.size == count + 1
    and cuts[0] == 0
    and cuts[count] == size
    and cuts.sorted((a, b) => a < b)
}

spec fn is_cut_at<V: Exact + Ordered>(dividers: [V], run: [V], cuts: [Int]) -> Bool {
  is_cut_into(dividers.size + 1, run.size, cuts)
    and every at, divider in dividers { is_split(run, divider, cuts[at + 1]) }
}

spec fn are_cuts<V: Exact + Ordered>(runs: [List<V>], dividers: [V], cuts: [List<Int>]) -> Bool {
  has_no_nan(dividers)
    and cuts.size == runs.size
    and every number, run in runs { is_rising(run) and is_cut_at(dividers, run, cuts[number]) }
}

// The values of one run that go in one pile.
spec fn piece<V: Exact>(runs: [List<V>], cuts: [List<Int>], run: Int, pile: Int) -> [V] {
  require 0 <= run < runs.size, cuts.size == runs.size, 0 <= pile < cuts[run].size - 1
  require 0 <= cuts[run][pile] <= cuts[run][pile + 1] <= runs[run].size

  runs[run][cuts[run][pile]..cuts[run][pile + 1]]
}

// Whether the values belong in this pile.
spec fn are_between<V: Exact + Ordered>(values: [V], dividers: [V], pile: Int) -> Bool {
  0 <= pile <= dividers.size and every value in values {
    (pile == 0 or dividers[pile - 1] <= value) and (pile == dividers.size or value < dividers[pile])
  }
}

spec fn is_part<V: Exact>(part: [V], whole: [V], first: Int) -> Bool {
  0 <= first
    and first + part.size <= whole.size
    and every at, value in part { identical(whole[first + at], value) }
}

spec fn Pile.has_positions_of(self, other: Pile<V, N>) -> Bool {
  identical(@positions, other.positions) and @bounds == other.bounds
}

// Whether a pile's positions for this run say where `whole` has its values, counting from `first`.
spec fn has_piece<V: Exact + Equal, N: Width>(
  positions: [N],
  bounds: [Int],
  run: Int,
  values: [V],
  whole: [V],
  first: Int,
) -> Bool {
  0 <= run < bounds.size - 1
    and 0 <= bounds[run]
    and bounds[run] + values.size == bounds[run + 1] <= positions.size
    and every at, value in values {
      has_at(whole, first + positions[bounds[run] + at].int(), value)
    }
}

proof fn cuts_are_in_order<V: Exact + Ordered>(dividers: [V], run: [V], cuts: [Int]) {
  require is_ascending(dividers),
    cuts.size == dividers.size + 2,
    cuts[0] == 0,
    cuts[cuts.size - 1] == run.size
  require every at, divider in dividers { is_split(run, divider, cuts[at + 1]) }
  claim cuts.sorted((a, b) => a < b)

  prove every later in 1..cuts.size - 1 {
    every earlier in 1..later {
      cuts[later] == run.size or not run[cuts[later]] < dividers[earlier - 1]
    }
  }
}

proof fn piece_is_between<V: Exact + Ordered>(
  runs: [List<V>],
  dividers: [V],
  cuts: [List<Int>],
  run: Int,
  pile: Int,
) {
  require are_cuts(runs, dividers, cuts), 0 <= run < runs.size, 0 <= pile <= dividers.size
  claim has_no_nan(piece(runs, cuts, run, pile))
    and are_between(piece(runs, cuts, run, pile), dividers, pile)
}

proof fn piece_is_joined<V: Exact + Equal, N: Width>(
  positions: [N],
  same: [N],
  bounds: [Int],
  run: Int,
  values: [V],
  part: [V],
  whole: [V],
  first: Int,
) {
  require has_piece(positions, bounds, run, values, part, 0),
    is_part(part, whole, first),
    identical(positions, same)
  claim has_piece(same, bounds, run, values, whole, first)
}

// Whether the values belong in the piles before this one.
spec fn are_before<V: Exact + Ordered>(values: [V], dividers: [V], pile: Int) -> Bool {
  every value in values {
    pile > dividers.size or (pile > 0 and value < dividers[pile - 1])
  }
}

proof fn pile_goes_last<V: Exact + Ordered>(united: [V], run: [V], dividers: [V], pile: Int) {
  require is_ascending(dividers), is_rising(united), are_before(united, dividers, pile)
  require is_rising(run), are_between(run, dividers, pile)
  claim is_rising(united + run) and are_before(united + run, dividers, pile + 1)
}

proof fn greater_value_goes_last<V: Exact + Ordered>(run: [V], value: V) {
  require is_rising(run), value == value, run.is_empty() or not value < run[run.size - 1]
  claim if run.is_empty() or run[run.size - 1] != value { is_rising(run + [value]) }
}
