// A run is a list of different values, least first. Runs are made and united in pieces that fit a
// core's cache, since comparing two texts from elsewhere in memory takes several times as long.
import parallel
import ../numbers { Width, zeros }
import ./search { count_below_each, is_ascending, is_split }

part proofs/runs

pub spec fn has_no_nan<V: Exact + Equal>(values: [V]) -> Bool {
  every value in values { value == value }
}

pub spec fn is_rising<V: Exact + Ordered>(values: [V]) -> Bool {
  has_no_nan(values) and every later in 0..values.size {
    every earlier in 0..later { values[earlier] < values[later] }
  }
}

// Whether the run has `value` at this position.
pub spec fn has_at<V: Exact + Equal>(run: [V], at: Int, value: V) -> Bool {
  0 <= at < run.size and run[at] == value
}

// Whether the run has each of the values where `positions` says.
pub spec fn has_each<V: Exact + Equal, N: Width>(run: [V], positions: [N], values: [V]) -> Bool {
  positions.size == values.size
    and every at, position in positions { has_at(run, position.int(), values[at]) }
}

// Returns a run of the values at these positions. Each gets an id, which is `first_id` plus its
// position in the run. The values are copied, so that a run's texts lie side by side in memory.
internal fn make_run<V: Owned + Copy + Ordered, N: Width>(
  values: [V],
  take positions: List<u32>,
  first_id: Int,
  edit ids: [N],
) -> List<V> {
  spec chosen = old positions

  proved require has_no_nan(values),
    ids.size == values.size,
    every at in positions { at < values.size }
  proved require 0 <= first_id and first_id + positions.size <= min(N.most(), Size.max_items())
  claim never panics
  claim is_rising(result) and result.size <= chosen.size and ids.size == values.size
  claim every at in chosen { has_at(result, ids[at].int() - first_id, values[at]) }
  claim every at, id in ids {
    id.int() == (old ids)[at].int() or any other in chosen { other == at }
  }

  positions.sort_by(at => values[at])
  var run = List<V>()
  run.reserve_exact(positions.size)
  for turn, at in positions {
    invariant is_rising(run) and run.size <= turn
    invariant turn == 0 or has_at(run, run.size - 1, values[positions[turn - 1]])
    invariant every done in 0..turn {
      has_at(run, ids[positions[done]].int() - first_id, values[positions[done]])
    }

    // The sort leaves no value less than the one before it, so one that differs is greater.
    prove turn == 0 or not values[at] < values[positions[turn - 1]]
    proof greater_value_goes_last(run, values[at])
    if turn == 0 or values[at] != values[positions[turn - 1]] { run.push(values[at]) }
    ids[at] = N.of_int(first_id + run.size - 1)
  }

  run.shrink_to_fit()
  run
}

// With more piles than this, each would have only a sliver of each run.
const most_piles = 512

// Returns a run of all the runs' values, and where in it each run's values went. The runs are cut
// at the same values, into piles of about `pile_size` that are sorted on all cores.
internal fn unite<V: Owned + Copy + Ordered, N: Width>(
  take runs: List<List<V>>,
  pile_size: Int,
) -> (List<V>, List<List<N>>) {
  spec given = old runs

  require pile_size > 0
  proved require every run in runs { is_rising(run) }
  proved require total_size(runs) <= min(N.most(), Size.max_items())
  claim terminates
  claim never panics
  claim is_rising(result.0) and result.0.size <= total_size(given) and result.1.size == given.size
  claim every number, run in given { has_each(result.0, result.1[number], run) }

  dividers = choose_dividers(runs, pile_size)

  // With `parallel.map` here, a program that imports the package can't prove its claims.
  cuts = parallel.filled_by(runs.size, run => cut(runs[run], dividers))
  prove are_cuts(runs, dividers, cuts)
  prove every pile in 0..=dividers.size {
    0 <= size_before(pile, cuts) <= size_before(pile + 1, cuts) <= total_size(given)
  } by {
    piles_add_up(given, dividers, cuts, pile)
  }

  var piles =
    parallel.filled_by(dividers.size + 1, pile => Pile<V, N>.new(runs, cuts, pile, dividers))
  runs.parallel_each((_, edit run) => { run = [] })

  spec made = piles
  prove every count in 0..=piles.size {
    piles[..count].sum(pile => pile.run.size) <= size_before(count, cuts) - size_before(0, cuts)
  }

  // Only an importer's proof needs some of the steps from here on (slow/claiming_caller.sh).
  prove runs.size == given.size
  (united, firsts) = join(edit piles, dividers)
  prove is_rising(united)
  prove united.size <= total_size(given)
  prove every number, pile in piles {
    every run in 0..given.size {
      has_piece(
        pile.positions,
        pile.bounds,
        run,
        piece(given, cuts, run, number),
        united,
        firsts[number],
      )
    }
  } by {
    piece_is_joined(
      made[number].positions,
      pile.positions,
      pile.bounds,
      run,
      piece(given, cuts, run, number),
      made[number].run,
      united,
      firsts[number],
    )
  }

  sources: ProofOnly<List<List<V>>> = proof_only(given)
  moves =
    parallel.filled_by(runs.size, run => moves_of(run, piles, firsts, cuts[run], sources, united))
  prove moves.size == given.size
  prove is_rising(united)
  prove every number, run in given { has_each(united, moves[number], run) }
  (united, moves)
}

// Takes the piles' runs, and returns them end to end, and where each one starts.
fn join<V: Owned + Copy + Ordered, N: Width>(
  edit piles: [Pile<V, N>],
  _dividers: [V],
) -> (List<V>, List<Int>) {
  spec dividers = _dividers
  spec given = old piles

  proved require piles.size == dividers.size + 1, is_ascending(dividers)
  proved require every number, pile in piles {
    is_rising(pile.run) and are_between(pile.run, dividers, number)
  }

  proved require piles.sum(pile => pile.run.size) <= Size.max_items()
  claim never panics
  claim result.0.size == given.sum(pile => pile.run.size)
  claim is_rising(result.0) and piles.size == given.size and result.1.size == given.size
  claim every number, pile in given {
    is_part(pile.run, result.0, result.1[number]) and pile.has_positions_of(piles[number])
  }

  var united = List<V>(), firsts = List<Int>()
  united.reserve_exact(piles.sum(pile => pile.run.size))
  for number, edit pile in piles {
    // The piles so far make a run.
    invariant firsts.size == number and is_rising(united)

    // All of its values are below this pile's divider.
    invariant are_before(united, dividers, number)

    // A divider lies between this pile and all those before it.
    proof pile_goes_last(united, pile.run, dividers, number)
    firsts.push(united.size)
    united.append(pile.run.take())
  }

  (united, firsts)
}

// Returns where in the united run each of one run's values went.
inline fn moves_of<V: Owned + Copy + Ordered, N: Width>(
  run: Int,
  piles: [Pile<V, N>],
  firsts: [Int],
  cuts: [Int],
  runs: ProofOnly<List<List<V>>>,
  united: [V],
) -> List<N> {
  spec values = runs[run]

  proved require 0 <= run < runs.size
  proved require firsts.size == piles.size, is_cut_into(piles.size, values.size, cuts)
  proved require every number, pile in piles {
    has_piece(
      pile.positions,
      pile.bounds,
      run,
      values[cuts[number]..cuts[number + 1]],
      united,
      firsts[number],
    )
  }

  proved require united.size <= N.most(), values.size <= Size.max_items()
  claim never panics
  claim has_each(united, result, values)

  var positions = List<N>()
  positions.reserve_exact(cuts[piles.size])
  for number, pile in piles {
    invariant positions.size == cuts[number]
      and has_each(united, positions, values[..positions.size])

    for done, at in pile.positions[pile.bounds[run]..pile.bounds[run + 1]] {
      invariant positions.size == cuts[number] + done
        and has_each(united, positions, values[..positions.size])

      positions.push(N.of_int(firsts[number] + at.int()))
    }
  }

  positions
}

// Returns values that divide the runs into piles of about the same size, least first.
fn choose_dividers<V: Owned + Copy + Ordered>(runs: [List<V>], pile_size: Int) -> List<V> {
  proved require every run in runs { has_no_nan(run) }
  proved require total_size(runs) <= Size.max_items(), pile_size > 0
  claim never panics
  claim result.size < most_piles and has_no_nan(result) and is_ascending(result)

  total = runs.sum(run => run.size)
  piles = min(total / pile_size, most_piles)
  if piles < 2 { return [] }

  // Runs tend to be alike, so the sample mustn't take the same positions from each.
  gap = max(total / (8 * piles), 1)
  var sample = List<V>()
  for number, run in runs {
    invariant has_no_nan(sample)

    for at in number * 7919 % gap..run.size by gap {
      invariant has_no_nan(sample)

      sample.push(run[at])
    }
  }

  sample.sort()
  prove has_no_nan(sample) and is_ascending(sample)
  prove every later in 0..piles {
    every earlier in 0..later {
      (earlier + 1) * sample.size / piles <= (later + 1) * sample.size / piles
    }
  }

  List.filled_by(min(piles - 1, sample.size), pile => sample[(pile + 1) * sample.size / piles])
}

// Returns where each pile's piece of the run starts, and then where the last one ends.
fn cut<V: Owned + Ordered>(run: [V], dividers: [V]) -> List<Int> {
  proved require is_rising(run), is_ascending(dividers)
  claim is_cut_at(dividers, run, result)

  var cuts: List<Int> = [0]
  count_below_each(run, dividers, (at, below) => {
    invariant cuts.size == at + 1 and cuts[0] == 0
    invariant every done in 0..at { is_split(run, dividers[done], cuts[done + 1]) }

    cuts.push(below)
  })

  cuts.push(run.size)
  proof cuts_are_in_order(dividers, run, cuts)
  cuts
}

// All the runs' values between two dividers.
type Pile<V: Owned + Copy + Ordered, N: Width> {
  run: List<V>,
  // Where in `run` each value went, piece by piece.
  positions: List<N>,
  // Where each piece starts in `positions`, and then where the last one ends.
  bounds: List<Int>,
}

fn Pile.new(runs: [List<V>], cuts: [List<Int>], pile: Int, _dividers: [V]) -> Pile<V, N> {
  spec dividers = _dividers

  proved require are_cuts(runs, dividers, cuts), 0 <= pile <= dividers.size
  proved require size_before(pile + 1, cuts) - size_before(pile, cuts)
    <= min(N.most(), Size.max_items())
  claim never panics
  claim result.run.size <= size_before(pile + 1, cuts) - size_before(pile, cuts)
  claim is_rising(result.run) and are_between(result.run, dividers, pile)
  claim every run in 0..runs.size {
    has_piece(result.positions, result.bounds, run, piece(runs, cuts, run, pile), result.run, 0)
  }

  var values = List<read V>(), bounds: List<Int> = [0]
  prove every run_cuts in cuts { 0 <= run_cuts[pile] <= run_cuts[pile + 1] }
  prove cuts.sum(run_cuts => run_cuts[pile + 1] - run_cuts[pile])
    == size_before(pile + 1, cuts) - size_before(pile, cuts)
  values.reserve_exact(cuts.sum(run_cuts => run_cuts[pile + 1] - run_cuts[pile]))
  spec var all = List<V>()
  for number, source in runs {
    invariant bounds.size == number + 1 and bounds[number] == all.size == values.size
    invariant every at, value in values { identical(value, all[at]) }
    invariant all.size == size_before(pile + 1, cuts[..number]) - size_before(pile, cuts[..number])
    invariant has_no_nan(all) and are_between(all, dividers, pile)
    invariant every run in 0..number {
      is_part(piece(runs, cuts, run, pile), all, bounds[run])
        and bounds[run + 1] == bounds[run] + piece(runs, cuts, run, pile).size
    }

    proof piece_is_between(runs, dividers, cuts, number, pile)
    spec all = all + piece(runs, cuts, number, pile)
    for done, value in source[cuts[number][pile]..cuts[number][pile + 1]] {
      invariant values.size == bounds[number] + done
        and every at, other in values { identical(other, all[at]) }

      values.push(value)
    }

    bounds.push(values.size)
  }

  turns = in_order(values)
  prove turns.size == values.size <= N.most() and every turn in turns { 0 <= turn < values.size }
  var run = List<V>(), positions = zeros<N>(values.size)
  for done, turn in turns {
    invariant is_rising(run) and run.size <= done and are_between(run, dividers, pile)
    invariant if done == 0 {
      run.is_empty()
    } else {
      has_at(run, run.size - 1, all[turns[done - 1]])
    }

    invariant every earlier in turns[..done] { has_at(run, positions[earlier].int(), all[earlier]) }

    value = values[turn]
    prove done == 0 or not value < values[turns[done - 1]]
    prove done == 0 or not all[turn] < all[turns[done - 1]]
    prove done == 0 or not all[turn] < run[run.size - 1]
    prove all[turn] == all[turn]
    prove done == 0 or (run[run.size - 1] == value) == (run[run.size - 1] == all[turn])
    proof greater_value_goes_last(run, all[turn])
    if run.is_empty() or run[run.size - 1] != value { run.push(value) }
    positions[turn] = N.of_int(run.size - 1)
  }

  prove has_each(run, positions, all)
  Pile { run, positions, bounds }
}

// Returns the values' positions, that of the least value first.
fn in_order<V: Owned + Copy + Ordered>(values: [read V]) -> List<Int> {
  proved require every value in values { value == value }
  claim never panics
  claim result.size == values.size and every turn in result { 0 <= turn < values.size }
  claim every turn in 0..values.size { result.has(turn) }
  claim every at in 1..result.size { not values[result[at]] < values[result[at - 1]] }

  // std's fast sort for texts is only chosen if the key is a V, and has no call in it.
  var turns = List.filled_by(values.size, turn => Int(turn))
  turns.sort_by<V>(turn => values[turn])
  turns
}
