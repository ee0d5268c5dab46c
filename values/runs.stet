// A run is a list of different values, least first. Runs are made and united in pieces that fit a
// core's cache, since comparing two texts from elsewhere in memory takes several times as long.
import parallel
import ../numbers { Width, zeros }
import ./search { count_below_each }

// Returns a run of the values at these positions. Each gets an id, which is `first_id` plus its
// position in the run. The values are copied, so that a run's texts lie side by side in memory.
pub fn make_run<V: Owned + Copy + Ordered, N: Width>(
  values: [V],
  take positions: List<u32>,
  first_id: Int,
  edit ids: [N],
) -> List<V> {
  positions.sort_by(at => values[at])
  var run = List<V>()
  run.reserve_exact(positions.size)
  for turn, at in positions {
    if turn == 0 or values[at] != values[positions[turn - 1]] { run.push(values[at]) }
    ids[at] = N.of_int(first_id + run.size - 1)
  }

  run.shrink_to_fit()
  run
}

// With more piles than this, each would have only a sliver of each run.
const most_piles = 512

// Returns a run of all the runs' values, and where in it each run's values went. The runs are cut
// at the same values, into piles of about `pile_size` that are sorted on all cores.
pub fn unite<V: Owned + Copy + Ordered, N: Width>(
  take runs: List<List<V>>,
  pile_size: Int,
) -> (List<V>, List<List<N>>) {
  require pile_size > 0

  dividers = choose_dividers(runs, pile_size)
  cuts = parallel.map(runs, run => cut(run, dividers))
  var piles = parallel.filled_by(dividers.size + 1, pile => Pile<V, N>.new(runs, cuts, pile))
  runs.parallel_each((_, edit run) => { run = [] })

  var united = List<V>(), firsts = List<Int>()
  united.reserve_exact(piles.sum(pile => pile.run.size))
  for edit pile in piles {
    firsts.push(united.size)
    united.append(pile.run.take())
  }

  moves = parallel.filled_by(runs.size, run => {
    var positions = List<N>()
    positions.reserve_exact(cuts[run][piles.size])
    for number, pile in piles {
      for at in pile.positions[pile.bounds[run]..pile.bounds[run + 1]] {
        positions.push(N.of_int(firsts[number] + at.int()))
      }
    }

    positions
  })

  (united, moves)
}

// Returns values that divide the runs into piles of about the same size, least first.
fn choose_dividers<V: Owned + Copy + Ordered>(runs: [List<V>], pile_size: Int) -> List<V> {
  total = runs.sum(run => run.size)
  piles = min(total / pile_size, most_piles)
  if piles < 2 { return [] }

  // Runs tend to be alike, so the sample mustn't take the same positions from each.
  gap = max(total / (8 * piles), 1)
  var sample = List<V>()
  for number, run in runs {
    for at in number * 7919 % gap..run.size by gap { sample.push(run[at]) }
  }

  sample.sort()
  List.filled_by(min(piles - 1, sample.size), pile => sample[(pile + 1) * sample.size / piles])
}

// Returns where each pile's piece of the run starts, and then where the last one ends.
fn cut<V: Owned + Ordered>(run: [V], dividers: [V]) -> List<Int> {
  var cuts: List<Int> = [0]
  count_below_each(run, dividers, (_, below) => cuts.push(below))
  cuts.push(run.size)
  cuts
}

// All the runs' values between two dividers.
type Pile<V: Owned + Copy + Ordered, N: Width> {
  run: List<V>,
  // Where in `run` each value went, piece by piece.
  positions: List<N>,
  // Where each piece starts in `positions`, and then where the last one ends.
  bounds: List<Int>,
}

fn Pile.new(runs: [List<V>], cuts: [List<Int>], pile: Int) -> Pile<V, N> {
  var values = List<read V>(), bounds: List<Int> = [0]
  values.reserve_exact(cuts.sum(run_cuts => run_cuts[pile + 1] - run_cuts[pile]))
  for number, source in runs {
    for value in source[cuts[number][pile]..cuts[number][pile + 1]] { values.push(value) }
    bounds.push(values.size)
  }

  // std's fast sort for texts is only chosen if the key is a V, and has no call in it.
  var turns = List.filled_by(values.size, turn => Int(turn))
  turns.sort_by<V>(turn => values[turn])

  var run = List<V>(), positions = zeros<N>(values.size)
  for turn in turns {
    value = values[turn]
    if run.is_empty() or run[run.size - 1] != value { run.push(value) }
    positions[turn] = N.of_int(run.size - 1)
  }

  Pile { run, positions, bounds }
}
