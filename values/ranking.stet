// Numbers values by their order, so that queries count and compare small integers, whatever the
// values' type is.
//
// Values can only be compared, so they can't be hashed. They're taken a chunk at a time, on all
// cores. While a few known values make up most of a chunk, those are found by binary search. The
// rest of the chunk is sorted into a run, and now and then the runs are united with what's known.
import parallel
import ../numbers { Numbers, Width, narrow_limit, zeros }
import ./runs { is_rising, make_run, unite }
import ./search { count_below_each }

pub type Ranking<V: Owned + Copy + Ordered> {
  // Each value once, least first. A value's position here is its rank.
  pub readonly distinct: Frozen<List<V>>,
  // The rank of each value that was given.
  pub readonly ranks: Numbers,
}
  tested claim every rank in @ranks.list() { 0 <= rank < @distinct.size }
  tested claim is_rising(@distinct)

pub type Positive = Int where 1 <= it <= 1 << 24

// How the work is divided. These change only the speed, and tests make them tiny.
pub data Tuning {
  // A chunk or a pile of short texts fits a core's cache.
  chunk: Positive = 1 << 14,
  pile: Positive = 1 << 13,
  chunks_per_batch: Int where 1 <= it <= 64 = 16,
  // With more known values than this, searching them costs more than sorting.
  most_searched: Int = 1 << 17,
  // With this many items, ranks take 64 bits.
  least_wide: Int where it <= narrow_limit = narrow_limit,
}

// The value of the item at this position is or contains a NaN.
pub data Unranked { at: Int }

// Ranks each item's value. `value_of` is called once for each item, in order, on this thread.
pub fn Ranking.new<V: Owned + Copy + Ordered, T>(
  items: [T],
  value_of: fn(T) -> V,
  tuning: Tuning = Tuning {},
) -> Ranking<V> fails Unranked {
  tested claim fails == any item in items { value_of(item) != value_of(item) }
  tested claim if succeeds {
    result.ranks.list().size == items.size
      and every at, rank in result.ranks.list() { result.distinct[rank] == value_of(items[at]) }
  }

  if items.size < tuning.least_wide {
    (distinct, ranks) = rank_all<T, V, u32>(items, value_of, tuning)
    Ranking { distinct: Frozen.of(distinct), ranks: :narrow(ranks) }
  } else {
    (distinct, ranks) = rank_all<T, V, Int>(items, value_of, tuning)
    Ranking { distinct: Frozen.of(distinct), ranks: :wide(ranks) }
  }
}

fn rank_all<T, V: Owned + Copy + Ordered, N: Width>(
  items: [T],
  value_of: fn(T) -> V,
  tuning: Tuning,
) -> (List<V>, List<N>) fails Unranked {
  var ranks = zeros<N>(items.size)
  if items.size <= tuning.chunk {
    values = items.map(value_of)
    refuse_nan(values, 0)
    distinct = make_run(values, every_position(values), 0, edit ranks)
    return (distinct, ranks)
  }

  var ranker = Ranker<V, N> { tuning }, batch = List<V>()
  batch_size = tuning.chunk * tuning.chunks_per_batch
  for start in 0..items.size by batch_size {
    end = min(start + batch_size, items.size)
    refill(edit batch, items[start..end], value_of)
    ranker.add(batch, start, edit ranks[start..end])
    if end == items.size or ranker.has_enough_runs() { ranker.end_round(edit ranks[..end]) }
  }

  ranker.update_earlier_rounds(edit ranks)
  (take ranker.known, ranks)
}

// The first of these values belongs to the item at `start`.
fn refuse_nan<V: Owned + Ordered>(values: [V], start: Int) fails Unranked {
  if values.find_where(value => value != value) is some(at) { fail Unranked { at: start + at } }
}

fn every_position<V: Owned>(chunk: [V]) -> List<u32> { List.filled_by(chunk.size, at => u32(at)) }

// The old values are replaced one by one, so that each new one can reuse memory that's in the
// cache.
fn refill<T, V: Owned>(edit batch: List<V>, items: [T], value_of: fn(T) -> V) {
  batch.truncate(items.size)
  for at, edit value in batch { value = value_of(items[at]) }
  batch.reserve_exact(items.size - batch.size)
  for item in items[batch.size..] { batch.push(value_of(item)) }
}

// A round is the chunks whose runs are united at once. Until it ends, an item has an id in place of
// a rank. That's its value's position in `known`, or else in what `known` and its chunk's run would
// be if they were joined end to end.
type Ranker<V: Owned + Copy + Ordered, N: Width> {
  tuning: Tuning,
  known: List<V> = [],
  // One for each chunk of this round, and their total size.
  runs: List<List<V>> = [],
  waiting: Int = 0,
  rounds: List<Round<N>> = [],
}

// The items of a round that has ended, and where it moved the values that were known before it.
data Round<N: Width> { start: Int, end: Int, moves: List<N> }

fn Ranker.add(edit self, batch: [V], start: Int, edit ids: [N]) fails Unranked {
  chunk = @tuning.chunk
  var runs = List.filled(batch.size.ceil_div(chunk), List<V>())
  parallel.each_index(runs.size, number => {
    values = batch.chunk_up_to(number, chunk)
    refuse_nan(values, start + number * chunk)
    edit chunk_ids = ids.chunk_up_to(number, chunk)
    unknown = if @is_searchable() and has_most_of(@known, values) {
      search(@known, values, edit chunk_ids)
    } else {
      every_position(values)
    }

    runs[number] = make_run(values, unknown, @known.size, edit chunk_ids)
  })

  @waiting += runs.sum(run => run.size)
  @runs.append(runs)
}

fn Ranker.is_searchable(self) -> Bool { @known.size <= @tuning.most_searched }

// Whether three quarters of a sample of the values are known.
fn has_most_of<V: Owned + Ordered>(known: [V], values: [V]) -> Bool {
  var tried = 0, found = 0
  for at in 0..values.size by values.size.ceil_div(61) {
    tried += 1
    found += Int(is_at(known, known.partition_point(value => value < values[at]), values[at]))
  }

  4 * found >= 3 * tried
}

fn is_at<V: Owned + Ordered>(known: [V], at: Int, value: V) -> Bool {
  at < known.size and known[at] == value
}

// Writes the ids of the values that are known, and returns the positions of the others.
fn search<V: Owned + Ordered, N: Width>(known: [V], values: [V], edit ids: [N]) -> List<u32> {
  var unknown = List<u32>()
  count_below_each(known, values, (at, below) => {
    if is_at(known, below, values[at]) { ids[at] = N.of_int(below) } else { unknown.push(u32(at)) }
  })

  unknown
}

// Ending a round sorts the known values again, so it waits until the runs outnumber them. It's
// sooner while they can be searched, since each that's added saves sorting it in later chunks.
fn Ranker.has_enough_runs(self) -> Bool {
  @waiting >= if @is_searchable() { @known.size } else { 3 * @known.size }
}

// Unites the runs, and turns this round's ids, which are at the end of `ranks`, into ranks.
fn Ranker.end_round(edit self, edit ranks: [N]) {
  start = @rounds.last()?.end else 0
  known_count = @known.size
  @runs.push(@known.take())
  var (united, moves) = unite<V, N>(@runs.take(), @tuning.pile)
  known_moves = moves.pop() else panic("the known values were a run")
  chunk = @tuning.chunk
  ranks[start..].parallel_chunks(chunk, (first, edit ids) => {
    run_moves = moves[first / chunk]
    for edit id in ids {
      id = if id.int() < known_count {
        known_moves[id.int()]
      } else {
        run_moves[id.int() - known_count]
      }
    }
  })

  (@known, @waiting) = (united, 0)
  @rounds.push(Round { start, end: ranks.size, moves: known_moves })
}

// Takes each round's ranks through the moves of all the rounds after it.
fn Ranker.update_earlier_rounds(edit self, edit ranks: [N]) {
  var moves = @rounds.pop()?.moves else return
  while @rounds.pop() is some(round) {
    ranks[round.start..round.end].parallel_chunks(@tuning.chunk, (_, edit part) => {
      for edit rank in part { rank = moves[rank.int()] }
    })

    moves = round.moves.map(rank => moves[rank.int()])
  }
}
