// Numbers values by their order, so that queries count and compare small integers, whatever the
// values' type is.
//
// Values can only be compared, so they can't be hashed. They're taken a chunk at a time, on all
// cores. While a few known values make up most of a chunk, those are found by binary search. The
// rest of the chunk is sorted into a run, and now and then the runs are united with what's known.
import parallel
import ../numbers { Numbers, Width, narrow_limit }
import ./runs { has_at, has_each, has_no_nan, is_rising, make_run, total_size, unite }
import ./search { count_below_each }

part batches, texts, proofs/ranking

pub type Ranking<V: Owned + Copy + Ordered> {
  // Each value once, least first. A value's position here is its rank.
  pub readonly distinct: Frozen<List<V>>,
  // The rank of each value that was given.
  pub readonly ranks: Numbers,
}
  claim every rank in @ranks.ints() { 0 <= rank < @distinct.size }
  claim is_rising(@distinct) and @ranks.can_be_counted()

pub type Positive = Int where 1 <= it <= 1 << 24

// How the work is divided. These change only the speed and the memory, and tests make them tiny.
pub data Tuning {
  // A chunk or a pile of short texts fits a core's cache.
  chunk: Positive = 1 << 14,
  pile: Positive = 1 << 13,
  chunks_per_batch: Int where 1 <= it <= 64 = 16,
  // With more known values than this, searching them costs more than sorting.
  most_searched: Int = 1 << 17,
  // With this many items, ranks take 64 bits.
  least_wide: Int where it <= narrow_limit = narrow_limit,
  // `rank_texts` lets a batch fill up with copies of a text that has at most this many bytes.
  longest_short: Int = 128,
}

// The value of the item at this position is or contains a NaN.
pub data Unranked { at: Int }

// Ranks each item's value. `value_of` is called once for each item, in order, on this thread.
pub fn Ranking.new<V: Owned + Copy + Ordered, T>(
  items: [T],
  value_of: fn(T) -> V,
  tuning: Tuning = Tuning {},
) -> Ranking<V> fails Unranked {
  claim fails == any item in items { value_of(item) != value_of(item) }
  claim if fails Unranked(problem) { 0 <= problem.at < items.size }
  claim if succeeds {
    result.ranks.ints().size == items.size
      and every at, rank in result.ranks.ints() { result.distinct[rank] == value_of(items[at]) }
  }

  var batches = Batches<V>.new(items.size, tuning), batch = List<V>()
  while batches.done < items.size {
    // The batches have had just the values of the items so far, and none was a NaN.
    invariant batches.is_sound() and batches.count == items.size
    invariant every at, value in batches.seen() {
      identical(value, value_of(items[at])) and value == value
    }

    decreases items.size - batches.done

    refill(edit batch, items[batches.done..batches.next_end()], value_of)
    batches.add(batch)
  }

  (distinct, ranks) = batches.finish()
  Ranking { distinct: Frozen.of(distinct), ranks }
}

// The old values are replaced one by one, so that each new one can reuse memory that's in the
// cache.
fn refill<T, V: Owned>(edit batch: List<V>, items: [T], value_of: fn(T) -> V) {
  claim batch.size == items.size
  claim every at, value in batch { identical(value, value_of(items[at])) }

  batch.truncate(items.size)
  for at, edit value in batch { value = value_of(items[at]) }
  batch.reserve_exact(items.size - batch.size)
  for item in items[batch.size..] { batch.push(value_of(item)) }
}

// The first of these values belongs to the item at `start`.
fn refuse_nan<V: Owned + Ordered>(values: [V], start: Int) fails Unranked {
  proved require 0 <= start <= Size.max_items()
  claim never panics
  claim succeeds == has_no_nan(values)
  claim if fails Unranked(problem) { start <= problem.at < start + values.size }

  if values.find_where(value => value != value) is some(at) { fail Unranked { at: start + at } }
}

fn every_position<V: Owned>(chunk: [V]) -> List<u32> { List.filled_by(chunk.size, at => u32(at)) }

// A round is the chunks whose runs are united at once. Until it ends, an item has an id in place of
// a rank. That's its value's position in `known`, or else in what `known` and its chunk's run would
// be if they were joined end to end.
type Ranker<V: Owned + Copy + Ordered, N: Width> {
  tuning: Tuning,
  known: List<V> = [],
  // One for each chunk of this round, and their total size.
  runs: List<List<V>> = [],
  waiting: Int = 0,
  rounds: List<Round<V, N>> = [],
  // Each item's value so far.
  seen: ProofOnly<Kept<V>> = proof_only(Kept { values: [] }),
}

// The items of a round that has ended, and where it moved the values that were known before it.
data Round<V: Owned, N: Width> {
  start: Int,
  end: Int,
  moves: List<N>,
  // What was known after it, which is what its ranks are positions in.
  known: ProofOnly<Kept<V>>,
}

// Gives ids to a batch of values, whose first item is at `start`.
fn Ranker.add(edit self, batch: [V], start: Int, edit ranks: [N]) fails Unranked {
  spec was = old self

  proved require @explains(ranks),
    @has_whole_chunks(),
    start == @seen.values.size,
    start + batch.size <= ranks.size
  claim never panics
  claim succeeds == has_no_nan(batch)
  claim if fails Unranked(problem) { start <= problem.at < start + batch.size }
  claim ranks.size == old ranks.size and @tuning == was.tuning
  claim if succeeds {
    @explains(ranks) and identical(@seen.values, was.seen.values + batch)
  }

  claim if succeeds and batch.size == @tuning.chunk * @tuning.chunks_per_batch {
    @has_whole_chunks()
  }

  spec before = ranks
  runs = identify_chunks(
    @known,
    @is_searchable(),
    @tuning.chunk,
    batch,
    edit ranks[start..start + batch.size],
  ) else {
    refuse_nan(batch, start)
    panic("a chunk had a NaN")
  }

  proof ids_are_appended(
    @known,
    @runs,
    runs,
    @tuning.chunk,
    before[@settled()..start],
    @seen.values[@settled()..],
    ranks[start..start + batch.size],
    batch,
  )
  @waiting += runs.sum(run => run.size)
  @runs.append(runs)
  @seen = proof_only(Kept { values: @seen.values + batch })
}

// Returns a run for each chunk, or none if there's a NaN.
fn identify_chunks<V: Owned + Copy + Ordered, N: Width>(
  known: [V],
  may_search: Bool,
  chunk: Positive,
  batch: [V],
  edit ids: [N],
) -> List<List<V>>? {
  proved require is_rising(known), ids.size == batch.size
  proved require known.size + batch.size <= min(N.most(), Size.max_items())
  claim never panics
  claim if result is some(made) { total_size(made) <= batch.size }
  claim ids.size == batch.size and (result is not none) == has_no_nan(batch)
  claim if result is some(made) {
    made.size == batch.size.ceil_div(chunk)
      and (every run in made { is_rising(run) })
      and are_ids(known, made, chunk, ids, batch)
  }

  var runs = List.filled(batch.size.ceil_div(chunk), List<V>())
  var has_nan = List.filled(runs.size, false)
  parallel.each_index(runs.size, number => {
    invariant total_size(runs) <= min(number * chunk, batch.size)

    invariant every at in 0..min(number * chunk, batch.size) {
      has_nan[at / chunk]
        or (batch[at] == batch[at] and is_id(known, runs[at / chunk], ids[at].int(), batch[at]))
    }

    values = batch.chunk_up_to(number, chunk)
    if values.any(value => value != value) {
      has_nan[number] = true
    } else {
      runs[number] = identify(known, may_search, values, edit ids.chunk_up_to(number, chunk))
    }
  })

  if has_nan.has(true) { none } else { runs }
}

// Gives one chunk its ids, and returns a run of the values that weren't found to be known.
fn identify<V: Owned + Copy + Ordered, N: Width>(
  known: [V],
  may_search: Bool,
  values: [V],
  edit ids: [N],
) -> List<V> {
  proved require is_rising(known), has_no_nan(values), ids.size == values.size
  proved require not (may_search and values.is_empty())
  proved require values.size <= 1 << 24, known.size + values.size <= min(N.most(), Size.max_items())
  claim never panics
  claim is_rising(result) and result.size <= values.size and ids.size == values.size
  claim every at, value in values { is_id(known, result, ids[at].int(), value) }

  unknown = if may_search and has_most_of(known, values) {
    search(known, values, edit ids)
  } else {
    every_position(values)
  }

  make_run(values, unknown, known.size, edit ids)
}

fn Ranker.is_searchable(self) -> Bool { @known.size <= @tuning.most_searched }

// A sample of this size costs little beside a chunk. It isn't 64, since a full chunk would then be
// sampled at every 256th value, which could keep step with a pattern in the items. This gives every
// 269th, which is a prime.
const sample_size = 61

// Whether three quarters of a sample of the values are known.
fn has_most_of<V: Owned + Ordered>(known: [V], values: [V]) -> Bool {
  var tried = 0, found = 0
  for at in 0..values.size by values.size.ceil_div(sample_size) {
    tried += 1
    found += Int(is_at(known, known.partition_point(value => value < values[at]), values[at]))
  }

  4 * found >= 3 * tried
}

fn is_at<V: Owned + Ordered>(known: [V], at: Int, value: V) -> Bool {
  at < known.size and known[at] == value
}

// Writes the ids of the values that are known, and returns the positions of the others.
fn search<V: Owned + Ordered, N: Width>(known: [V], values: [V], edit ids: [N]) -> List<u32> {
  proved require is_rising(known), ids.size == values.size
  proved require values.size <= 1 << 24, known.size <= N.most()
  claim never panics
  claim result.size <= values.size
  claim ids.size == values.size and every at in result { at < values.size }
  claim every at, value in values {
    has_at(known, ids[at].int(), value) or any other in result { other == at }
  }

  var unknown = List<u32>()
  count_below_each(known, values, (at, below) => {
    invariant unknown.size <= at and every other in unknown { other < values.size }
    invariant every done in 0..at {
      has_at(known, ids[done].int(), values[done]) or any other in unknown { other == done }
    }

    if is_at(known, below, values[at]) { ids[at] = N.of_int(below) } else { unknown.push(u32(at)) }
  })

  unknown
}

// Ending a round sorts the known values again, so it waits until the runs outnumber them. It's
// sooner while they can be searched, since each that's added saves sorting it in later chunks.
fn Ranker.has_enough_runs(self) -> Bool {
  @waiting >= if @is_searchable() { @known.size } else { 3 * @known.size }
}

// Unites the runs, and turns this round's ids, which end at `end`, into ranks.
fn Ranker.end_round(edit self, edit ranks: [N], end: Int) {
  spec was = old self

  proved require @explains(ranks), end == @seen.values.size
  claim ranks.size == old ranks.size
    and @tuning == was.tuning
    and identical(@seen.values, was.seen.values)
  claim never panics
  claim @explains(ranks) and @settled() == end and @runs.is_empty()

  start = @rounds.last()?.end else 0
  @runs.push(@known.take())
  var (united, moves) = unite<V, N>(@runs.take(), @tuning.pile)
  known_moves = moves.pop() else panic("the known values were a run")

  move_ids(edit ranks[start..end], @tuning.chunk, known_moves, moves)

  @rounds.push(Round { start, end, moves: known_moves, known: proof_only(Kept { values: united }) })
  (@known, @waiting) = (united, 0)
}

// Turns each id into a rank, given where the known values and each chunk's run were moved.
fn move_ids<N: Width>(edit ids: [N], chunk: Positive, known_moves: [N], moves: [List<N>]) {
  spec given = old ids

  proved require every at, id in ids {
    moved(id.int(), at / chunk, known_moves, moves) is not none and at / chunk < moves.size
  }

  claim never panics
  claim ids.size == given.size
  claim every at, id in given {
    moved(id.int(), at / chunk, known_moves, moves) == ids[at].int()
  }

  ids.parallel_chunks(chunk, (first, edit part) => {
    invariant every at, id in given {
      if at < first {
        moved(id.int(), at / chunk, known_moves, moves) == ids[at].int()
      } else {
        ids[at].int() == id.int()
      }
    }

    run_moves = moves[first / chunk]
    for edit id in part {
      id = if id.int() < known_moves.size {
        known_moves[id.int()]
      } else {
        run_moves[id.int() - known_moves.size]
      }
    }
  })
}

// Takes each round's ranks through the moves of all the rounds after it.
fn Ranker.update_earlier_rounds(self, edit ranks: [N]) {
  proved require @explains(ranks), @settled() == @seen.values.size == ranks.size
  claim never panics
  claim has_each(@known, ranks, @seen.values)

  var moves = @rounds.last()?.moves else return
  for number in reverse 0..@rounds.size - 1 {
    invariant has_each(@known, moves, known_before(@rounds, number))
    invariant every at, rank in ranks {
      if at < @rounds[number].start {
        rank.int() == (old ranks)[at].int()
      } else {
        has_at(@known, rank.int(), @seen.values[at])
      }
    }

    round = @rounds[number]
    move_ranks(edit ranks[round.start..round.end], @tuning.chunk, moves)
    moves = round.moves.map(rank => moves[rank.int()])
  }
}

fn move_ranks<N: Width>(edit ranks: [N], chunk: Positive, moves: [N]) {
  spec given = old ranks

  proved require every rank in ranks { 0 <= rank.int() < moves.size }
  claim ranks.size == given.size
    and every at, rank in given { ranks[at].int() == moves[rank.int()].int() }

  ranks.parallel_chunks(chunk, (first, edit part) => {
    invariant every at, rank in given {
      ranks[at].int() == (if at < first { moves[rank.int()] } else { rank }).int()
    }

    for edit rank in part { rank = moves[rank.int()] }
  })
}
