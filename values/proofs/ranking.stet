// What a Ranker's ids and ranks stand for, from one round to the next.
part of ranking

// Values that a proof remembers. In a bare list, it wouldn't know that texts have code's limits.
data Kept<V: Owned> { values: List<V> }

// Whether `value` is at this position of what `known` and `run` would be if they were joined.
spec fn is_id<V: Exact + Equal>(known: [V], run: [V], id: Int, value: V) -> Bool {
  has_at(known, id, value) or has_at(run, id - known.size, value)
}

spec fn are_ids<V: Exact + Equal, N: Width>(
  known: [V],
  runs: [List<V>],
  chunk: Int,
  ids: [N],
  values: [V],
) -> Bool {
  chunk > 0 and ids.size == values.size and every at, value in values {
    at / chunk < runs.size and is_id(known, runs[at / chunk], ids[at].int(), value)
  }
}

// The rank for an id in this chunk, if there is one.
spec fn moved<N: Width>(id: Int, number: Int, known_moves: [N], moves: [List<N>]) -> Int? {
  if 0 <= id < known_moves.size { return known_moves[id].int() }
  at = id - known_moves.size
  if 0 <= number < moves.size and 0 <= at < moves[number].size {
    moves[number][at].int()
  } else {
    none
  }
}

// How many items the first `count` rounds have, and what was known after them.
spec fn items_before<V: Owned, N: Width>(rounds: [Round<V, N>], count: Int) -> Int {
  if 0 < count <= rounds.size { rounds[count - 1].end } else { 0 }
}

spec fn known_before<V: Owned, N: Width>(rounds: [Round<V, N>], count: Int) -> [V] {
  if 0 < count <= rounds.size { rounds[count - 1].known.values } else { [] }
}

spec fn Ranker.settled(self) -> Int { items_before(@rounds, @rounds.size) }

spec fn Ranker.has_whole_chunks(self) -> Bool {
  @seen.values.size - @settled() == @runs.size * @tuning.chunk
}

// Each value so far can be found from its item's rank or id.
spec fn Ranker.explains(self, ranks: [N]) -> Bool {
  0 <= @settled() <= @seen.values.size <= ranks.size
    and ranks.size <= min(N.most(), Size.max_items())
    and @waiting == total_size(@runs)
    and @known.size <= @settled()
    and @waiting <= @seen.values.size - @settled()
    and is_rising(@known)
    and identical(@known, known_before(@rounds, @rounds.size))
    and (every run in @runs { is_rising(run) })
    and (every number, round in @rounds {
      round.start == items_before(@rounds, number)
        and 0 <= round.start <= round.end <= @settled()
        and has_each(round.known.values, round.moves, known_before(@rounds, number))
        and every at in round.start..round.end {
          has_at(round.known.values, ranks[at].int(), @seen.values[at])
        }
    })
    and are_ids(
      @known,
      @runs,
      @tuning.chunk,
      ranks[@settled()..@seen.values.size],
      @seen.values[@settled()..],
    )
}

proof fn ids_are_appended<V: Exact + Equal, N: Width>(
  known: [V],
  runs: [List<V>],
  more_runs: [List<V>],
  chunk: Int,
  ids: [N],
  values: [V],
  more_ids: [N],
  more_values: [V],
) {
  require are_ids(known, runs, chunk, ids, values), values.size == runs.size * chunk
  require are_ids(known, more_runs, chunk, more_ids, more_values)
  claim are_ids(known, runs + more_runs, chunk, ids + more_ids, values + more_values)
}

// Either it can take another batch, or it has had them all and each item has its rank.
spec fn Ranker.is_between_batches(self, ranks: [N]) -> Bool {
  if @seen.values.size == ranks.size {
    is_rising(@known) and @known.size <= ranks.size and has_each(@known, ranks, @seen.values)
  } else {
    @explains(ranks) and @has_whole_chunks()
  }
}

// Each item's value so far.
spec fn Batches.seen(self) -> [V] {
  match @work {
    :narrow(ranker, _) => ranker.seen.values
    :wide(ranker, _) => ranker.seen.values
  }
}

spec fn Batches.is_sound(self) -> Bool {
  @done == @seen().size <= @count and @batch_size > 0 and match @work {
    :narrow(ranker, ranks) => @fits(ranker, ranks) and @count <= narrow_limit
    :wide(ranker, ranks) => @fits(ranker, ranks)
  }
}

spec fn Batches.fits<V: Owned + Copy + Ordered, N: Width>(
  self,
  ranker: Ranker<V, N>,
  ranks: [N],
) -> Bool {
  ranks.size == @count
    and @batch_size == ranker.tuning.chunk * ranker.tuning.chunks_per_batch
    and ranker.is_between_batches(ranks)
}
