// Takes the values a batch at a time, and decides how wide the ranks are, how large a batch is and
// when a round ends. `Ranking.new` and `rank_texts` only fill the batches, each in its own way.
part of ranking

// Of the `count` items, the first `done` have been added.
type Batches<V: Owned + Copy + Ordered> {
  count: Size,
  batch_size: Int,
  done: Int = 0,
  work: Work<V>,
}

// A Ranker, and each item's id or rank.
type Work<V: Owned + Copy + Ordered> =
  | narrow(Ranker<V, u32>, List<u32>)
  | wide(Ranker<V, Int>, List<Int>)

fn Batches.new(count: Size, tuning: Tuning) -> Batches<V> {
  proved require count <= Size.max_items()
  claim never panics
  claim result.is_sound() and result.count == count and result.done == 0

  work: Work<V> = match Numbers.zeros(count, tuning.least_wide) {
    :narrow(ranks) => :narrow(Ranker { tuning }, ranks)
    :wide(ranks) => :wide(Ranker { tuning }, ranks)
  }

  Batches { count, batch_size: tuning.chunk * tuning.chunks_per_batch, work }
}

// The next batch is for the items from `done` up to this one.
inline fn Batches.next_end(self) -> Int { @done + min(@batch_size, @count - @done) }

fn Batches.add(edit self, batch: [V]) fails Unranked {
  spec was = old self

  proved require @is_sound(), @done < @count, @done + batch.size == @next_end()
  claim never panics
  claim succeeds == has_no_nan(batch)
  claim if fails Unranked(problem) { 0 <= problem.at < was.count }
  claim if succeeds {
    @is_sound() and @count == was.count and identical(@seen(), was.seen() + batch)
  }

  match edit @work {
    :narrow(ranker, ranks) => ranker.rank(batch, @done, edit ranks)
    :wide(ranker, ranks) => ranker.rank(batch, @done, edit ranks)
  }

  @done += batch.size
}

// Returns a run of all the values, and the position there of each item's.
fn Batches.finish(take self) -> (List<V>, Numbers) {
  spec seen = (old self).seen()

  proved require @is_sound(), @done == @count
  claim never panics
  claim is_rising(result.0) and result.0.size <= seen.size
  claim result.1.can_be_counted() and result.1.ints().size == seen.size
  claim every at, rank in result.1.ints() { has_at(result.0, rank, seen[at]) }

  match take @work {
    :narrow(ranker, ranks) => (take ranker.known, :narrow(ranks))
    :wide(ranker, ranks) => (take ranker.known, :wide(ranks))
  }
}

// Adds a batch whose first item is at `start`. After the last, every item has its final rank.
fn Ranker.rank(edit self, batch: [V], start: Int, edit ranks: [N]) fails Unranked {
  spec was = old self

  proved require @is_between_batches(ranks), start == @seen.values.size < ranks.size
  proved require batch.size == min(@tuning.chunk * @tuning.chunks_per_batch, ranks.size - start)
  claim never panics
  claim succeeds == has_no_nan(batch)
  claim if fails Unranked(problem) { 0 <= problem.at < ranks.size }
  claim ranks.size == old ranks.size and @tuning == was.tuning
  claim if succeeds {
    @is_between_batches(ranks) and identical(@seen.values, was.seen.values + batch)
  }

  // A lone chunk's run needn't be united with anything, so its ids are the ranks.
  if start == 0 and ranks.size <= @tuning.chunk {
    refuse_nan(batch, 0)
    @known = identify([], false, batch, edit ranks)
    @seen = proof_only(Kept { values: @seen.values + batch })
    return
  }

  @add(batch, start, edit ranks)
  end = start + batch.size
  if end == ranks.size {
    @end_round(edit ranks, end)
    @update_earlier_rounds(edit ranks)
  } else if @has_enough_runs() {
    @end_round(edit ranks, end)
  }
}
