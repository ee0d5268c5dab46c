// Ranks texts, of which some may be long and given many times.
//
// A Ranker holds a whole batch of values, and a run for each chunk, so it would keep many copies of
// such a text. Here it's given each long text once, and an empty one for each repeat. Finding the
// repeats takes a hash table, which is slower than the Ranker, so short texts skip that.
part of ranking

// Returns different texts, least first, and the position there of each item's. The empty text may
// be among them though no item has it. `text_of` is called once for each item, in order, on this
// thread.
pub fn rank_texts<T>(
  items: [T],
  text_of: fn(T) -> Text,
  tuning: Tuning = Tuning {},
) -> (List<Text>, Numbers) {
  claim is_rising(result.0) and result.0.size <= items.size and result.1.can_be_counted()
  claim result.1.ints().size == items.size
  claim every rank in result.1.ints() { 0 <= rank < result.0.size }
  claim every at, rank in result.1.ints() { result.0[rank] == text_of(items[at]) }

  if items.size < tuning.least_wide {
    (distinct, ranks) = rank_sifted<T, u32>(items, text_of, tuning)
    (distinct, :narrow(ranks))
  } else {
    (distinct, ranks) = rank_sifted<T, Int>(items, text_of, tuning)
    (distinct, :wide(ranks))
  }
}

// As `rank_all`, with a Sieve between the items and the Ranker.
fn rank_sifted<T, N: Width>(
  items: [T],
  text_of: fn(T) -> Text,
  tuning: Tuning,
) -> (List<Text>, List<N>) {
  proved require items.size <= N.most()
  claim is_rising(result.0) and result.0.size <= items.size and result.1.size == items.size
  claim every rank in result.1 { 0 <= rank.int() < result.0.size }
  claim every at, rank in result.1 { has_at(result.0, rank.int(), text_of(items[at])) }

  var ranks = zeros<N>(items.size), batch = List<Text>()
  var sieve = Sieve<N> { longest_short: tuning.longest_short }
  sieve.sources.reserve_exact(items.size)
  if items.size <= tuning.chunk {
    sieve.refill(edit batch, items, text_of)
    distinct = identify([], false, batch, edit ranks)
    return (distinct, sieve.into_ranks(ranks))
  }

  var ranker = Ranker<Text, N> { tuning }
  batch_size = tuning.chunk * tuning.chunks_per_batch
  var start = 0
  while start < items.size {
    invariant ranker.explains(ranks) and ranker.seen.values.size == start
    invariant if start == items.size {
      ranker.settled() == start
    } else {
      ranker.has_whole_chunks()
    }

    invariant identical(ranker.seen.values, sieve.passed.values)
    invariant every at in 0..start { sieve.text_at(at) == text_of(items[at]) }

    end = min(start + batch_size, items.size)
    sieve.refill(edit batch, items[start..end], text_of)
    ranker.add(batch, start, edit ranks) catch _ { panic("a text has no NaN") }
    if end == items.size or ranker.has_enough_runs() { ranker.end_round(edit ranks, end) }
    start = end
  }

  ranker.update_earlier_rounds(edit ranks)
  (take ranker.known, sieve.into_ranks(ranks))
}

// Lets a long text through only the first time that it's given.
type Sieve<N: Width> {
  longest_short: Int,
  // The first item that had each long text.
  firsts: Map<Text, N> = Map(),
  // For each item so far, the one whose text was let through for it, which is often itself.
  sources: List<N> = [],
  // What was put in a batch for each.
  passed: ProofOnly<Kept<Text>> = proof_only(Kept { values: [] }),
}
  claim @passed.values.size == @sources.size
  claim every source in @sources { 0 <= source.int() < @sources.size }
  claim every text, first in @firsts { has_at(@passed.values, first.int(), text) }

// The text that was given for this item.
spec fn Sieve.text_at(self, at: Int) -> Text {
  require 0 <= at < @sources.size

  @passed.values[@sources[at].int()]
}

// Puts the next items' texts in the batch. They're copied into the old ones' memory, since a text
// that was cut from a long one may still own all of that.
fn Sieve.refill<N: Width, T>(
  edit self,
  edit batch: List<Text>,
  items: [T],
  text_of: fn(T) -> Text,
) {
  spec was = old self

  proved require @sources.size + items.size <= min(N.most(), Size.max_items())
  claim batch.size == items.size and identical(@passed.values, was.passed.values + batch)
  claim every at in 0..was.sources.size { @text_at(at) == was.text_at(at) }
  claim every at, item in items { @text_at(was.sources.size + at) == text_of(item) }

  batch.truncate(items.size)
  batch.grow_to(items.size, "")
  for at, edit slot in batch {
    invariant identical(@passed.values, was.passed.values + batch[..at])
    invariant every earlier in 0..was.sources.size { @text_at(earlier) == was.text_at(earlier) }
    invariant every done in 0..at { @text_at(was.sources.size + done) == text_of(items[done]) }

    @pass(text_of(items[at]), edit slot)
  }
}

fn Sieve.pass(edit self, text: Str, edit slot: Text) {
  spec was = old self

  proved require @sources.size < min(N.most(), Size.max_items())
  claim never panics
  claim identical(@passed.values, was.passed.values + [slot])
  claim every at in 0..was.sources.size { @text_at(at) == was.text_at(at) }
  claim @text_at(was.sources.size) == text

  item = N.of_int(@sources.size)
  source = if text.size <= @longest_short { item } else { @firsts.get_or_insert(text, item) }
  @sources.push(source)
  slot.clear()
  if source.int() == item.int() { slot.add(text) }
  @passed = proof_only(Kept { values: @passed.values + [slot] })
}

// Returns each item's rank, given the ranks of what was put in the batches.
fn Sieve.into_ranks(take self, ranks: [N]) -> List<N> {
  spec sources = (old self).sources

  proved require ranks.size == @sources.size
  claim never panics
  claim result.size == ranks.size
  claim every at, source in sources { result[at].int() == ranks[source.int()].int() }

  var found = take @sources
  for edit source in found { source = ranks[source.int()] }
  found
}
