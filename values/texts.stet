// Ranks texts, of which some may be long and given many times.
//
// A Ranker holds a whole batch of values, and a run for each chunk, so it would keep many copies of
// such a text. Here it's given each long text once, and an empty one for each repeat. Finding the
// repeats takes a hash table, which is slower than the Ranker, so short texts skip that.
//
// Repeats aren't simply left out, since a batch would then have more long texts in it, and take
// more memory. The empty text is the cheapest to put in their place.
part of ranking

// Returns different texts, least first, and the position there of each item's. The empty text may
// be among them though no item has it. `text_of` is called once for each item, in order, on this
// thread.
pub fn rank_texts<T>(
  items: [T],
  text_of: fn(T) -> Text,
  tuning: Tuning = Tuning {},
) -> (List<Text>, Numbers) {
  claim is_rising(result.0) and result.0.size <= items.size and result.1.can_be_counted()
  claim result.1.ints().size == items.size
  claim every rank in result.1.ints() { 0 <= rank < result.0.size }
  claim every at, rank in result.1.ints() { result.0[rank] == text_of(items[at]) }

  var sieve = Sieve {
    longest_short: tuning.longest_short,
    sources: Numbers.zeros(items.size, tuning.least_wide),
  }

  var batches = Batches<Text>.new(items.size, tuning), batch = List<Text>()
  while batches.done < items.size {
    invariant batches.is_sound() and batches.count == items.size == sieve.capacity()
    invariant identical(batches.seen(), sieve.passed.values)
    invariant every at in 0..batches.done { sieve.text_at(at) == text_of(items[at]) }
    decreases items.size - batches.done

    sieve.refill(edit batch, items[batches.done..batches.next_end()], text_of)
    batches.add(batch) catch _ { panic("a text has no NaN") }
  }

  (distinct, ranks) = batches.finish()
  (distinct, sieve.into_ranks(ranks))
}

// Lets a long text through only the first time that it's given.
type Sieve {
  longest_short: Int,
  // The first item that had each long text.
  firsts: Map<Text, Int> = Map(),
  // For each of the `count` items so far, the one whose text was let through for it, which is often
  // itself. The rest is room for the items to come.
  sources: Numbers,
  count: Int = 0,
  // What was put in a batch for each.
  passed: ProofOnly<Kept<Text>> = proof_only(Kept { values: [] }),
}
  claim @passed.values.size == @count <= @sources.ints().size and @sources.can_be_counted()
  claim every at in 0..@count { 0 <= @sources.ints()[at] < @count }
  claim every text, first in @firsts { has_at(@passed.values, first, text) }

// The text that was given for this item.
spec fn Sieve.text_at(self, at: Int) -> Text {
  require 0 <= at < @count

  @passed.values[@sources.ints()[at]]
}

spec fn Sieve.capacity(self) -> Int { @sources.ints().size }

// Puts the next items' texts in the batch. They're copied into the old ones' memory, since a text
// that was cut from a long one may still own all of that.
fn Sieve.refill<T>(edit self, edit batch: List<Text>, items: [T], text_of: fn(T) -> Text) {
  spec was = old self

  proved require @count + items.size <= @capacity()
  claim batch.size == items.size and identical(@passed.values, was.passed.values + batch)
  claim @capacity() == was.capacity()
  claim every at in 0..was.count { @text_at(at) == was.text_at(at) }
  claim every at, item in items { @text_at(was.count + at) == text_of(item) }

  batch.truncate(items.size)
  batch.grow_to(items.size, "")
  for at, edit slot in batch {
    invariant identical(@passed.values, was.passed.values + batch[..at])
    invariant @capacity() == was.capacity()
    invariant every earlier in 0..was.count { @text_at(earlier) == was.text_at(earlier) }
    invariant every done in 0..at { @text_at(was.count + done) == text_of(items[done]) }

    @pass(text_of(items[at]), edit slot)
  }
}

fn Sieve.pass(edit self, text: Str, edit slot: Text) {
  spec was = old self

  proved require @count < @capacity()
  claim never panics
  claim identical(@passed.values, was.passed.values + [slot]) and @capacity() == was.capacity()
  claim every at in 0..was.count { @text_at(at) == was.text_at(at) }
  claim @text_at(was.count) == text

  item = @count
  source = if text.size <= @longest_short { item } else { @firsts.get_or_insert(text, item) }
  @sources.set(item, source)
  slot.clear()
  if source == item { slot.add(text) }
  @count += 1
  @passed = proof_only(Kept { values: @passed.values + [slot] })
}

// Returns each item's rank, given the ranks of what was put in the batches.
fn Sieve.into_ranks(take self, ranks: Numbers) -> Numbers {
  spec sources = (old self).sources.ints()

  proved require ranks.ints().size == @count == @capacity()
  proved require every rank in ranks.ints() { 0 <= rank < @count }
  claim never panics
  claim result.ints().size == sources.size and result.can_be_counted()
  claim every at, source in sources { result.ints()[at] == ranks.ints()[source] }

  var found = take @sources
  for at in 0..ranks.size() {
    invariant found.can_be_counted() and found.ints().size == sources.size
    invariant every item, source in sources {
      found.ints()[item] == if item < at { ranks.ints()[source] } else { source }
    }

    found.set(at, ranks.get(found.get(at)))
  }

  found
}
