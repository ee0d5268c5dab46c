// Asks for the items' values, and fills the batches that are ranked.
part of ranking

// It passes on one value for each item. That's the item's own, unless it's a Sieve.
trait Intake {
  type Value: Owned + Copy + Ordered

  // What was put in a batch for each item so far.
  spec passed(self) -> [Self.Value]

  // Each of those items' own values.
  spec given(self) -> [Self.Value]
    claim result.size == @passed().size

  // How many items it can take in all.
  spec capacity(self) -> Int

  // Replaces the batch with what's passed on for the next items.
  refill<T>(edit self, edit batch: List<Self.Value>, items: [T], value_of: fn(T) -> Self.Value)
    proved require @passed().size + items.size <= @capacity()
    claim @capacity() == (old self).capacity()
    claim batch.size == items.size and identical(@passed(), (old self).passed() + batch)
    claim every at, value in (old self).given() { identical(@given()[at], value) }
    claim every at, item in items {
      identical(@given()[(old self).passed().size + at], value_of(item))
    }
    claim every at, item in items {
      (batch[at] == batch[at]) == (value_of(item) == value_of(item))
    }
}

spec fn has_taken<T, V: Owned + Copy + Ordered, I: Intake of V>(
  intake: I,
  items: [T],
  value_of: fn(T) -> V,
) -> Bool {
  intake.passed().size == items.size
    and every at, item in items { identical(intake.given()[at], value_of(item)) }
}

// Passes on each item's own value.
type Direct<V: Owned + Copy + Ordered> {
  taken: ProofOnly<Kept<V>> = proof_only(Kept { values: [] }),
}

Direct<V> is Intake {
  Value = V

  spec fn passed(self) -> [V] { @taken.values }
  spec fn given(self) -> [V] { @taken.values }
  spec fn capacity(self) -> Int { Size.max_items() }

  // The old values are replaced one by one, so that each new one can reuse memory that's in the
  // cache.
  fn refill<T>(edit self, edit batch: List<V>, items: [T], value_of: fn(T) -> V) {
    batch.truncate(items.size)
    for at, edit value in batch { value = value_of(items[at]) }
    batch.reserve_exact(items.size - batch.size)
    for item in items[batch.size..] { batch.push(value_of(item)) }
    @taken = proof_only(Kept { values: @taken.values + batch })
  }
}
