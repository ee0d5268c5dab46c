// A user's tally, with a record for proofs of what it holds. The tally is private to this module,
// so claims about these methods' calls cover all that's done to it.
import ./rollups { Tally }

pub type Tracked<T: Owned, S: Tally of T> {
  tally: S,
  // The places of the items that it holds, oldest first.
  pub readonly held: ProofOnly<List<Int>> = proof_only([]),
}

pub fn Tracked.new(take empty: S) -> Tracked<T, S> { Tracked { tally: empty } }

pub fn Tracked.add(edit self, items: [T], place: Int) {
  require 0 <= place < items.size

  @tally.add(items[place])
  @held = proof_only(@held + [place])
}

pub fn Tracked.remove(edit self, items: [T], place: Int) {
  require 0 <= place < items.size

  @tally.remove(items[place])
  @held = proof_only(@held[..max(@held.size - 1, 0)])
}

pub fn Tracked.ask<T: Owned, S: Tally of T, A: Owned, E>(
  self,
  node: Int,
  answer: fn(Int, S) -> A fails E,
) -> A fails E {
  answer(node, @tally)
}
