// Takes a tally of the caller's own through every branch.
part of rollups

// A summary of some items, which you define by how one item is added and removed.
pub trait Tally {
  type Item

  add(edit self, item: Self.Item)

  // Undoes `add`. The item is always the newest one that the tally still holds, so a tally that
  // can't subtract, such as a maximum, can keep a stack and pop it. Subtracting a float doesn't
  // undo adding it, so one branch's rounding errors or infinities would be left in the next.
  // README.md has a sum of floats that's right.
  remove(edit self, item: Self.Item)
}

// Returns `answer(node, tally)` for each node, where the tally holds just that branch's items.
//
// The nodes are visited, and the items added, in no particular order. None of the n items is added
// more than log2(n) + 1 times. If `answer` fails, this stops and passes the failure on.
pub fn Tree.roll_up<T: Owned + Copy, S: Tally of T, A: Owned, E>(
  self,
  take empty: S,
  answer: fn(Int, S) -> A fails E,
) -> List<A> fails E {
  // Each answer is read from a tally that holds just its node's branch, and is at that position.
  claim before Tracked<T, S>.ask(tally, node) {
    0 <= node < @node_count() and tally.held == @places(node)
  }

  claim if succeeds {
    result.size == @node_count() and every node, found in result { was_given<T, S, A>(node, found) }
  }

  // A tally is only asked to remove the newest item that it holds.
  claim before Tracked<T, S>.remove(tally, items, place) {
    identical(items, @items) and tally.held.last() == place
  }

  // None of the n items is added more than log2(n) + 1 times.
  claim before Tracked<T, S>.add(_, items) { identical(items, @items) }
  claim every place in 0..@items.size { 1 << times_added(place) <= 2 * @items.size }

  var tally = Tracked<T, S>.new(empty), held = Span { start: 0, end: 0 }
  var answers = List<A?>.filled_by(@plan.steps.size, _ => none)

  // The first climb has a root's items, so leaving it until last saves removing them.
  for turn, climb in reverse @plan.climbs {
    invariant held.start <= held.end <= @items.size
      and tally.held == range_list(held.start, held.end)

    invariant every step in @plan.steps { step.climb < turn or answers[step.node] is not none }
    invariant @has_added(turn, 0, 0)

    for place in reverse held.start..held.end {
      invariant tally.held == range_list(held.start, place)

      tally.remove(@items, place)
    }

    var end = climb.start
    for at in climb.first_step..climb.end_step {
      invariant end == if at == climb.first_step { climb.start } else { @plan.steps[at - 1].end }
      invariant tally.held == range_list(climb.start, end)
      invariant every node, found in answers {
        if found is some(given) { was_given<T, S, A>(node, given) }
      }

      invariant every other, step in @plan.steps {
        answers[step.node] is not none or step.climb < turn or at <= other < climb.end_step
      }

      // This climb has added just the places before `end`.
      invariant @has_added(turn + 1, climb.start, end)

      step = @plan.steps[at]
      for next in end..step.end {
        invariant tally.held == range_list(climb.start, next)
        invariant @has_added(turn + 1, climb.start, next)

        tally.add(@items, next)
      }

      end = step.end
      answers[step.node] = some(tally.ask(step.node, answer))
    }

    held = Span { start: climb.start, end }
  }

  prove every at in @plan.step_of { answers[@plan.steps[at].node] is not none }
  all_present(answers)
}

fn all_present<A: Owned>(take answers: List<A?>) -> List<A> {
  proved require every found in answers { found is not none }
  claim never panics
  claim result.size == answers.size
    and every node, found in answers { identical(found, some(result[node])) }

  var present = List<A>()
  for found in take answers { present.push(found else panic("a plan visits every node")) }
  present
}

// The places of a branch's items.
spec fn Tree.places(self, node: Int) -> [Int] {
  require 0 <= node < @node_count()
  claim result.size == @branch(node).size and every at, place in result {
    0 <= place < @items.size and identical(@items[place], @branch(node)[at])
  }

  step = @plan.steps[@plan.step_of[node]]
  range_list(@plan.climbs[step.climb].start, step.end)
}

// Whether `answer` has returned this for the node.
spec fn was_given<T: Owned, S: Tally of T, A: Owned>(node: Int, found: A) -> Bool {
  any Tracked<T, S>.ask<A>(_, asked) returned given { asked == node and identical(given, found) }
}

spec fn times_added(place: Int) -> Int { Tracked.add(place: place).calls.size }

// Whether the adds so far are those of the climbs from `first` on, and the places `start..end`.
spec fn Tree.has_added(self, first: Int, start: Int, end: Int) -> Bool {
  0 <= first <= @plan.climbs.size and every place in 0..@items.size {
    times_added(place)
      == climbs_with(place, @plan.climbs[first..], @plan.steps) + Int(start <= place < end)
  }
}
