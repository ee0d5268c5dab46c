// Takes one of the package's own tallies through a plan, on all cores.
import parallel
import ../numbers { Width, ints }
import ../tree/plan { Climb, Plan }

// A tally of ranks. A plan only ever empties a tally completely, so unlike a user's tally, this
// needn't be able to remove a single item. That's what keeps the mode and the median cheap.
pub trait Summary {
  type Rank: Width
  type Answer: Plain

  // The ranks that have been added since it was last empty.
  spec held(self) -> [Int]
  spec rank_count(self) -> Int
  spec is_right(ranks: [Int], answer: Self.Answer) -> Bool

  // An empty tally, for the ranks below `rank_count`.
  empty(rank_count: Size) -> Self
    claim result.held().is_empty() and result.rank_count() == rank_count

  // The answer for no ranks at all.
  blank() -> Self.Answer

  // Adds these ranks, and returns the answer for all that it then holds.
  add(edit self, ranks: [Self.Rank]) -> Self.Answer
    proved require can_count(ranks, @rank_count(), @held().size)
    claim @held() == (old self).held() + ints(ranks) and @rank_count() == (old self).rank_count()
    claim Self.is_right(@held(), result)

  // `held` has every rank that was added since the tally was last empty.
  clear(edit self, held: [Self.Rank])
    proved require ints(held) == @held()
    claim @held().is_empty() and @rank_count() == (old self).rank_count()
}

// Whether these are ranks, and a count of them fits an N, on top of those that are held already.
pub spec fn can_count<N: Width>(ranks: [N], rank_count: Int, held_count: Int) -> Bool {
  held_count + ranks.size <= min(N.most(), Size.max_items())
    and every rank in ranks { 0 <= rank.int() < rank_count }
}

// A job that's smaller than this isn't worth waking a core for.
pub const least_job = 1 << 15

// Returns an answer for each step. `ranks` has the rank at each place of the plan's row.
pub fn summarize<S: Summary>(
  plan: Plan,
  ranks: [S.Rank],
  rank_count: Size,
  least_work: Int = least_job,
) -> List<S.Answer> {
  // Each job has to repay the cost of a tally of its own.
  jobs = plan.jobs(max(least_work, rank_count))
  var answers = List.filled(plan.steps.size, S.blank())
  if jobs.size <= 1 {
    run_climbs<S>(plan, plan.climbs, ranks, rank_count, edit answers)
    return answers
  }

  var bounds = jobs.map(job => job[0].first_step)
  bounds.push(plan.steps.size)
  parallel.parts(edit answers, bounds, (job, edit part) => {
    run_climbs<S>(plan, jobs[job], ranks, rank_count, edit part)
  })

  answers
}

fn run_climbs<S: Summary>(
  plan: Plan,
  climbs: [Climb],
  ranks: [S.Rank],
  rank_count: Size,
  edit answers: [S.Answer],
) {
  var summary = S.empty(rank_count), held = ranks[..0], done = 0
  for climb in climbs {
    summary.clear(held)
    var end = climb.start
    for step in plan.steps_in(climb) {
      answers[done] = summary.add(ranks[end..step.end])
      (end, done) = (step.end, done + 1)
    }

    held = ranks[climb.start..end]
  }
}
