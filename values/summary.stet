// Takes one of the package's own tallies through a plan, on all cores.
import parallel
import ../numbers { Width }
import ../tree/plan { Climb, Plan }

// A tally of ranks. A plan only ever empties a tally completely, so unlike a user's tally, this
// needn't be able to remove a single item. That's what keeps the mode and the median cheap.
pub trait Summary {
  type Rank: Width
  type Answer: Plain

  // An empty tally, for the ranks below `rank_count`.
  empty(rank_count: Size) -> Self

  // The answer for no ranks at all.
  blank() -> Self.Answer

  // Adds these ranks, and returns the answer for all that it then holds.
  add(edit self, ranks: [Self.Rank]) -> Self.Answer

  // `held` has every rank that was added since the tally was last empty.
  clear(edit self, held: [Self.Rank])
}

// A job that's smaller than this isn't worth waking a core for.
pub const least_job = 1 << 15

// Returns an answer for each step. `ranks` has the rank at each place of the plan's row.
pub fn summarize<S: Summary>(
  plan: Plan,
  ranks: [S.Rank],
  rank_count: Size,
  least_work: Int = least_job,
) -> List<S.Answer> {
  // Each job has to repay the cost of a tally of its own.
  jobs = plan.jobs(max(least_work, rank_count))
  var answers = List.filled(plan.steps.size, S.blank())
  if jobs.size <= 1 {
    run_climbs<S>(plan, plan.climbs, ranks, rank_count, edit answers)
    return answers
  }

  var bounds = jobs.map(job => job[0].first_step)
  bounds.push(plan.steps.size)
  parallel.parts(edit answers, bounds, (job, edit part) => {
    run_climbs<S>(plan, jobs[job], ranks, rank_count, edit part)
  })

  answers
}

fn run_climbs<S: Summary>(
  plan: Plan,
  climbs: [Climb],
  ranks: [S.Rank],
  rank_count: Size,
  edit answers: [S.Answer],
) {
  var summary = S.empty(rank_count), held = ranks[..0], done = 0
  for climb in climbs {
    summary.clear(held)
    var end = climb.start
    for step in plan.steps_in(climb) {
      answers[done] = summary.add(ranks[end..step.end])
      (end, done) = (step.end, done + 1)
    }

    held = ranks[climb.start..end]
  }
}
