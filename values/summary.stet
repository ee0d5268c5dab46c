// Takes one of the package's own tallies through a plan, on all cores.
import parallel
import ../numbers { Width }
import ../tree/layout { Span }
import ../tree/plan { Plan, climbs_with, steps_before }

// A tally of ranks. A plan only ever empties a tally completely, so unlike a user's tally, this
// needn't be able to remove a single item. That's what keeps the mode and the median cheap.
internal trait Summary {
  // What the tally is given for one item, which is its rank and perhaps its weight and its label.
  type Entry: Plain

  // What a proof knows of each rank that's held. That's the rank, or with a label the whole entry.
  type Held: Plain = Int

  // What a caller chooses, such as how many values to list.
  type Question: Plain
  type Answer: Owned + Copy

  // What a tally holds for these entries, which is a `Held` for each unit of their weight.
  spec held_for(entries: [Self.Entry]) -> [Self.Held]

  // Whether these can be counted, on top of this many ranks that are held already.
  spec can_add(entries: [Self.Entry], rank_count: Int, held_count: Int) -> Bool

  // What has been added since it was last empty.
  spec held(self) -> [Self.Held]
  spec rank_count(self) -> Int
  spec question(self) -> Self.Question
  spec is_right(question: Self.Question, held: [Self.Held], answer: Self.Answer) -> Bool

  // An empty tally, for the ranks below `rank_count`.
  empty(rank_count: Size, question: Self.Question) -> Self
    claim result.held().is_empty() and result.rank_count() == rank_count
    claim result.question() == question

  // The answer for no ranks at all.
  blank() -> Self.Answer

  // Adds these entries, and returns the answer for all that it then holds.
  add(edit self, entries: [Self.Entry]) -> Self.Answer
    proved require Self.can_add(entries, @rank_count(), @held().size)
    claim @held() == (old self).held() + Self.held_for(entries)
    claim @rank_count() == (old self).rank_count() and @question() == (old self).question()
    claim Self.is_right(@question(), @held(), result)

  // `held` has every entry that was added since the tally was last empty.
  clear(edit self, held: [Self.Entry])
    proved require Self.held_for(held) == @held(), Self.can_add(held, @rank_count(), 0)
    claim @held().is_empty()
    claim @rank_count() == (old self).rank_count() and @question() == (old self).question()
}

// The question for a tally that leaves its caller no choice. Claims about `()` here aren't proved.
pub data Unasked {}

// Whether these are ranks, and a count of them fits an N, on top of those that are held already.
pub spec fn can_count<N: Width>(ranks: [N], rank_count: Int, held_count: Int) -> Bool {
  held_count + ranks.size <= min(N.most(), Size.max_items())
    and every rank in ranks { 0 <= rank.int() < rank_count }
}

// A job that's smaller than this isn't worth waking a core for.
pub const least_job = 1 << 15

// Returns an answer for each step. `row` has the entry at each place of the plan.
internal fn summarize<S: Summary>(
  plan: Plan,
  row: [S.Entry],
  rank_count: Size,
  question: S.Question,
  least_work: Int = least_job,
) -> List<S.Answer> {
  proved require row.size == plan.place_count, S.can_add(row, rank_count, 0)
  claim result.size == plan.steps.size and are_right<S>(plan, row, question, 0, result, result.size)

  // Each job has to repay the cost of a tally of its own.
  jobs = plan.jobs(max(least_work, rank_count))
  var answers = List.filled(plan.steps.size, S.blank())
  if jobs.size <= 2 {
    poured = run_climbs<S>(plan, 0, plan.climbs.size, row, rank_count, question, edit answers)
    must_be_few(poured, plan)
    return answers
  }

  bounds = jobs.map(first => plan.climbs.get(first)?.first_step else plan.steps.size)
  prove every job, first in jobs {
    0 <= first <= plan.climbs.size and bounds[job] == steps_before(plan.climbs, first)
  }

  prove every job in 1..jobs.size { bounds[job - 1] <= bounds[job] }

  by_job = parallel.map_parts(edit answers, bounds, (job, edit part) => {
    invariant answers.size == plan.steps.size
      and are_right<S>(plan, row, question, 0, answers, bounds[job])

    run_climbs<S>(plan, jobs[job], jobs[job + 1], row, rank_count, question, edit part)
  })

  prove by_job.size == jobs.size - 1
    and every job, poured in by_job { is_as_planned(poured, plan, jobs[job], jobs[job + 1]) }
  prove every job in 0..jobs.size {
    is_as_planned(by_job[..job].flat_map(poured => poured), plan, 0, jobs[job])
  }

  must_be_few(proof_only(by_job.flat_map(poured => poured)), plan)
  answers
}

// The places that each call of a tally's `add` was given.
type Poured = ProofOnly<List<Span>>

// Over all the jobs, none of the n items is added more than log2(n) + 1 times.
inline fn must_be_few(poured: Poured, plan: Plan) {
  proved require every place in 0..plan.place_count {
    1 << times_poured(place, poured) <= 2 * plan.item_count
  }
}

spec fn times_poured(place: Int, poured: [Span]) -> Int { poured.count(span => span.has(place)) }

// Whether each place was added once for each of the climbs `first..end` that has it.
spec fn is_as_planned(poured: [Span], plan: Plan, first: Int, end: Int) -> Bool {
  0 <= first <= end <= plan.climbs.size and every place in 0..plan.place_count {
    times_poured(place, poured)
      == climbs_with(place, plan.climbs[..end], plan.steps)
        - climbs_with(place, plan.climbs[..first], plan.steps)
  }
}

// Whether `answers` begins with the right ones for `count` steps, from the step `first` on.
internal spec fn are_right<S: Summary>(
  plan: Plan,
  row: [S.Entry],
  question: S.Question,
  first: Int,
  answers: [S.Answer],
  count: Int,
) -> Bool {
  row.size == plan.place_count
    and 0 <= first
    and first + count <= plan.steps.size
    and count <= answers.size
    and every at in first..first + count {
      step = plan.steps[at]
      held = row[plan.climbs[step.climb].start..step.end]
      S.is_right(question, S.held_for(held), answers[at - first])
    }
}

spec fn is_set_up_as<S: Summary>(summary: S, other: S) -> Bool {
  summary.rank_count() == other.rank_count() and summary.question() == other.question()
}

// Runs the climbs `first..end`. `answers` is for just their steps.
fn run_climbs<S: Summary>(
  plan: Plan,
  first: Int,
  end: Int,
  row: [S.Entry],
  rank_count: Size,
  question: S.Question,
  edit answers: [S.Answer],
) -> Poured {
  spec first_step = steps_before(plan.climbs, first)

  proved require row.size == plan.place_count, S.can_add(row, rank_count, 0)
  proved require 0 <= first <= end <= plan.climbs.size
  proved require answers.size == steps_before(plan.climbs, end) - first_step
  claim answers.size == old answers.size
    and are_right<S>(plan, row, question, first_step, answers, answers.size)
  claim is_as_planned(result, plan, first, end)

  var summary = S.empty(rank_count, question), held = row[..0], done = 0
  var poured: Poured = proof_only([])
  for climb in first..end {
    invariant done == steps_before(plan.climbs, climb) - first_step and done >= 0
    invariant are_right<S>(plan, row, question, first_step, answers, done)

    // Each climb so far has added its own places once, and no others.
    invariant is_as_planned(poured, plan, first, climb)

    proof plan.steps_are_in_order(climb + 1, end)
    summary.clear(held)
    size = plan.steps_in(plan.climbs[climb]).size
    run_climb(plan, climb, row, edit summary, edit answers[done..done + size], edit poured)
    done += size
    reach = plan.reach(plan.climbs[climb])
    held = row[reach.start..reach.end]
  }

  poured
}

inline fn run_climb<S: Summary>(
  plan: Plan,
  climb: Int,
  row: [S.Entry],
  edit summary: S,
  edit answers: [S.Answer],
  edit poured: Poured,
) {
  spec its = plan.climbs[climb]
  spec top_end = plan.steps[its.end_step - 1].end

  proved require 0 <= climb < plan.climbs.size, answers.size == its.end_step - its.first_step
  proved require row.size == plan.place_count, S.can_add(row, summary.rank_count(), 0)
  proved require summary.held().is_empty()
  claim answers.size == old answers.size
    and are_right<S>(plan, row, summary.question(), its.first_step, answers, answers.size)
  claim summary.held() == S.held_for(row[its.start..top_end]) and is_set_up_as(summary, old summary)
  claim every place in 0..row.size {
    times_poured(place, poured) == times_poured(place, old poured) + Int(its.has(place, plan.steps))
  }

  var end = plan.climbs[climb].start
  for done, step in plan.steps_in(plan.climbs[climb]) {
    invariant end == if done == 0 { its.start } else { plan.steps[its.first_step + done - 1].end }
    invariant summary.held() == S.held_for(row[its.start..end])
      and is_set_up_as(summary, old summary)
    invariant are_right<S>(plan, row, summary.question(), its.first_step, answers, done)
    invariant every place in 0..row.size {
      times_poured(place, poured) == times_poured(place, old poured) + Int(its.start <= place < end)
    }

    prove step == plan.steps[its.first_step + done] and step.climb == climb
    answers[done] = pour(row, end, step.end, edit summary, edit poured)
    end = step.end
  }
}

// Every add goes through here, so that it's recorded.
inline fn pour<S: Summary>(
  row: [S.Entry],
  start: Int,
  end: Int,
  edit summary: S,
  edit poured: Poured,
) -> S.Answer {
  proved require 0 <= start <= end <= row.size
  proved require S.can_add(row[start..end], summary.rank_count(), summary.held().size)
  claim summary.held() == (old summary).held() + S.held_for(row[start..end])
  claim is_set_up_as(summary, old summary)
    and S.is_right(summary.question(), summary.held(), result)
  claim poured == old poured + [Span { start, end }]

  poured = proof_only(poured + [Span { start, end }])
  summary.add(row[start..end])
}
