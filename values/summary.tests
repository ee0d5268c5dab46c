import ../test/helpers/forms { Form }
import ../tree/layout { Layout }
import ../tree/samples { Recipe }
import ../tree/shape { Shape }
import ./halves { Halves }
import ./labelled_podium { Labelled, LabelledPodium }
import ./leader { Leader }
import ./podium { Podium }
import ./pyramid { Pyramid }
import ./variety { Variety }
import ./weighed { Weighed }

// What a new tally answers for each step's branch.
fn afresh<S: Summary>(
  plan: Plan,
  row: [S.Entry],
  rank_count: Size,
  question: S.Question,
) -> List<S.Answer> {
  plan.steps.map(step => {
    span = plan.span(step.node)
    var summary = S.empty(rank_count, question)
    summary.add(row[span.start..span.end])
  })
}

test "a reused tally answers as a new one would, however the jobs are divided" (
  recipe: Recipe,
  least_work: u8,
) {
  sample = recipe.sample()
  plan = Plan.new(Layout.new(Shape.new(sample.parents), sample.own_counts()).0)
  ranks = sample.items.map(item => u32((item.1 + 50) / 10))
  count = recipe.values
  expect summarize<Variety<u32>>(plan, ranks, count, Unasked {}, least_work)
    == afresh<Variety<u32>>(plan, ranks, count, Unasked {})
  expect summarize<Leader<u32>>(plan, ranks, count, Unasked {}, least_work)
    == afresh<Leader<u32>>(plan, ranks, count, Unasked {})
  expect summarize<Halves<u32>>(plan, ranks, count, Unasked {}, least_work)
    == afresh<Halves<u32>>(plan, ranks, count, Unasked {})

  row = List.filled_by(ranks.size, at => Weighed { rank: ranks[at], weight: 1 + at * at % 7 })
  expect summarize<Podium>(plan, row, count, 3, least_work) == afresh<Podium>(plan, row, count, 3)
  expect summarize<Pyramid>(plan, row, count, :middle, least_work)
    == afresh<Pyramid>(plan, row, count, :middle)

  labelled = List.filled_by(row.size, at => Labelled { weighed: row[at], label: at * 5 % 11 })
  expect summarize<LabelledPodium>(plan, labelled, count, 3, least_work)
    == afresh<LabelledPodium>(plan, labelled, count, 3)
}

// A tally that counts how often it's given each rank. Clearing doesn't reset that.
data Meter { adds: List<Int>, most: Int = 0, added: ProofOnly<List<Int>> = proof_only([]) }

// The ranks `first..first + size` were just added, and none has been added over `most` times.
data Reading { first: Int = 0, size: Int = 0, most: Int = 0 }

Meter is Summary {
  spec fn held_for(ranks: [Int]) -> [Int] { ranks }
  spec fn can_add(ranks: [Int], count: Int, held: Int) -> Bool { can_count(ranks, count, held) }
  spec fn held(self) -> [Int] { @added }
  spec fn rank_count(self) -> Int { @adds.size }
  spec fn question(self) -> Unasked { Unasked {} }
  spec fn is_right(_: Unasked, _ranks: [Int], _answer: Reading) -> Bool { true }

  fn empty(rank_count: Size, _: Unasked) -> Meter { Meter { adds: List.filled(rank_count, 0) } }
  fn blank() -> Reading { Reading {} }

  fn add(edit self, ranks: [Int]) -> Reading {
    for rank in ranks {
      @adds[rank] += 1
      @most = max(@most, @adds[rank])
    }

    @added = proof_only(@added + ranks)
    Reading { first: ranks.first() else 0, size: ranks.size, most: @most }
  }

  fn clear(edit self, _held: [Int]) { @added = proof_only([]) }
}

// Each item's rank is its place. Each job has a tally of its own, so their readings are added up.
fn most_adds(parents: [Int?], counts: [Int], least_work: Int) -> Int {
  plan = Plan.new(Layout.new(Shape.new(parents), counts).0)
  places = List.filled_by(plan.place_count, place => Int(place))
  var adds = List.filled(places.size, 0), most = 0
  for reading in summarize<Meter>(plan, places, places.size, Unasked {}, least_work) {
    for edit count in adds[reading.first..][..reading.size] { count += 1 }
    most = max(most, reading.most)
  }

  max(most, adds.max() else 0)
}

test "a built-in tally is given no item more than log2(n) + 1 times" (
  recipe: Recipe,
  least_work: u8,
) {
  sample = recipe.sample()
  most = most_adds(sample.parents, sample.own_counts(), least_work)
  expect if recipe.items == 0 { most == 0 } else { 1 << (most - 1) <= recipe.items }
}

test "a built-in tally is given an item once in a chain, and once a level in a balanced tree" {
  (form, expected) = each((Form.chain, 1), (Form.star, 2), (Form.comb, 2), (Form.binary, 10))
  expect most_adds(form.parents(1023), List.filled(1023, 1), each(0, least_job)) == expected
}
