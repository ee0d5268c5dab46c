// Runs each built-in tally on a row of ranks. The answers are in the order of the steps.
import ../tree/plan { Plan }
import ./answers { distinct_count, mode_comes_first }
import ./halves { Halves, RankPair, is_middle }
import ./labelled_podium {
  Labelled, LabelledLead, LabelledPodium, copies_are_alike, is_least_in, rows_agree,
}
import ./label_numbers { Labels }
import ./leader { Lead, Leader, is_lead }
import ./podium { Natural, Podium, are_leads }
import ./pyramid { Pyramid, Target, is_on_target }
import ./ranking { Ranking }
import ./summary { Unasked, summarize }
import ./variety { Variety }
import ./weighed { WeighedRow, spelled_out }

pub fn count_distinct<V: Owned + Copy + Ordered>(plan: Plan, ranking: Ranking<V>) -> List<Int> {
  require ranking.ranks.size() == plan.place_count
  claim result.size == plan.steps.size
  claim every at, answer in result {
    answer == distinct_count(plan.held_at(at, ranking.ranks.ints()))
  }

  match ranking.ranks {
    :narrow(ranks) => summarize<Variety<u32>>(plan, ranks, ranking.distinct.size, Unasked {})
    :wide(ranks) => summarize<Variety<Int>>(plan, ranks, ranking.distinct.size, Unasked {})
  }
}

pub fn find_leads<V: Owned + Copy + Ordered>(plan: Plan, ranking: Ranking<V>) -> List<Lead> {
  require ranking.ranks.size() == plan.place_count
  claim result.size == plan.steps.size
  claim every at, answer in result { is_lead(plan.held_at(at, ranking.ranks.ints()), answer) }

  match ranking.ranks {
    :narrow(ranks) => summarize<Leader<u32>>(plan, ranks, ranking.distinct.size, Unasked {})
    :wide(ranks) => summarize<Leader<Int>>(plan, ranks, ranking.distinct.size, Unasked {})
  }
}

pub fn find_middles<V: Owned + Copy + Ordered>(plan: Plan, ranking: Ranking<V>) -> List<RankPair?> {
  require ranking.ranks.size() == plan.place_count
  claim result.size == plan.steps.size
  claim every at, answer in result { is_middle(plan.held_at(at, ranking.ranks.ints()), answer) }

  match ranking.ranks {
    :narrow(ranks) => summarize<Halves<u32>>(plan, ranks, ranking.distinct.size, Unasked {})
    :wide(ranks) => summarize<Halves<Int>>(plan, ranks, ranking.distinct.size, Unasked {})
  }
}

pub fn find_top_ranks(plan: Plan, row: WeighedRow, k: Natural) -> List<List<Lead>> {
  require row.entries.size == plan.place_count
  claim result.size == plan.steps.size
  claim every at, answer in result {
    are_leads(spelled_out(plan.held_at(at, row.entries)), k, answer)
  }

  summarize<Podium>(plan, row.entries, row.rank_count, k)
}

pub fn find_labelled_top_ranks(
  plan: Plan,
  row: WeighedRow,
  labels: Labels,
  k: Natural,
) -> List<List<LabelledLead>> {
  require row.entries.size == plan.place_count, labels.ranks.size() == plan.place_count
  claim result.size == plan.steps.size
  claim every at, answer in result {
    are_leads(spelled_out(plan.held_at(at, row.entries)), k, answer.map(top => top.lead))
      and every top in answer {
        is_least_in(
          plan.held_at(at, row.entries).map(entry => entry.rank),
          plan.held_at(at, labels.numbers()),
          top,
        )
      }
  }

  entries = List.filled_by(row.entries.size, at => Labelled {
    weighed: row.entries[at],
    label: labels.number(at),
  })

  prove entries.map(entry => entry.weighed) == row.entries
  proof copies_are_alike(entries)
  tops = summarize<LabelledPodium>(plan, entries, row.rank_count, k)
  prove every at, answer in tops {
    are_leads(spelled_out(plan.held_at(at, row.entries)), k, answer.map(top => top.lead))
      and every top in answer {
        is_least_in(
          plan.held_at(at, row.entries).map(entry => entry.rank),
          plan.held_at(at, labels.numbers()),
          top,
        )
      }
  } by {
    rows_agree(
      plan.held_at(at, entries),
      plan.held_at(at, row.entries),
      plan.held_at(at, labels.numbers()),
      k,
      answer,
    )
  }

  tops
}

pub fn find_targets(plan: Plan, row: WeighedRow, target: Target) -> List<RankPair?> {
  require row.entries.size == plan.place_count
  claim result.size == plan.steps.size
  claim every at, answer in result {
    is_on_target(target, spelled_out(plan.held_at(at, row.entries)), answer)
  }

  summarize<Pyramid>(plan, row.entries, row.rank_count, target)
}

pub fn find_weighed_leads(plan: Plan, row: WeighedRow) -> List<Lead> {
  require row.entries.size == plan.place_count
  claim result.size == plan.steps.size
  claim every at, answer in result { is_lead(spelled_out(plan.held_at(at, row.entries)), answer) }

  tops = find_top_ranks(plan, row, 1)
  prove every at, top in tops {
    is_lead(spelled_out(plan.held_at(at, row.entries)), first_lead(top))
  } by {
    mode_comes_first(spelled_out(plan.held_at(at, row.entries)), 1, top.map(lead => lead.rank))
  }

  tops.map(first_lead)
}

fn first_lead(top: [Lead]) -> Lead {
  if top.is_empty() { Lead {} } else { top[0] }
}
