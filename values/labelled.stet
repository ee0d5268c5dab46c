// Keeps track of the k heaviest ranks, and of each one's least label.
//
// Labels are ranked as values are, so here they're numbers too. The Podium that chooses the ranks
// never sees them.
import ./answers { repeated }
import ./leader { Lead }
import ./podium { Natural, Podium, are_leads }
import ./summary { Summary }
import ./weighed { Weighed, can_weigh }

pub data Labelled { weighed: Weighed, label: Int }
pub data LabelledLead { lead: Lead, label: Int }

// Any label takes the place of this one.
const no_label = Int.max_value()

pub type LabelledPodium {
  podium: Podium,
  // Each rank's least label, also while it's cut from the list, since it may come back.
  labels: List<Int>,
  added: ProofOnly<List<Labelled>> = proof_only([]),
}

pub spec fn is_least_label(entries: [Labelled], rank: Int, label: Int) -> Bool {
  (any entry in entries { entry.weighed.rank == rank and entry.label == label })
    and every entry in entries { entry.weighed.rank != rank or label <= entry.label }
}

pub LabelledPodium is Summary {
  Held = Labelled

  spec fn ranks_in(entries: [Labelled]) -> [Labelled] {
    repeated(entries, entry => entry.weighed.weight)
  }

  spec fn can_add(entries: [Labelled], count: Int, held: Int) -> Bool {
    can_weigh(entries.map(entry => entry.weighed), count, held)
  }

  spec fn held(self) -> [Labelled] { @added }
  spec fn rank_count(self) -> Int { @podium.rank_count() }
  spec fn question(self) -> Natural { @podium.question() }

  spec fn is_right(k: Natural, held: [Labelled], answer: List<LabelledLead>) -> Bool {
    are_leads(held.map(entry => entry.weighed.rank), k, answer.map(top => top.lead))
      and every top in answer { is_least_label(held, top.lead.rank, top.label) }
  }

  fn empty(rank_count: Size, k: Natural) -> LabelledPodium {
    LabelledPodium {
      podium: Podium.empty(rank_count, k),
      labels: List.filled(rank_count, no_label),
    }
  }

  fn blank() -> List<LabelledLead> { [] }

  fn add(edit self, entries: [Labelled]) -> List<LabelledLead> {
    for entry in entries {
      edit least = @labels[entry.weighed.rank]
      least = min(least, entry.label)
    }

    leads = @podium.add(entries.map(entry => entry.weighed))
    @added = proof_only(@added + repeated(entries, entry => entry.weighed.weight))
    leads.map(lead => LabelledLead { lead, label: @labels[lead.rank] })
  }

  fn clear(edit self, held: [Labelled]) {
    for entry in held { @labels[entry.weighed.rank] = no_label }

    @podium.clear(held.map(entry => entry.weighed))
    @added = proof_only([])
  }
}
