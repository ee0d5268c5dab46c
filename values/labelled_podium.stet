// Keeps track of the k heaviest ranks, and of each one's least label.
//
// Labels are ranked as values are, so here they're numbers too. The Podium that chooses the ranks
// never sees them.
import ./answers { repeated }
import ./leader { Lead }
import ./podium { Natural, Podium, are_leads }
import ./summary { Summary }
import ./weighed { Weighed, spelled_out }

part proofs/labelled_podium

pub data Labelled { weighed: Weighed, label: Int }
pub data LabelledLead { lead: Lead, label: Int }

// The number for no label, or an empty one. Any other takes its place.
pub const no_label = Int.max_value()

pub type LabelledPodium {
  podium: Podium,
  // Each rank's least label, also while it's cut from the list, since it may come back.
  labels: List<Int>,
  added: ProofOnly<List<Labelled>> = proof_only([]),
}
  claim @labels.size == @podium.rank_count() and are_least(@labels, @added)
  claim @podium.held() == @added.map(entry => entry.weighed.rank)

spec fn copies_of(entries: [Labelled]) -> [Labelled] {
  repeated(entries, entry => entry.weighed.weight)
}

spec fn is_least_label(entries: [Labelled], rank: Int, label: Int) -> Bool {
  (any entry in entries { entry.weighed.rank == rank and entry.label == label })
    and every entry in entries { entry.weighed.rank != rank or label <= entry.label }
}

// As `is_least_label`, where the ranks and their labels are in two lists.
pub spec fn is_least_in(ranks: [Int], labels: [Int], top: LabelledLead) -> Bool {
  ranks.size == labels.size
    and (any at in 0..ranks.size { ranks[at] == top.lead.rank and labels[at] == top.label })
    and every at, rank in ranks { rank != top.lead.rank or top.label <= labels[at] }
}

pub LabelledPodium is Summary {
  Held = Labelled

  spec fn held_for(entries: [Labelled]) -> [Labelled] { copies_of(entries) }

  spec fn can_add(entries: [Labelled], count: Int, held: Int) -> Bool {
    held + copies_of(entries).size <= Int.max_value()
      and every entry in entries { 0 <= entry.weighed.rank < count and entry.weighed.weight > 0 }
  }

  spec fn held(self) -> [Labelled] { @added }
  spec fn rank_count(self) -> Int { @podium.rank_count() }
  spec fn question(self) -> Natural { @podium.question() }

  spec fn is_right(k: Natural, held: [Labelled], answer: List<LabelledLead>) -> Bool {
    are_leads(held.map(entry => entry.weighed.rank), k, answer.map(top => top.lead))
      and every top in answer { is_least_label(held, top.lead.rank, top.label) }
  }

  fn empty(rank_count: Size, k: Natural) -> LabelledPodium {
    LabelledPodium {
      podium: Podium.empty(rank_count, k),
      labels: List.filled(rank_count, no_label),
    }
  }

  fn blank() -> List<LabelledLead> { [] }

  fn add(edit self, entries: [Labelled]) -> List<LabelledLead> {
    claim never panics

    proof copies_are_alike(entries)
    for done, entry in entries {
      invariant are_least(@labels, @added + entries[..done])

      edit least = @labels[entry.weighed.rank]
      least = min(least, entry.label)
    }

    leads = @podium.add(entries.map(entry => entry.weighed))
    @added = proof_only(@added + copies_of(entries))
    leads.map(lead => LabelledLead { lead, label: @labels[lead.rank] })
  }

  fn clear(edit self, held: [Labelled]) {
    claim never panics

    proof copies_are_alike(held)
    for done, entry in held {
      invariant every rank, label in @labels {
        label == no_label or any later in held[done..] { later.weighed.rank == rank }
      }

      @labels[entry.weighed.rank] = no_label
    }

    @podium.clear(held.map(entry => entry.weighed))
    @added = proof_only([])
  }
}
