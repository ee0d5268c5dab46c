// How labelled entries relate to the plain ones that the Podium is given.
part of labelled_podium

// Each rank has the least label that it has been given, if any.
spec fn are_least(labels: [Int], entries: [Labelled]) -> Bool {
  (every entry in entries {
    0 <= entry.weighed.rank < labels.size and labels[entry.weighed.rank] <= entry.label
  })
    and every rank, label in labels {
      label == no_label
        or any entry in entries { entry.weighed.rank == rank and entry.label == label }
    }
}

// Repeating the entries spells out the same ranks, and loses none of them.
pub proof fn copies_are_alike(entries: [Labelled]) {
  require every entry in entries { entry.weighed.weight > 0 }
  decreases entries.size

  claim copies_of(entries).map(entry => entry.weighed.rank)
    == spelled_out(entries.map(entry => entry.weighed))
  claim every entry in entries { copies_of(entries).has(entry) }

  if not entries.is_empty() { copies_are_alike(entries[..entries.size - 1]) }
}

// A right answer for the labelled entries is right for the two lists that they were made from.
pub proof fn rows_agree(
  entries: [Labelled],
  row: [Weighed],
  labels: [Int],
  k: Natural,
  answer: List<LabelledLead>,
) {
  require entries.size == row.size == labels.size
  require every at, entry in entries {
    entry.weighed == row[at] and entry.label == labels[at] and entry.weighed.weight > 0
  }

  require LabelledPodium.is_right(k, LabelledPodium.held_for(entries), answer)
  claim are_leads(spelled_out(row), k, answer.map(top => top.lead))
  claim every top in answer { is_least_in(row.map(entry => entry.rank), labels, top) }

  copies_are_alike(entries)
  prove entries.map(entry => entry.weighed) == row
}
