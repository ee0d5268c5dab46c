// Numbers the items' labels in the order that they're chosen, so that a tally compares small
// integers, and a text that many items have is kept once.
import ../numbers { Numbers, Width }
import ./ranking { rank_texts }

pub type Labels {
  // Each label once, least first, except that the empty one is last. A label's position here is its
  // rank.
  pub readonly texts: List<Frozen<Text>>,
  // The rank of each label that was given.
  pub readonly ranks: Numbers,
}
  claim every rank in @ranks.ints() { 0 <= rank < @texts.size }
  claim every later in 0..@texts.size {
    every at in 0..later { is_preferred(@texts[at].value, @texts[later].value) }
  }

spec fn is_preferred(label: Text, other: Text) -> Bool {
  label != "" and (other == "" or label < other)
}

// `label_of` is called once for each item, on this thread.
pub fn Labels.new<T>(items: [T], label_of: fn(T) -> Text) -> Labels {
  claim result.ranks.ints().size == items.size
  claim every at, rank in result.ranks.ints() { result.texts[rank].value == label_of(items[at]) }

  (distinct, ranks) = rank_texts(items, label_of)
  var texts = List<Frozen<Text>>()
  texts.reserve_exact(distinct.size)
  for text in take distinct { texts.push(Frozen.of(text)) }
  Labels.with_empty_last(texts, ranks)
}

// The texts are least first, so only the first can be empty.
fn Labels.with_empty_last(take texts: List<Frozen<Text>>, take ranks: Numbers) -> Labels {
  spec sorted = old texts
  spec given = (old ranks).ints()

  proved require ranks.can_be_counted(), texts.size <= ranks.size()
  proved require every rank in ranks.ints() { 0 <= rank < texts.size }
  proved require every later in 0..texts.size {
    every at in 0..later { texts[at].value < texts[later].value }
  }

  claim never panics
  claim result.ranks.ints().size == given.size
  claim every at, rank in result.ranks.ints() {
    result.texts[rank].value == sorted[given[at]].value
  }

  if not texts.is_empty() and texts[0].is_empty() {
    empty = texts.remove(0)
    texts.push(empty)
    match edit ranks {
      :narrow(numbers) => move_first_to(texts.size - 1, edit numbers)
      :wide(numbers) => move_first_to(texts.size - 1, edit numbers)
    }
  }

  Labels { texts, ranks }
}

fn move_first_to<N: Width>(last: Int, edit ranks: [N]) {
  proved require 0 <= last <= N.most(), every rank in ranks { rank.int() >= 0 }
  claim never panics
  claim ranks.size == old ranks.size
  claim every at, rank in old ranks {
    ranks[at].int() == if rank.int() == 0 { last } else { rank.int() - 1 }
  }

  for edit rank in ranks {
    rank = N.of_int(if rank.int() == 0 { last } else { rank.int() - 1 })
  }
}
