// Numbers the items' labels, so that a tally compares small integers, and a text that many items
// have is kept once. A name is a label that isn't empty. Its number is its rank, and an item that
// has no name gets `no_label`, so the least number always belongs to the label that's shown.
import ../numbers { Numbers }
import ./labelled_podium { no_label }
import ./ranking { rank_texts }
import ./runs { is_rising }

pub type Labels {
  // Each label once, least first. The first may be empty though no item has it, since `rank_texts`
  // ranks an empty text in place of a repeat.
  pub readonly texts: List<Frozen<Text>>,
  // Each item's position in `texts`.
  pub readonly ranks: Numbers,
  // Where the names begin in `texts`.
  first_name: Int,
}
  claim every rank in @ranks.ints() { 0 <= rank < @texts.size }
  claim every at, text in @texts { (text.value == "") == (at < @first_name) }
  claim every later in 0..@texts.size {
    every at in 0..later { @texts[at].value < @texts[later].value }
  }

// `label_of` is called once for each item, on this thread.
pub fn Labels.new<T>(items: [T], label_of: fn(T) -> Text) -> Labels {
  claim result.ranks.ints().size == items.size
  claim every at, rank in result.ranks.ints() { result.texts[rank].value == label_of(items[at]) }

  (distinct, ranks) = rank_texts(items, label_of)
  Labels.of_ranked(distinct, ranks)
}

// An importer's proof may have to look inside `Labels.new`, but can go by this function's claims.
fn Labels.of_ranked(take distinct: List<Text>, take ranks: Numbers) -> Labels {
  spec sorted = old distinct

  proved require is_rising(distinct), every rank in ranks.ints() { 0 <= rank < distinct.size }
  claim never panics
  claim result.ranks.ints() == (old ranks).ints() and result.texts.size == sorted.size
  claim every rank, text in result.texts { text.value == sorted[rank] }

  first_name = Int(not distinct.is_empty() and distinct[0].is_empty())
  var texts = List<Frozen<Text>>()
  texts.reserve_exact(distinct.size)
  for text in take distinct { texts.push(Frozen.of(text)) }
  Labels { texts, ranks, first_name }
}

// Each item's number.
pub spec fn Labels.numbers(self) -> [Int] {
  @ranks.ints().map(rank => if rank < @first_name { no_label } else { rank })
}

pub inline fn Labels.number(self, item: Int) -> Int {
  rank = @ranks.get(item)
  if rank < @first_name { no_label } else { rank }
}

// The label that has this number. If any is empty, it's the first.
pub inline fn Labels.text(self, number: Int) -> Frozen<Text> {
  @texts[if number == no_label { 0 } else { number }]
}

pub spec fn Labels.has_text(self, number: Int) -> Bool {
  if number == no_label { @texts.size > 0 } else { 0 <= number < @texts.size }
}
