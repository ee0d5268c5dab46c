// Numbers the items' labels by their order, so that a tally compares small integers, and a text
// that many items have is kept once.
import ../numbers { Numbers }
import ./ranking { Ranking }

pub type Labels {
  // Each label once, least first. A label's position here is its rank.
  pub readonly texts: List<Frozen<Text>>,
  // The rank of each label that was given.
  pub readonly ranks: Numbers,
}
  claim every rank in @ranks.ints() { 0 <= rank < @texts.size }
  claim every later in 0..@texts.size {
    every at in 0..later { @texts[at].value < @texts[later].value }
  }

// `label_of` is called once for each item, on this thread.
pub fn Labels.new<T>(items: [T], label_of: fn(T) -> Text) -> Labels {
  claim result.ranks.ints().size == items.size
  claim every at, rank in result.ranks.ints() { result.texts[rank].value == label_of(items[at]) }

  ranking = Ranking<Text>.new(items, label_of) catch _ { panic("a text has no NaN") }
  Labels { texts: ranking.distinct.map(text => Frozen.of(text)), ranks: ranking.ranks }
}
