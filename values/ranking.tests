import random

// The plain version, which sorts all the values at once.
fn plain_ranking<V: Owned + Copy + Ordered>(values: [V]) -> (List<V>, List<Int>) {
  var by_value = List.filled_by(values.size, at => Int(at))
  by_value.sort_with((a, b) => values[a] < values[b])

  var distinct = List<V>(), ranks = List.filled(values.size, 0)
  for at in by_value {
    if distinct.last() != values[at] { distinct.push(values[at]) }
    ranks[at] = distinct.size - 1
  }

  (distinct, ranks)
}

fn fast_ranking<V: Owned + Copy + Ordered>(values: [V], tuning: Tuning) -> (List<V>, List<Int>) {
  ranking = Ranking<V>.new(values, value => value, tuning)
  (ranking.distinct, ranking.ranks.list())
}

test "a rank is a value's position among the distinct values" (values: List<i8>) {
  (distinct, ranks) = fast_ranking(values, Tuning {})
  expect distinct == Set.of(values).keys().sorted()
  expect ranks.map(rank => distinct[rank]) == values
}

type Pattern = even | skewed | rising | falling | drifting | mostly_one

fn Pattern.values(self, count: Int, variety: Int, seed: u32) -> List<Int> {
  var rng = random.new(seed)
  List.filled_by(count, at => match self {
    :even => rng.below(variety)
    :skewed => rng.below(1 + rng.below(1 + rng.below(variety)))
    :rising => at * variety / count
    :falling => -at * variety / count
    :drifting => at / 16 + rng.below(variety)
    :mostly_one => if rng.below(8) == 0 { rng.below(variety) } else { variety / 2 }
  })
}

// Sizes this small take a short list through many chunks, piles and rounds.
fn tiny_tuning(seed: u32) -> Tuning {
  var rng = random.new(seed)
  Tuning {
    chunk: rng.between(1, 50),
    pile: rng.between(1, 30),
    chunks_per_batch: rng.between(1, 4),
    most_searched: rng.below(100),
    least_wide: rng.below(2) * narrow_limit,
    longest_short: rng.below(6),
  }
}

test "ranks are the plain ones, however the work is divided" (
  pattern: Pattern,
  count: u8,
  variety: u8,
  seed: u32,
) {
  numbers = pattern.values(2 * Int(count), Int(variety) + 1, seed)
  tuning = tiny_tuning(~seed)
  expect fast_ranking(numbers, tuning) == plain_ranking(numbers)

  texts = numbers.map(number => "customer{number}@example.com")
  expect fast_ranking(texts, tuning) == plain_ranking(texts)

  // The two zeros are one value, also when they're a part of one.
  floats = numbers.map(number => F64(number % 5 - 2) * F64(number % 3 - 1))
  expect fast_ranking(floats, tuning) == plain_ranking(floats)
  pairs = List.filled_by(numbers.size, at => (floats[at], numbers[at] % 7))
  expect fast_ranking(pairs, tuning) == plain_ranking(pairs)
}

test "the first NaN is reported, whichever batch it's in" (seed: u32, first: u8) {
  values = List.filled_by(300, at => if at == first or at == 299 { 0.0 / 0.0 } else { F64(at % 9) })
  expect fast_ranking(values, tiny_tuning(seed)) fails Unranked { at: first }
}

test "each item's value is asked for once, in order" (seed: u32) {
  items = Pattern.skewed.values(200, 40, seed)
  var asked = List<Int>()
  _ = Ranking<Int>.new(items, item => {
    asked.push(item)
    item
  }, tiny_tuning(seed))

  expect asked == items
}

test "texts get their own ranks, whichever are long, and each is asked for once, in order" (
  pattern: Pattern,
  count: u8,
  variety: u8,
  seed: u32,
) {
  texts = pattern.values(2 * Int(count), Int(variety) + 1, seed)
    .map(number => "{number}".repeat(number.abs() % 4))
  var asked = List<Text>()
  (distinct, ranks) = rank_texts(texts, text => {
    asked.push(text)
    text
  }, tiny_tuning(~seed))

  expect asked == texts and ranks.list().map(rank => distinct[rank]) == texts
  expect distinct == plain_ranking(texts).0 or distinct == plain_ranking(texts + [""]).0
}
