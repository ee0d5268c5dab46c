fn numbers_and_texts(given: [Text]) -> (List<Int>, List<Text>) {
  labels = Labels.new(given, text => text)
  numbers = List.filled_by(given.size, item => labels.number(item))
  (numbers, numbers.map(number => labels.text(number).value))
}

test "an empty label has the number that loses to every name" {
  given: List<Text> = ["Bo", "", "Ann", ""]
  expect numbers_and_texts(given) == ([2, no_label, 1, no_label], given)
}

test "the repeat of a long label keeps its name, though an empty text is ranked in its place" {
  given: List<Text> = ["A".repeat(200), "Bo", "A".repeat(200)]
  expect numbers_and_texts(given) == ([1, 2, 1], given)
}
