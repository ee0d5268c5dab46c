test "a rank is a value's position among the distinct values" (values: List<i8>) {
  ranking = Ranking.new(values)
  expect ranking.distinct == Set.of(values).keys().sorted()
  expect ranking.ranks.map(rank => ranking.distinct[rank]) == values
}
