test "the results are the same on either side of the limit" {
  size = each(0, least_shared - 1, least_shared)
  numbers = List.filled_by(size, number => Int(number))
  expect map(numbers, number => 2 * number) == numbers.map(number => 2 * number)
  expect both(size, () => numbers.sum(), () => numbers.last()) == (numbers.sum(), numbers.last())
}
