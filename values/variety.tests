data Tiny { number: Int }

Tiny is Width {
  fn most() -> Int { 3 }
  fn of_int(number: Int) -> Tiny { Tiny { number } }
  fn int(self) -> Int { @number }
}

test "a tally that runs out of marks forgets the old ones" {
  var variety = Variety<Tiny>.empty(3, Unasked {})
  for number in [0, 1, 1, 0, 2, 2, 0, 1, 2, 0] {
    ranks = [Tiny { number }, Tiny { number }]
    expect variety.add(ranks) == 1
    variety.clear(ranks)
  }
}
