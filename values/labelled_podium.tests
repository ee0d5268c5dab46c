fn entry(rank: Int, weight: Int, label: Int) -> Labelled {
  Labelled { weighed: Weighed { rank, weight }, label }
}

fn top(rank: Int, count: Int, label: Int) -> LabelledLead {
  LabelledLead { lead: Lead { rank, count }, label }
}

test "a rank that was cut from the list comes back with its least label" {
  var tally = LabelledPodium.empty(2, 1)
  expect tally.add([entry(0, 5, 7), entry(1, 1, 3)]) == [top(0, 5, 7)]
  expect tally.add([entry(1, 9, 4)]) == [top(1, 10, 3)]
  expect tally.add([entry(1, 1, 2)]) == [top(1, 11, 2)]
}

test "clearing forgets the labels" {
  var tally = LabelledPodium.empty(1, 1)
  _ = tally.add([entry(0, 1, 3)])
  tally.clear([entry(0, 1, 3)])
  expect tally.add([entry(0, 1, 8)]) == [top(0, 1, 8)]
}
