import system { FakeLog, FakeStdout }

test "Ann is a big spender in Retail, though in neither of its departments" {
  var stdout = FakeStdout.new()
  code = with Console = edit stdout, Log = FakeLog.new() { main() }
  expect code == 0
  expect stdout.out.utf8_lossy().contains("""
    Retail: 3 customers, 1 at $100 or more
      most sales: Ann (2)
      median sale: $40
      only here: Ann, Bo
    Shops: 2 customers, 0 at $100 or more
      most sales: Ann (1)
      median sale: $40
      only here: Bo
    Online: 2 customers, 0 at $100 or more
    """)
}

test "the biggest customers go by dollars, and not by sales" {
  var stdout = FakeStdout.new()
  code = with Console = edit stdout, Log = FakeLog.new() { main() }
  expect code == 0
  expect stdout.out.utf8_lossy().contains("""
    Biggest customers
      Company: Cy $680, Ann $110
      Retail: Ann $110, Cy $30
      Shops: Ann $60, Bo $20
      Online: Ann $50, Cy $30
      Wholesale: Cy $650, Di $90
    Three quarters of all sales are for $250 or less
    """)
}

test "the most frequent customers are shown by their labels, and not in lower case" {
  var stdout = FakeStdout.new()
  code = with Console = edit stdout, Log = FakeLog.new() { main() }
  expect code == 0
  expect stdout.out.utf8_lossy().contains("Most frequent customers: Cy (3), Ann (2)")
}
