import system { FakeLog, FakeStdout }

test "Ann is a big spender in Retail, though in neither of its departments" {
  var stdout = FakeStdout.new()
  code = with Console = edit stdout, Log = FakeLog.new() { main() }
  expect code == 0
  expect stdout.out.utf8_lossy().contains("""
    Retail: 3 customers, 1 at $100 or more
      most sales: Ann (2)
      median sale: $40
      only here: Ann, Bo
    Shops: 2 customers, 0 at $100 or more
      most sales: Ann (1)
      median sale: $40
      only here: Bo
    Online: 2 customers, 0 at $100 or more
    """)
}
