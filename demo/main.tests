import system { FakeLog, FakeStdout }

test "the demo tells its story" {
  var stdout = FakeStdout.new()
  code = with Console = edit stdout, Log = FakeLog.new() { main() }
  expect code == 0
  expect stdout.out.utf8_lossy().trim() == """
    while 1 is on its way, 2 is pending
    once it has come, 2 is visible
    gave up on 3
    takings parked cake at 4: it has no price
    baskets: Map \{ "Ann": ["tea", "cake"], "Bo": ["tea", "tea"] }
    takings: Map \{ "tea": 900 }
    takings, version 1: Map \{ "tea": 900, "cake": 450 }
    takings switched to its rebuild
    takings, version 2: Map \{ "tea": 990, "cake": 495 }
    """
}
