import system { FakeLog, FakeStdout }

test "all get the same fuel, trails beat daydreams, and only the hoarder faults" {
  var stdout = FakeStdout.new()
  code = with Console = edit stdout, Log = FakeLog.new() { main() }
  expect code == 0
  expect stdout.out.utf8_lossy().lines().last_items(5).join("\n") == """
    A dreamer.ant: 15 food, 359,959 of 360,000 fuel
    B hoarder.ant: 0 food, 84,600 of 360,000 fuel
      its ant 0 stopped with stack_overflow at byte 2
    C rambler.ant: 49 food, 359,908 of 360,000 fuel
    D tracker.ant: 58 food, 359,871 of 360,000 fuel
    """
}
