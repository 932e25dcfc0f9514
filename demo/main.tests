import system { FakeLog, FakeStdout }

test "all get the same fuel, trails beat daydreams, and only the hoarder faults" {
  var stdout = FakeStdout.new()
  code = with Console = edit stdout, Log = FakeLog.new() { main() }
  expect code == 0
  expect stdout.out.utf8_lossy().lines().last_items(5).join("\n") == """
    A dreamer.ant: 11 food, 359,972 of 360,000 fuel
    B hoarder.ant: 0 food, 84,600 of 360,000 fuel
      its ant 0 stopped with stack_overflow at byte 2
    C rambler.ant: 39 food, 359,947 of 360,000 fuel
    D tracker.ant: 91 food, 359,832 of 360,000 fuel
    """
}
