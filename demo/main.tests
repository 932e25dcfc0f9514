import system { FakeEnv, FakeLog, FakeStdout }
import unix { FakeStderr }

data Ending { code: u8, printed: Text, complaint: Text }

fn run_demo(arguments: List<Text>) -> Ending {
  var stdout = FakeStdout.new(), stderr = FakeStderr.new()
  env = FakeEnv { arguments }
  code = with Console = edit stdout, Stderr = edit stderr, Env = env, Log = FakeLog.new() { main() }
  Ending { code, printed: stdout.out.utf8_lossy(), complaint: stderr.bytes.utf8_lossy() }
}

test "all get the same fuel, trails beat daydreams, and only the hoarder faults" {
  ended = run_demo(if each(false, true) { ["0"] } else { [] })
  expect ended.code == 0 and ended.printed.starts_with("Seed 0\n+---")
  expect ended.printed.lines().last_items(5).join("\n") == """
    A dreamer.ant: 15 food, 359,959 of 360,000 fuel
    B hoarder.ant: 0 food, 84,600 of 360,000 fuel
      its ant 0 stopped with stack_overflow at byte 2
    C rambler.ant: 49 food, 359,908 of 360,000 fuel
    D tracker.ant: 58 food, 359,871 of 360,000 fuel
    """
}

test "another seed is printed first, and gives another game" {
  (argument, seed, food) = each(
    ("1", "1", "17 0 46 85"),
    ("001", "1", "17 0 46 85"),
    ("7", "7", "19 0 43 75"),
    ("18446744073709551615", "18446744073709551615", "18 0 41 79"),
  )

  ended = run_demo([argument])
  expect ended.code == 0 and ended.printed.starts_with("Seed {seed}\n+---")
  scores = ended.printed.lines().filter(line => line.contains(" food, "))
  expect scores.map(line => line.words().list()[2]).join(" ") == food
}

test "any other arguments are refused, and nothing is played" {
  arguments = each("18446744073709551616", "-1", "+1", "abc", "1,2", "", " 1", "1_0", "--help")
  expect run_demo(arguments.split(',').map(argument => Text(argument))) == Ending {
    code: 2,
    printed: "",
    complaint: "give no argument, or one seed from 0 to 18446744073709551615, in plain digits\n",
  }
}
