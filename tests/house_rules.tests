// The owner's cases for house rules, and others like them, through the package's public names.

import antfuel { Action, Ant, AntId, BannedAtByte, BannedAtLine, BlockCost, HouseRules, Program }
import antfuel { Sense, Word, World, assemble, assemble_under }
import /machine/helpers { example_rules, program_under }

// A world that knows nothing of house rules.
data Plain { actions: Int = 0 }

Plain is World {
  fn sense(edit self, _ant: AntId, _sense: Sense) -> Word { 0 }

  fn act(edit self, _ant: AntId, _action: Action) -> Bool {
    @actions += 1
    true
  }
}

test "an ant pays the house's prices" {
  bytes = assemble("go: push 6, push 7, mul, drop, act move, drop, act mark, drop, jump go")
  (program, cost, actions, fuel) =
    each((Program.load_under(bytes, example_rules()), 78, 24, 64), (Program.load(bytes), 50, 40, 0))

  expect program.block_costs() == [BlockCost { offset: 0, cost }]
  var ant = Ant(program), world = Plain {}
  for _ in 0..100 { ant.run(10, edit world) }
  expect world.actions == actions and ant.fuel == fuel
}

test "the dearest block that there can be is charged in full" {
  rules = HouseRules.parse("price drop 10000\nprice halt 10000")
  program = program_under(rules, "drop\n".repeat(65_535) + "halt")
  expect program.block_costs() == [BlockCost { offset: 0, cost: 655_360_000 }]

  var ant = Ant(program), world = Plain {}
  ant.run(655_359_999, edit world)
  expect ant.status == :suspended and ant.spent() == 0

  ant.run(1, edit world)
  expect ant.status == :faulted(:stack_underflow, 0) and ant.fuel == 0
}

test "a banned instruction is refused, even where it can't be reached" {
  bytes: List<u8> = [0x30, 0, 0, 0x40, 8, 0x35]
  expect Program.load_under(bytes, example_rules()) fails BannedAtByte { at: 3 }
  expect Program.load(bytes) succeeds

  source = "go: jump go\nsense random\nhalt"
  expect assemble_under(source, example_rules()) fails BannedAtLine { line: 2 }
  expect assemble(source) == bytes
}

test "a ban has a reason of its own" {
  expect "{BannedAtByte { at: 3 }}" == "the instruction at byte 3 is banned by the house rules"
  expect "{BannedAtLine { line: 2 }}" == "line 2: that instruction is banned by the house rules"
}

test "a ban on jump doesn't stop a block from running on into the next" {
  var ant = Ant(program_under(HouseRules.parse("ban jump"), "push 0\na: jump_if a, halt"))
  var world = Plain {}
  ant.run(4, edit world)
  expect ant.status == :halted
}

fn halt_under(rules: Str) -> Program { program_under(HouseRules.parse(rules), "halt") }

test "programs and their ants are only equal under equal rules, even rules that they don't use" {
  plain = Program.load(assemble("halt"))
  same = halt_under(each("", "price add 1 ; as ever"))
  other = halt_under(each("price add 2", "ban add", "sense hour costs 1 takes 0"))
  expect plain == same and Ant(plain) == Ant(same)
  expect other != plain and other != same and Ant(other) != Ant(plain)
}
