// What the `price` and `ban` lines of house rules do.

import antfuel {
  Ant, AssemblyError, BannedAtByte, BannedAtLine, BlockCost, HouseProgram, HouseRules, Program,
  assemble, assemble_under,
}
import ../machine/helpers { Steady, example_rules, program_under, standard_instructions }
import ../machine/instructions { Opcode }

test "an ant pays the house's prices" {
  bytes = assemble("go: push 6, push 7, mul, drop, act move, drop, act mark, drop, jump go")
  (program, cost, actions, fuel) = each(
    (HouseProgram.load(bytes, example_rules()), 78, 24, 64),
    (Program.load(bytes).to_house(), 50, 40, 0),
  )

  expect program.block_costs() == [BlockCost { offset: 0, cost }]
  var ant = Ant.from_house(program), world = Steady {}
  for _ in 0..100 { ant.run(10, edit world) }
  expect world.actions == actions and ant.fuel == fuel
}

test "the dearest block that there can be is charged in full" {
  rules = HouseRules.parse("price drop 10000\nprice halt 10000")
  program = program_under(rules, "drop\n".repeat(65_535) + "halt")
  expect program.block_costs() == [BlockCost { offset: 0, cost: 655_360_000 }]

  var ant = Ant.from_house(program), world = Steady {}
  ant.run(655_359_999, edit world)
  expect ant.status == :suspended and ant.spent() == 0

  ant.run(1, edit world)
  expect ant.status == :faulted(:stack_underflow, 0) and ant.fuel == 0
}

test "a banned instruction is refused, even where it can't be reached" {
  bytes: List<u8> = [0x30, 0, 0, 0x40, 8, 0x35]
  expect HouseProgram.load(bytes, example_rules()) fails BannedAtByte { at: 3 }
  expect Program.load(bytes) succeeds

  source = "go: jump go\nsense random\nhalt"
  expect assemble_under(source, example_rules()) fails BannedAtLine { line: 2 }
  expect assemble(source) == bytes
}

test "a ban has a reason of its own" {
  expect "{BannedAtByte { at: 3 }}" == "the instruction at byte 3 is banned by the house rules"
  expect "{BannedAtLine { line: 2 }}" == "line 2: that instruction is banned by the house rules"
}

test "a ban on jump doesn't stop a block from running on into the next" {
  var ant =
    Ant.from_house(program_under(HouseRules.parse("ban jump"), "push 0\na: jump_if a, halt"))
  var world = Steady {}
  ant.run(4, edit world)
  expect ant.status == :halted
}

test "an instruction that's banned and also malformed is refused as malformed" {
  rules = HouseRules.parse("ban push")
  expect assemble_under("push x", rules) fails AssemblyError { line: 1, mistake: :bad_operand }
  expect assemble_under("push", rules) fails AssemblyError {
    line: 1,
    mistake: :wrong_operand_count,
  }

  expect assemble_under("push 1", rules) fails BannedAtLine { line: 1 }
  expect HouseProgram.load([0x01, 5], rules) fails :cut_short(0)
}

test "rules may ban every way to end a program, and then nothing loads" {
  rules = HouseRules.parse("ban jump\nban ret\nban halt")
  expect HouseProgram.load([0x35], rules) fails BannedAtByte { at: 0 }
  expect HouseProgram.load([0x02], rules) fails :runs_off_end(0)
}

test "each standard instruction is priced, and banned, apart from all the others" {
  instructions = standard_instructions()
  (name, _) = each(instructions)
  (dear, strict) = (HouseRules.parse("price {name} 9999"), HouseRules.parse("ban {name}"))
  for (other, _) in instructions {
    operand = match Opcode.from_name(other)?.operand else :absent {
      :word | :cell => "7"
      :target => "top"
      else => ""
    }

    source = "top: {other} {operand}\n{if name == "ret" { "halt" } else { "ret" }}"
    bytes = assemble_under(source, dear)
    cost = HouseProgram.load(bytes, dear).block_costs()[0].cost
    if other == name {
      expect cost >= 9999
      expect assemble_under(source, strict) fails BannedAtLine { line: 1 }
      expect HouseProgram.load(bytes, strict) fails BannedAtByte { at: 0 }
    } else {
      expect cost == Program.load(bytes).block_costs()[0].cost
      expect HouseProgram.load(assemble_under(source, strict), strict) succeeds
    }
  }
}
