// The senses and actions that house rules add.

import antfuel {
  Ant, AssemblyError, BlockCost, HouseProgram, HouseRules, Program, Tournament, assemble,
  assemble_under,
}
import ../machine/helpers { Steady, example_rules, program_under }
import ./support/arena { Arena }

// Returns the ant and its world after one turn under the example's rules.
fn after_turn(source: Str, allowance: Int) -> (Ant, Arena) {
  var ant = Ant.from_house(program_under(example_rules(), source)), world = Arena {}
  ant.run(allowance, edit world)
  (ant, world)
}

test "bytes keep their meaning if actions are added after the old ones, but not if they're swapped" {
  (bite, flee) = ("act bite costs 30 takes 1\n", "act flee costs 30 takes 1\n")
  source = "push 1, act bite, halt"
  bytes = assemble_under(source, HouseRules.parse(bite + flee))

  longer = HouseRules.parse(bite + flee + "act dig costs 9 takes 0\nsense hour costs 1 takes 0")
  expect HouseProgram.load(bytes, longer) == program_under(longer, source)

  swapped = HouseRules.parse(flee + bite)
  expect HouseProgram.load(bytes, swapped) == program_under(swapped, "push 1, act flee, halt")
}

const biter = "push 3, push -4, sense foe_at, dup, store 0, act bite, sense hour, halt"

test "new senses and actions are assembled by name, and loaded at their prices" {
  bytes = assemble_under(biter, example_rules())
  expect bytes.map(byte => byte.hex(2)).join(" ")
    == "01 03 00 00 00 01 fc ff ff ff 40 09 03 11 00 41 06 40 0a 35"
  expect HouseProgram.load(bytes, example_rules()).block_costs()
    == [BlockCost { offset: 0, cost: 45 }]
}

test "the world hears a request's words in the order that they were pushed, once it's paid for" {
  var ant = Ant.from_house(program_under(example_rules(), biter)), world = Arena {}
  ant.run(44, edit world)
  expect world.heard.is_empty()

  ant.run(1, edit world)
  expect world.heard == ["foe_at [3, -4]", "bite [26]", "hour []"]
  expect ant.status == :halted and ant.fuel == 0 and ant.stack() == [1, 7] and ant.memory()[0] == 26

  var sipper = Ant.from_house(program_under(example_rules(), biter)), sipper_world = Arena {}
  for _ in 0..45 { sipper.run(1, edit sipper_world) }
  expect (sipper, sipper_world) == (ant, world) and after_turn(biter, 45) == (ant, world)
}

test "new senses and actions give 0 at their full price, in a world that doesn't handle them" {
  var ant = Ant.from_house(program_under(example_rules(), biter)), world = Steady {}
  ant.run(100, edit world)
  expect ant.status == :halted and ant.spent() == 45 and ant.stack() == [0, 0]
  expect world.actions == 0
}

test "a request with too few words underflows, and isn't heard" {
  (ant, world) = after_turn("push 5, act bite, sense foe_at, halt", 100)
  expect ant.status == :faulted(:stack_underflow, 7) and ant.stack() == [1] and ant.fuel == 60
  expect world.heard == ["bite [5]"]
}

test "a request with no room for its answer overflows, and isn't heard" {
  (ant, world) = after_turn("go: sense hour, jump go", 1000)
  expect ant.status == :faulted(:stack_overflow, 0) and ant.fuel == 229
  expect world.heard == List.filled(256, Text("hour []"))
}

test "a request's own words make room for its answer" {
  (ant, _) = after_turn("push 1, ".repeat(256) + "act bite, sense foe_at, halt", 1000)
  expect ant.status == :halted and ant.stack().size == 255 and ant.fuel == 705
}

test "a sense or an action that the rules don't have is refused" {
  expect HouseProgram.load([0x40, 0x0b, 0x35], example_rules()) fails :bad_operand(0)
  expect HouseProgram.load([0x41, 0x07, 0x35], example_rules()) fails :bad_operand(0)
  expect HouseProgram.load([0x40, 0x0a, 0x35], example_rules()).block_costs()[0].cost == 2
  expect Program.load([0x40, 0x0a, 0x35]) fails :bad_operand(0)

  expect assemble_under(
    each("sense bite", "act hour", "sense 9"),
    example_rules(),
  ) fails AssemblyError { line: 1, mistake: :bad_operand }
  expect assemble("sense hour") fails AssemblyError { line: 1, mistake: :bad_operand }
}

test "the world hears whole turns of new requests in the drawn order" {
  program = program_under(example_rules(), "go: sense hour, act bite, drop, jump go")
  var tournament = Tournament.from_house([program, program, program], 2, seed: 1), world = Arena {}
  tournament.play_round(20, edit world)
  expect world.heard.is_empty()

  tournament.play_round(20, edit world)
  expect world.askers.join(" ") == "0.1 0.1 2.0 2.0 1.0 1.0 0.0 0.0 2.1 2.1 1.1 1.1"
  expect world.heard.join(", ") == List.filled(6, "hour [], bite [7]").join(", ")
  expect tournament.ants.all(ant => ant.fuel == 6)
}
