// The owner's cases for house rules, and others like them, through the package's public names.

import antfuel { Action, Ant, AntId, BannedAtByte, BannedAtLine, BlockCost, HouseRules, Program }
import antfuel {
  AssemblyError, HouseProgram, MixedRules, Sense, Tournament, Word, World, assemble, assemble_under,
}
import ../machine/helpers { Steady, example_rules, halt_under, program_under }

// A world for the example's rules, which notes each request for a new sense or action.
data Arena { heard: List<Text> = [], askers: List<Text> = [] }

Arena is World {
  fn sense(edit self, _ant: AntId, _sense: Sense) -> Word { panic("it wasn't asked") }

  fn act(edit self, _ant: AntId, _action: Action) -> Bool { panic("it wasn't asked") }

  fn house_sense(edit self, ant: AntId, number: u8, words: [Word]) -> Word {
    @note(ant, ["foe_at", "hour"][number - 9], words)
    if number == 9 { 10 * words[0] + words[1] } else { 7 }
  }

  fn house_act(edit self, ant: AntId, number: u8, words: [Word]) -> Bool {
    @note(ant, ["bite"][number - 6], words)
    true
  }
}

fn Arena.note(edit self, ant: AntId, name: Str, words: [Word]) {
  @heard.push("{name} {words}")
  @askers.push("{ant.colony}.{ant.number}")
}

// Returns the ant and its world after one turn under the example's rules.
fn after_turn(source: Str, allowance: Int) -> (Ant, Arena) {
  var ant = Ant.from_house(program_under(example_rules(), source)), world = Arena {}
  ant.run(allowance, edit world)
  (ant, world)
}

test "bytes keep their meaning if actions are added after the old ones, but not if they're swapped" {
  (bite, flee) = ("act bite costs 30 takes 1\n", "act flee costs 30 takes 1\n")
  source = "push 1, act bite, halt"
  bytes = assemble_under(source, HouseRules.parse(bite + flee))

  longer = HouseRules.parse(bite + flee + "act dig costs 9 takes 0\nsense hour costs 1 takes 0")
  expect HouseProgram.load(bytes, longer) == program_under(longer, source)

  swapped = HouseRules.parse(flee + bite)
  expect HouseProgram.load(bytes, swapped) == program_under(swapped, "push 1, act flee, halt")
}

const biter = "push 3, push -4, sense foe_at, dup, store 0, act bite, sense hour, halt"

test "new senses and actions are assembled by name, and loaded at their prices" {
  bytes = assemble_under(biter, example_rules())
  expect bytes.map(byte => byte.hex(2)).join(" ")
    == "01 03 00 00 00 01 fc ff ff ff 40 09 03 11 00 41 06 40 0a 35"
  expect HouseProgram.load(bytes, example_rules()).block_costs()
    == [BlockCost { offset: 0, cost: 45 }]
}

test "the world hears a request's words in the order that they were pushed, once it's paid for" {
  var ant = Ant.from_house(program_under(example_rules(), biter)), world = Arena {}
  ant.run(44, edit world)
  expect world.heard.is_empty()

  ant.run(1, edit world)
  expect world.heard == ["foe_at [3, -4]", "bite [26]", "hour []"]
  expect ant.status == :halted and ant.fuel == 0 and ant.stack() == [1, 7] and ant.memory()[0] == 26

  var sipper = Ant.from_house(program_under(example_rules(), biter)), sipper_world = Arena {}
  for _ in 0..45 { sipper.run(1, edit sipper_world) }
  expect (sipper, sipper_world) == (ant, world) and after_turn(biter, 45) == (ant, world)
}

test "new senses and actions give 0 at their full price, in a world that doesn't handle them" {
  var ant = Ant.from_house(program_under(example_rules(), biter)), world = Steady {}
  ant.run(100, edit world)
  expect ant.status == :halted and ant.spent() == 45 and ant.stack() == [0, 0]
  expect world.actions == 0
}

test "a request with too few words underflows, and isn't heard" {
  (ant, world) = after_turn("push 5, act bite, sense foe_at, halt", 100)
  expect ant.status == :faulted(:stack_underflow, 7) and ant.stack() == [1] and ant.fuel == 60
  expect world.heard == ["bite [5]"]
}

test "a request with no room for its answer overflows, and isn't heard" {
  (ant, world) = after_turn("go: sense hour, jump go", 1000)
  expect ant.status == :faulted(:stack_overflow, 0) and ant.fuel == 229
  expect world.heard == List.filled(256, Text("hour []"))
}

test "a request's own words make room for its answer" {
  (ant, _) = after_turn("push 1, ".repeat(256) + "act bite, sense foe_at, halt", 1000)
  expect ant.status == :halted and ant.stack().size == 255 and ant.fuel == 705
}

test "a sense or an action that the rules don't have is refused" {
  expect HouseProgram.load([0x40, 0x0b, 0x35], example_rules()) fails :bad_operand(0)
  expect HouseProgram.load([0x41, 0x07, 0x35], example_rules()) fails :bad_operand(0)
  expect HouseProgram.load([0x40, 0x0a, 0x35], example_rules()).block_costs()[0].cost == 2
  expect Program.load([0x40, 0x0a, 0x35]) fails :bad_operand(0)

  expect assemble_under(
    each("sense bite", "act hour", "sense 9"),
    example_rules(),
  ) fails AssemblyError { line: 1, mistake: :bad_operand }
  expect assemble("sense hour") fails AssemblyError { line: 1, mistake: :bad_operand }
}

test "the world hears whole turns of new requests in the drawn order" {
  program = program_under(example_rules(), "go: sense hour, act bite, drop, jump go")
  var tournament = Tournament.from_house([program, program, program], 2, seed: 1), world = Arena {}
  tournament.play_round(20, edit world)
  expect world.heard.is_empty()

  tournament.play_round(20, edit world)
  expect world.askers.join(" ") == "0.1 0.1 2.0 2.0 1.0 1.0 0.0 0.0 2.1 2.1 1.1 1.1"
  expect world.heard.join(", ") == List.filled(6, "hour [], bite [7]").join(", ")
  expect tournament.ants.all(ant => ant.fuel == 6)
}

test "an ant pays the house's prices" {
  bytes = assemble("go: push 6, push 7, mul, drop, act move, drop, act mark, drop, jump go")
  (program, cost, actions, fuel) = each(
    (HouseProgram.load(bytes, example_rules()), 78, 24, 64),
    (Program.load(bytes).to_house(), 50, 40, 0),
  )

  expect program.block_costs() == [BlockCost { offset: 0, cost }]
  var ant = Ant.from_house(program), world = Steady {}
  for _ in 0..100 { ant.run(10, edit world) }
  expect world.actions == actions and ant.fuel == fuel
}

test "the dearest block that there can be is charged in full" {
  rules = HouseRules.parse("price drop 10000\nprice halt 10000")
  program = program_under(rules, "drop\n".repeat(65_535) + "halt")
  expect program.block_costs() == [BlockCost { offset: 0, cost: 655_360_000 }]

  var ant = Ant.from_house(program), world = Steady {}
  ant.run(655_359_999, edit world)
  expect ant.status == :suspended and ant.spent() == 0

  ant.run(1, edit world)
  expect ant.status == :faulted(:stack_underflow, 0) and ant.fuel == 0
}

test "a banned instruction is refused, even where it can't be reached" {
  bytes: List<u8> = [0x30, 0, 0, 0x40, 8, 0x35]
  expect HouseProgram.load(bytes, example_rules()) fails BannedAtByte { at: 3 }
  expect Program.load(bytes) succeeds

  source = "go: jump go\nsense random\nhalt"
  expect assemble_under(source, example_rules()) fails BannedAtLine { line: 2 }
  expect assemble(source) == bytes
}

test "a ban has a reason of its own" {
  expect "{BannedAtByte { at: 3 }}" == "the instruction at byte 3 is banned by the house rules"
  expect "{BannedAtLine { line: 2 }}" == "line 2: that instruction is banned by the house rules"
}

test "a ban on jump doesn't stop a block from running on into the next" {
  var ant =
    Ant.from_house(program_under(HouseRules.parse("ban jump"), "push 0\na: jump_if a, halt"))
  var world = Steady {}
  ant.run(4, edit world)
  expect ant.status == :halted
}

test "an instruction that's banned and also malformed is refused as malformed" {
  rules = HouseRules.parse("ban push")
  expect assemble_under("push x", rules) fails AssemblyError { line: 1, mistake: :bad_operand }
  expect assemble_under("push", rules) fails AssemblyError {
    line: 1,
    mistake: :wrong_operand_count,
  }

  expect assemble_under("push 1", rules) fails BannedAtLine { line: 1 }
  expect HouseProgram.load([0x01, 5], rules) fails :cut_short(0)
}

test "rules may ban every way to end a program, and then nothing loads" {
  rules = HouseRules.parse("ban jump\nban ret\nban halt")
  expect HouseProgram.load([0x35], rules) fails BannedAtByte { at: 0 }
  expect HouseProgram.load([0x02], rules) fails :runs_off_end(0)
}

test "a tournament refuses a mix of rules, even with no ants, and names the first that differs" {
  (plain, same, other) = (
    Program.load([0x35]).to_house(),
    halt_under("price add 1 ; as ever"),
    halt_under("price add 2"),
  )
  count = each(0, 1, 3)
  expect Tournament.from_house([plain, same], count).ants.size == 2 * count
  expect Tournament.from_house([other, halt_under("price add 2")], count).ants.size == 2 * count
  expect Tournament.from_house([], count) succeeds

  expect Tournament.from_house([plain, same, other], count) fails MixedRules { entrant: 2 }
  expect Tournament.from_house([other, plain, same, other], count) fails MixedRules { entrant: 1 }
  expect "{MixedRules { entrant: 2 }}" == "entrant 2's rules differ from entrant 0's"
}

const scales = "scale thinking 250\nscale senses 50\nscale actions 75\n"

const unscaled = """
  price act move 50
  ban sense random
  sense foe_at costs 9 takes 2
  act bite costs 30 takes 1

  """

fn scaled_rules() -> HouseRules { HouseRules.parse(scales + unscaled) }

fn first_cost(rules: HouseRules, source: Str) -> Int {
  program_under(rules, source).block_costs()[0].cost
}

test "a scale line changes each price in its group, with halves going up" {
  (instruction, price) = each(
    ("push 1", 3),
    ("halt", 3),
    ("load 0", 5),
    ("jump end", 5),
    ("mul", 8),
    ("call end", 10),
    ("div", 20),
    ("sense food_here", 3),
    ("sense foe_at", 5),
    ("act mark", 15),
    ("act move", 38),
    ("act bite", 23),
  )

  expect first_cost(scaled_rules(), "{instruction}\nend: jump end") == price
}

test "what's banned stays banned when its group is scaled" {
  expect assemble_under("sense random, halt", scaled_rules()) fails BannedAtLine { line: 1 }
  expect HouseProgram.load([0x40, 8, 0x35], scaled_rules()) fails BannedAtByte { at: 0 }
}

test "a block waits until its scaled prices are paid" {
  program = program_under(scaled_rules(), "push 3, push -4, sense foe_at, act bite, store 0, halt")
  expect program.block_costs() == [BlockCost { offset: 0, cost: 42 }]

  var ant = Ant.from_house(program), world = Arena {}
  ant.run(41, edit world)
  expect world.heard.is_empty()

  ant.run(1, edit world)
  expect world.heard == ["foe_at [3, -4]", "bite [26]"]
  expect ant.status == :halted and ant.fuel == 0 and ant.stack().is_empty() and ant.memory()[0] == 1
}

test "an ant pays prices that were each rounded before they were added up" {
  (rules, cost, actions, fuel) =
    each((scaled_rules(), 81, 24, 28), (HouseRules.parse("scale actions 50"), 30, 66, 10))

  program =
    program_under(rules, "go: push 6, push 7, mul, drop, act move, drop, act mark, drop, jump go")
  expect program.block_costs() == [BlockCost { offset: 0, cost }]

  var ant = Ant.from_house(program), world = Steady {}
  for _ in 0..100 { ant.run(10, edit world) }
  expect world.actions == actions and ant.fuel == fuel
}

test "scale lines mean the same before the other rules and after them" {
  expect HouseRules.parse(unscaled + scales) == scaled_rules()
}

test "scaled prices equal those that are written out, and their programs make a tournament" {
  written_out = Action.all.map(action => "price act {action.name} 30\n").join("")
  expect HouseRules.parse("scale actions 150") == HouseRules.parse(written_out)

  entrants = [halt_under("scale actions 150"), halt_under(written_out)]
  expect Tournament.from_house(entrants, 3).ants.size == 6
}

test "a price can be scaled to the highest that there is" {
  rules = HouseRules.parse("scale actions 1000\nact bite costs 1000 takes 0")
  expect first_cost(rules, "act bite\nend: jump end") == 10_000
}
