// What the `scale` lines of house rules do, and when they're refused.

import antfuel {
  Action, Ant, BannedAtByte, BannedAtLine, BlockCost, HouseProgram, HouseRules, RuleMistake,
  RulesError, Tournament, assemble_under,
}
import random { Rng }
import ../machine/helpers { Steady, halt_under, program_under, refusal_of, standard_instructions }
import ./support/arena { Arena }
import ./support/model { House, group }

const scales = "scale thinking 250\nscale senses 50\nscale actions 75\n"

const unscaled = """
  price act move 50
  ban sense random
  sense foe_at costs 9 takes 2
  act bite costs 30 takes 1

  """

fn scaled_rules() -> HouseRules { HouseRules.parse(scales + unscaled) }

fn first_cost(rules: HouseRules, source: Str) -> Int {
  program_under(rules, source).block_costs()[0].cost
}

test "a scale line changes each price in its group, with halves going up" {
  (instruction, price) = each(
    ("push 1", 3),
    ("halt", 3),
    ("load 0", 5),
    ("jump end", 5),
    ("mul", 8),
    ("call end", 10),
    ("div", 20),
    ("sense food_here", 3),
    ("sense foe_at", 5),
    ("act mark", 15),
    ("act move", 38),
    ("act bite", 23),
  )

  expect first_cost(scaled_rules(), "{instruction}\nend: jump end") == price
}

test "what's banned stays banned when its group is scaled" {
  expect assemble_under("sense random, halt", scaled_rules()) fails BannedAtLine { line: 1 }
  expect HouseProgram.load([0x40, 8, 0x35], scaled_rules()) fails BannedAtByte { at: 0 }
}

test "a block waits until its scaled prices are paid" {
  program = program_under(scaled_rules(), "push 3, push -4, sense foe_at, act bite, store 0, halt")
  expect program.block_costs() == [BlockCost { offset: 0, cost: 42 }]

  var ant = Ant.from_house(program), world = Arena {}
  ant.run(41, edit world)
  expect world.heard.is_empty()

  ant.run(1, edit world)
  expect world.heard == ["foe_at [3, -4]", "bite [26]"]
  expect ant.status == :halted and ant.fuel == 0 and ant.stack().is_empty() and ant.memory()[0] == 1
}

test "an ant pays prices that were each rounded before they were added up" {
  (rules, cost, actions, fuel) =
    each((scaled_rules(), 81, 24, 28), (HouseRules.parse("scale actions 50"), 30, 66, 10))

  program =
    program_under(rules, "go: push 6, push 7, mul, drop, act move, drop, act mark, drop, jump go")
  expect program.block_costs() == [BlockCost { offset: 0, cost }]

  var ant = Ant.from_house(program), world = Steady {}
  for _ in 0..100 { ant.run(10, edit world) }
  expect world.actions == actions and ant.fuel == fuel
}

test "scale lines mean the same before the other rules and after them" {
  expect HouseRules.parse(unscaled + scales) == scaled_rules()
}

test "scaled prices equal those that are written out, and their programs make a tournament" {
  written_out = Action.all.map(action => "price act {action.name} 30\n").join("")
  expect HouseRules.parse("scale actions 150") == HouseRules.parse(written_out)

  entrants = [halt_under("scale actions 150"), halt_under(written_out)]
  expect Tournament.from_house(entrants, 3).ants.size == 6
}

test "a price can be scaled to the highest that there is" {
  rules = HouseRules.parse("scale actions 1000\nact bite costs 1000 takes 0")
  expect first_cost(rules, "act bite\nend: jump end") == 10_000
}

test "a price that's scaled over the limit is refused at the first scale line that does it" {
  (text, line) = each(
    ("scale actions 1000\nact bite costs 1001 takes 0", 1),
    ("price mul 6000\nprice act move 6000\nscale actions 200\nscale thinking 200", 3),
    ("price mul 6000\nprice act move 6000\nscale thinking 200\nscale actions 900", 3),
    ("scale thinking 200\nscale senses 150\nprice sense random 6667", 2),  // 10,000.5
    ("price mul 10000\nscale thinking 656", 2),  // 65,600 is 64 more than a u16 holds.
    ("scale senses 1\nprice mul 6000\nscale thinking 200", 3),
  )

  expect refusal_of(text) == RulesError { line, mistake: :scaled_too_high }
}

test "a price that's scaled to 0 is refused, since a free loop would never end its turn" {
  (text, line) = each(
    ("scale thinking 24", 1),
    ("scale thinking 49", 1),
    ("scale senses 9", 1),
    ("scale thinking 200\nscale actions 2\nscale senses 1", 2),
    ("sense hour costs 1 takes 0\nscale senses 49", 2),
    ("scale actions 49\nprice act mark 1", 1),
  )

  expect refusal_of(text) == RulesError { line, mistake: :scaled_to_zero }
}

test "a bad line is reported ahead of a price that's scaled out of range, even if it comes later" {
  text = each("scale actions 1000\nact bite costs 1001 takes 0", "scale thinking 1\n")
  expect refusal_of("{text}\nban fly") == RulesError { line: 3, mistake: :unknown_instruction }
}

test "prices can be scaled right to their limits" {
  expect refusal_of(
    each(
      "scale thinking 50\nscale senses 10\nscale actions 3",
      "scale thinking 1000\nscale senses 1000\nscale actions 1000",
      "price mul 9901\nscale thinking 101",  // 10,000.01
    )
  ) is none
}

test "only the prices that the group's allowed instructions end up with count" {
  others = Action.all[1..].map(action => "ban act {action.name}\n").join("")
  expect HouseRules.parse("scale actions 1\n{others}price act move 50")
    == HouseRules.parse("{others}price act move 1")
}

// The rest compares random texts that have `scale` lines with the model's prices, written out one
// by one.

// Each one's name in a rule, and how the model knows it.
const additions: List<(Text, (u8, u8))> = [
  ("sense foe_at", (0x40, 9)),
  ("sense hour", (0x40, 10)),
  ("act bite", (0x41, 6)),
]

// Its percentages and prices may be anything that a line can give.
fn random_house(edit rng: Rng) -> House {
  var house = House {}
  (ban_chance, dearest) = (if rng.chance(0.2) { 0.9 } else { 0.1 }, [9, 1500, 10_000][rng.below(3)])
  for (_, key) in standard_instructions() {
    if rng.chance(ban_chance) {
      house.bans.add(key)
    } else if rng.chance(0.3) {
      house.prices[key] = rng.between(1, dearest)
    }
  }

  for (_, key) in additions { house.prices[key] = rng.between(1, dearest) }
  for name in ["senses", "actions", "thinking"] {
    if rng.chance(0.7) {
      house.percents[name] = rng.between(1, [100, 200, 1000][rng.below(3)])
    }
  }

  house
}

// The house's lines, other than those that scale, with a price wherever `price_of` has one.
fn lines_of(house: House, price_of: fn((u8, u8)) -> Int?) -> List<Text> {
  var lines = List<Text>()
  for (name, key) in standard_instructions() {
    if house.bans.has(key) { lines.push("ban {name}") }
    if price_of(key) is some(price) { lines.push("price {name} {price}") }
  }

  for (name, key) in additions {
    lines.push("{name} costs {price_of(key) else panic("it has a price")} takes 1")
  }

  lines
}

// The number of the first line that scales a group which ends up with such a price.
fn first_line_giving(lines: [Text], house: House, is_such: fn(Int) -> Bool) -> Int? {
  for index, line in lines {
    for (_, key) in standard_instructions() + additions {
      if line.starts_with("scale {group(key.0)} ")
          and house.price_of(key) is some(price)
          and is_such(price) {
        return index + 1
      }
    }
  }

  none
}

// Returns the mistake, if the text is refused.
fn check_random_text(edit rng: Rng) -> RuleMistake? {
  house = random_house(edit rng)
  var lines = lines_of(house, key => house.prices.get(key))
  for name, percent in house.percents {
    lines.insert(rng.below(lines.size + 1), "scale {name} {percent}")
  }

  if first_line_giving(lines, house, price => price > 10_000) is some(line) {
    expect HouseRules.parse(lines.join("\n")) fails RulesError { line, mistake: :scaled_too_high }
    return :scaled_too_high
  }

  if first_line_giving(lines, house, price => price == 0) is some(line) {
    expect HouseRules.parse(lines.join("\n")) fails RulesError { line, mistake: :scaled_to_zero }
    return :scaled_to_zero
  }

  written_out = lines_of(house, key => house.price_of(key))
  expect HouseRules.parse(lines.join("\n")) == HouseRules.parse(written_out.join("\n"))
  none
}

test "scaled rules equal their prices written out, and are refused just when those can't be" (
  seed: u64,
) {
  var rng = random.new(seed)
  _ = check_random_text(edit rng)
}

test "the random texts with scale lines are accepted, and are refused in both ways" {
  var rng = random.new(1), endings = Map<Text, Int>()
  for _ in 0..500 {
    endings.increment(check_random_text(edit rng)?.name else "accepted")
  }

  expect endings.size == 3 and endings.all((_, count) => count >= 50)
}
