// Compares random texts that have `scale` lines with the model's prices, written out one by one.

import antfuel { HouseRules, RuleMistake, RulesError }
import random { Rng }
import ../machine/helpers { standard_instructions }
import ./support/model { House, group }

// Each one's name in a rule, and how the model knows it.
const additions: List<(Text, (u8, u8))> = [
  ("sense foe_at", (0x40, 9)),
  ("sense hour", (0x40, 10)),
  ("act bite", (0x41, 6)),
]

// Its percentages and prices may be anything that a line can give.
fn random_house(edit rng: Rng) -> House {
  var house = House {}
  (ban_chance, dearest) = (if rng.chance(0.2) { 0.9 } else { 0.1 }, [9, 1500, 10_000][rng.below(3)])
  for (_, key) in standard_instructions() {
    if rng.chance(ban_chance) {
      house.bans.add(key)
    } else if rng.chance(0.3) {
      house.prices[key] = rng.between(1, dearest)
    }
  }

  for (_, key) in additions { house.prices[key] = rng.between(1, dearest) }
  for name in ["senses", "actions", "thinking"] {
    if rng.chance(0.7) {
      house.percents[name] = rng.between(1, [100, 200, 1000][rng.below(3)])
    }
  }

  house
}

// The house's lines, other than those that scale, with a price wherever `price_of` has one.
fn lines_of(house: House, price_of: fn((u8, u8)) -> Int?) -> List<Text> {
  var lines = List<Text>()
  for (name, key) in standard_instructions() {
    if house.bans.has(key) { lines.push("ban {name}") }
    if price_of(key) is some(price) { lines.push("price {name} {price}") }
  }

  for (name, key) in additions {
    lines.push("{name} costs {price_of(key) else panic("it has a price")} takes 1")
  }

  lines
}

// The number of the first line that scales a group which ends up with such a price.
fn first_line_giving(lines: [Text], house: House, is_such: fn(Int) -> Bool) -> Int? {
  for index, line in lines {
    for (_, key) in standard_instructions() + additions {
      if line.starts_with("scale {group(key.0)} ")
          and house.price_of(key) is some(price)
          and is_such(price) {
        return index + 1
      }
    }
  }

  none
}

// Returns the mistake, if the text is refused.
fn check_random_text(edit rng: Rng) -> RuleMistake? {
  house = random_house(edit rng)
  var lines = lines_of(house, key => house.prices.get(key))
  for name, percent in house.percents {
    lines.insert(rng.below(lines.size + 1), "scale {name} {percent}")
  }

  if first_line_giving(lines, house, price => price > 10_000) is some(line) {
    expect HouseRules.parse(lines.join("\n")) fails RulesError { line, mistake: :scaled_too_high }
    return :scaled_too_high
  }

  if first_line_giving(lines, house, price => price == 0) is some(line) {
    expect HouseRules.parse(lines.join("\n")) fails RulesError { line, mistake: :scaled_to_zero }
    return :scaled_to_zero
  }

  written_out = lines_of(house, key => house.price_of(key))
  expect HouseRules.parse(lines.join("\n")) == HouseRules.parse(written_out.join("\n"))
  none
}

test "scaled rules equal their prices written out, and are refused just when those can't be" (
  seed: u64,
) {
  var rng = random.new(seed)
  _ = check_random_text(edit rng)
}

test "the random texts with scale lines are accepted, and are refused in both ways" {
  var rng = random.new(1), endings = Map<Text, Int>()
  for _ in 0..500 {
    endings.increment(check_random_text(edit rng)?.name else "accepted")
  }

  expect endings.size == 3 and endings.all((_, count) => count >= 50)
}
