// Makes house rules at random, for both the package and the model, and programs that use them.

import antfuel { HouseRules, assemble_under }
import random { Rng }
import ../../machine/helpers { standard_instructions }
import ../../machine/instructions { Opcode }
import ./model { House }
import ./random_programs { forgetful_source, random_source, steady_source, tricky_source }

// `rules` and `house` say the same. There's an entry of each kind, which may break their bans.
pub data Trial { rules: HouseRules, house: House, entries: List<List<u8>> }

pub fn random_trial(edit rng: Rng, has_bans: Bool = false, has_scales: Bool = false) -> Trial {
  var house = House {}, lines = "", bans = ""
  for (name, key) in standard_instructions() {
    if has_bans and rng.chance(0.03) {
      house.bans.add(key)
      bans.add("ban {name}\n")
    } else if rng.chance(0.3) {
      house.prices[key] = random_price(edit rng)
      lines.add("price {name} {house.prices[key]}\n")
    }
  }

  // The sense and the action that are named takes_N take N words. Their numbers may be the highest.
  for (kind, code, first) in [("sense", u8(0x40), 9), ("act", u8(0x41), 6)] {
    start = if rng.chance(0.2) { 253 } else { first }
    var counts = [0, 1, 2]
    rng.shuffle(edit counts)
    for number in first..start + 3 {
      key = (code, u8(number))
      (price, count) = (random_price(edit rng), counts.get(number - start) else 0)
      name = if number < start { "spare_{number}" } else { "takes_{count}" }
      house.prices[key] = price
      house.word_counts[key] = count
      lines.add("{kind} {name} costs {price} takes {count}\n")
    }
  }

  // These percentages keep every price in range.
  if has_scales {
    for name in ["senses", "actions", "thinking"] {
      house.percents[name] = rng.between(50, 300)
      lines.add("scale {name} {house.percents[name]}\n")
    }
  }

  sources = [
    random_source(edit rng),
    steady_source(edit rng),
    forgetful_source(edit rng),
    tricky_source(edit rng),
  ]

  lenient = HouseRules.parse(lines)
  entries = sources.map(source => assemble_under(with_new_requests(source, edit rng), lenient))
  Trial { rules: HouseRules.parse(lines + bans), house, entries }
}

fn random_price(edit rng: Rng) -> Int {
  rng.between(1, if rng.chance(0.02) { 300 } else { 8 })
}

// Swaps some instructions for new senses and actions that do the same to the stack's depth.
fn with_new_requests(source: Str, edit rng: Rng) -> Text {
  source.lines()
    .map(
      line => line.split(',')
        .map(piece => {
          opcode = Opcode.from_name(piece.words().first() else "") else return Text(piece)
          if opcode.pushes != 1 or rng.chance(0.7) { return Text(piece) }
          "{if rng.chance(0.7) { "sense" } else { "act" }} takes_{opcode.pops}"
        })
        .join(",")
    )
    .join("\n")
}
