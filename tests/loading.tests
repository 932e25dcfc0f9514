// Loading accepts just the bytes that the model calls sound.

import antfuel { Ant, HouseProgram, Program }
import random
import ../machine/helpers { Recorder }
import ./support/model { is_sound }
import ./support/random_programs { random_program }
import ./support/random_rules { random_trial }

fn expect_loaded_only_if_sound(bytes: [u8]) {
  program = Program.load(bytes) catch _ {
    expect not is_sound(bytes)
    return
  }

  expect is_sound(bytes)
  var ant = Ant(program), world = Recorder {}
  ant.run(500, edit world)
}

test "any bytes are loaded exactly when they're sound" (bytes: List<u8>) {
  expect_loaded_only_if_sound(bytes)
}

test "a damaged program is loaded exactly when it's still sound" (seed: u64) {
  var rng = random.new(seed)
  bytes = random_program(edit rng)
  for _ in 0..10 {
    var damaged = copy bytes
    at = bytes.size - 1 - rng.below(min(bytes.size, 100))
    damaged[at] = if rng.chance(0.5) { u8(rng.below(0x43)) } else { damaged[at] +% 1 }
    expect_loaded_only_if_sound(damaged)
    expect_loaded_only_if_sound(bytes[..at])
  }
}

test "a program is loaded exactly when it's sound and the house rules allow all of it" (seed: u64) {
  var rng = random.new(seed)
  trial = random_trial(edit rng, has_bans: true)
  for bytes in trial.entries {
    var damaged = copy bytes
    damaged[rng.below(bytes.size)] +%= 1
    for entry in [copy bytes, damaged] {
      _ = HouseProgram.load(entry, trial.rules) catch _ {
        expect not is_sound(entry, trial.house)
        continue
      }

      expect is_sound(entry, trial.house)
    }
  }
}
