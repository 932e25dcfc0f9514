// An entrant's program, checked and ready to run.

import ./blocks { Block, divide, is_divided }
import ./decoder { BannedAtByte, LoadError, decode, is_allowed, is_listing, is_runnable, is_sound }
import ./instructions { Instruction, Offset }
import ./code { Code }
import ./linker { link }
import ./rules { HouseRules, standard_rules }
import ./steps { Link, Step }

// A program that has passed the loader's checks, under any rules. Copies share their code, so
// they're cheap.
pub type HouseProgram { internal readonly parts: Frozen<Parts> }
  claim every instruction in @parts.instructions { is_allowed(instruction, @parts.rules) }
  claim every step in @parts.code.steps { step.comes_from(@parts.instructions) }
  claim is_divided(@parts.blocks, @parts.instructions)
  claim @parts.code.is_sound() and identical(@parts.code.blocks, @parts.blocks)
  claim @parts.code.is_entry(@parts.code.entry) and @parts.code.steps[0].block == 0

internal data Parts {
  rules: HouseRules,
  instructions: List<Instruction>,
  blocks: List<Block>,
  code: Code,
}

// All the rest is worked out from the rules and the instructions.
pub HouseProgram is Equal {
  fn equals(self, other: HouseProgram) -> Bool {
    @parts.rules == other.parts.rules and @parts.instructions == other.parts.instructions
  }
}

// What entering the block that starts at an offset will cost.
pub data BlockCost { offset: Offset, cost: Int }

// Checks an entrant's bytes under the house's rules, and prepares them to be run.
pub fn HouseProgram.load(bytes: [u8], rules: HouseRules) -> HouseProgram
    fails LoadError | BannedAtByte {
  claim terminates
  claim never panics
  claim if is_sound(bytes, rules) { succeeds }
  claim if succeeds { result.is_loaded_from(bytes, rules) }
  claim if fails BannedAtByte(_) { rules.has_bans() }

  decoded = decode(bytes, rules)
  blocks = divide(decoded)
  code = link(decoded, blocks)
  HouseProgram { parts: Frozen.of(Parts { rules, instructions: decoded, blocks, code }) }
}

// Lists the blocks in order. An ant has to save up for any that costs more than a turn's allowance.
pub fn HouseProgram.block_costs(self) -> List<BlockCost> {
  @parts.blocks.map(block => BlockCost { offset: @offset_of(block), cost: block.cost })
}

internal fn HouseProgram.step_at(self, link: Link) -> read Step { @parts.code.steps[link.step()] }

internal fn HouseProgram.block_at(self, link: Link) -> read Block {
  @parts.blocks[@step_at(link).block]
}

internal fn HouseProgram.offset_of(self, block: Block) -> Offset {
  @parts.instructions[block.first].offset
}

internal fn HouseProgram.instructions_of(self, block: Block) -> [Instruction] {
  @parts.instructions[block.first..block.end]
}

// A program that was loaded with no house rules. It has a type of its own so that a list of them
// can't be a mix, and so making their tournament can neither fail nor panic.
pub type Program { internal readonly loaded: HouseProgram }
  claim @loaded.parts.rules == standard_rules()

pub Program is Equal

// Checks an entrant's bytes, and prepares them to be run.
pub fn Program.load(bytes: [u8]) -> Program fails LoadError {
  claim terminates
  claim never panics
  claim if is_sound(bytes, standard_rules()) { succeeds }
  claim if succeeds { result.loaded.is_loaded_from(bytes, standard_rules()) }

  loaded = HouseProgram.load(bytes, standard_rules()) catch BannedAtByte(_) {
    panic("the standard rules ban nothing")
  }

  Program { loaded }
}

// Lists the blocks in order. An ant has to save up for any that costs more than a turn's allowance.
pub fn Program.block_costs(self) -> List<BlockCost> { @loaded.block_costs() }

// The same program, as if it had been loaded under the rules of an empty text.
pub fn Program.to_house(self) -> HouseProgram { @loaded }

// The claims above are written in these terms, which are never compiled.

spec fn HouseProgram.is_loaded_from(self, bytes: [u8], rules: HouseRules) -> Bool {
  @parts.rules == rules
    and is_listing(@parts.instructions, bytes, rules)
    and is_runnable(@parts.instructions)
}
