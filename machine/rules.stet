// An organiser's house rules: prices and bans for the standard instructions, new senses and
// actions, and percentages that scale whole groups of prices.

must not panic

import ./book { Book, Ruling }
import ./instructions { Opcode, Word }
import ./rule_reader { RulesError, read_book }

// Copies share what they hold, so they're cheap however long the names are.
pub type HouseRules { book: Frozen<Book> }

pub HouseRules is Equal

// The standard machine's rules, which are also those of an empty text.
pub fn standard_rules() -> HouseRules {
  claim not result.has_bans()
  claim every opcode: Opcode {
    every operand: Word {
      if opcode.operand.allows(operand) {
        result.ruling_on(opcode, operand)
          == if opcode.is_standard(operand) { :allowed(opcode.price, 0) } else { :unknown }
      }
    }
  }

  HouseRules { book: Frozen.of(Book()) }
}

// Reads rules from their text, which README.md describes.
pub fn HouseRules.parse(source: Str) -> HouseRules fails RulesError {
  claim terminates
  claim never panics

  HouseRules { book: Frozen.of(read_book(source)) }
}

// The operand only matters for a sense or an action, whose number it is.
internal fn HouseRules.ruling_on(self, opcode: Opcode, operand: Word) -> Ruling {
  @book.ruling_on(opcode, operand)
}

// The number of a standard or a new sense, even one that's banned.
pub fn HouseRules.sense_number(self, name: Str) -> u8? { u8.of(try @book.number_of(:senses, name)) }

// The same, of an action.
pub fn HouseRules.action_number(self, name: Str) -> u8? {
  u8.of(try @book.number_of(:actions, name))
}

// The rest of this file is for claims, and is never compiled.

internal spec fn HouseRules.has_bans(self) -> Bool { @book.has_bans() }
