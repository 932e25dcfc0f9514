// An organiser's house rules: prices and bans for the standard instructions, new senses and
// actions, and percentages that scale whole groups of prices.

must not panic

import ./instructions { Action, Opcode, Price, Sense, Word, WordCount, max_price, max_words }
import ./lines { stray_break_reason, without_comment }

// Copies share what they hold, so they're cheap however long the names are.
pub type HouseRules { book: Frozen<Book> }

// Any rules can be held in only one way, so they're equal just when their books are.
pub HouseRules is Equal

// The standard machine's rules, which are also those of an empty text.
pub fn standard_rules() -> HouseRules {
  claim not result.has_bans()
  claim every opcode: Opcode {
    every operand: Word {
      if opcode.operand.allows(operand) {
        result.ruling_on(opcode, operand)
          == if opcode.is_standard(operand) { :allowed(opcode.price, 0) } else { :unknown }
      }
    }
  }

  HouseRules { book: Frozen.of(Book {}) }
}

// `changes` has an item for each opcode, then each standard sense, and then each standard action.
data Book {
  changes: [Change; change_count] = [:unchanged; change_count],
  senses: List<Addition> = [],
  actions: List<Addition> = [],
}

const change_count = Opcode.all.size + Sense.all.size + Action.all.size

// A price that's the same as the standard one is `unchanged`.
type Change = unchanged | priced(Price) | banned

// A new sense or action. They're numbered on from the standard ones.
data Addition { name: Text, price: Price, takes: WordCount }

// A `scale` line. It's applied once every line has been read, and the book only keeps its results.
data Scale { line: Int, group: Group, percent: Percent }

type Group = senses | actions | thinking

const max_percent = 1000

type Percent = Int where 1 <= it <= max_percent

// What the rules say of an instruction.
pub type Ruling = allowed(price: Price, takes: WordCount) | banned | unknown

pub type RuleMistake =
  | unknown_rule
  | wrong_form
  | unknown_instruction
  | repeated_instruction
  | bad_fuel
  | bad_word_count
  | bad_name
  | repeated_name
  | too_many
  | unknown_group
  | repeated_group
  | bad_percent
  | scaled_too_high
  | scaled_to_zero
  | stray_line_break

// Lines are numbered from 1.
pub data RulesError { line: Int, mistake: RuleMistake }

pub RulesError is Shown {
  fn text(self) -> Text {
    reason = match @mistake {
      :unknown_rule => "a rule has to start with price, ban, scale, sense or act"
      :wrong_form => {
        "a rule has to be \"price INSTRUCTION FUEL\", \"ban INSTRUCTION\", "
          + "\"scale GROUP PERCENT\", or sense or act and then \"NAME costs FUEL takes WORDS\""
      }
      :unknown_instruction => "that isn't a standard instruction, such as mul, push or act move"
      :repeated_instruction => "an earlier line prices or bans that instruction"
      :bad_fuel => "fuel has to be from 1 to {max_price}, in plain digits"
      :bad_word_count => "a sense or an action takes from 0 to {max_words} words"
      :bad_name => "a name has to be a lowercase letter, and then any of those, digits or _"
      :repeated_name => "that name is already in use"
      :too_many => "senses and actions can only be numbered up to 255"
      :unknown_group => "a group has to be senses, actions or thinking"
      :repeated_group => "an earlier line scales that group"
      :bad_percent => "a percentage has to be from 1 to {max_percent}, in plain digits"
      :scaled_too_high => "that takes a price over {max_price}"
      :scaled_to_zero => "that rounds a price down to 0, and no instruction may be free"
      :stray_line_break => stray_break_reason
    }

    "line {@line}: {reason}"
  }
}

// Reads rules from their text, which README.md describes.
pub fn HouseRules.parse(source: Str) -> HouseRules fails RulesError {
  claim terminates
  claim never panics

  var book = Book {}, is_settled = [false; change_count], scales = List<Scale>()
  for index, text in source.lines() {
    line = index + 1
    rule = without_comment(text) else fail RulesError { line, mistake: :stray_line_break }
    book.read_rule(rule.words().list(), line, edit is_settled, edit scales) catch mistake {
      fail RulesError { line, mistake }
    }
  }

  // The lines that raise prices go first, in their order, so that a price that's too high is
  // reported ahead of one that's 0.
  for scale in scales.sorted_by(scale => scale.percent < 100) {
    book.scale(scale.group, scale.percent) catch mistake {
      fail RulesError { line: scale.line, mistake }
    }
  }

  HouseRules { book: Frozen.of(book) }
}

// The operand only matters for a sense or an action, whose number it is.
internal fn HouseRules.ruling_on(self, opcode: Opcode, operand: Word) -> Ruling {
  if position_of(opcode, operand) is some(position) {
    return match @book.changes[position] {
      :unchanged => :allowed(opcode.price, 0)
      :priced(price) => :allowed(price, 0)
      :banned => :banned
    }
  }

  kind: Kind = if opcode is :sense { :sense } else { :act }
  addition = @book.additions(kind).get(operand - kind.standard_count()) else return :unknown
  :allowed(addition.price, addition.takes)
}

// The number of a standard or a new sense, even one that's banned.
pub fn HouseRules.sense_number(self, name: Str) -> u8? { u8.of(try @book.number_of(:sense, name)) }

// The same, of an action.
pub fn HouseRules.action_number(self, name: Str) -> u8? { u8.of(try @book.number_of(:act, name)) }

// `is_settled` says which of the changes an earlier line has made, and `scales` has the `scale`
// lines so far.
fn Book.read_rule(
  edit self,
  words: [Str],
  line: Int,
  edit is_settled: [Bool; change_count],
  edit scales: List<Scale>,
) fails RuleMistake {
  match words {
    [] => {}
    ["price", _, fuel] | ["price", _, _, fuel] => {
      (opcode, position) = settle(words[1..words.size - 1], edit is_settled)
      @changes[position] = change_to(opcode, parse_price(fuel))
    }
    ["ban", _] | ["ban", _, _] => {
      (_, position) = settle(words[1..], edit is_settled)
      @changes[position] = :banned
    }
    ["scale", name, percent] => {
      group = Group.from_name(name) else fail :unknown_group
      if scales.any(scale => scale.group == group) { fail :repeated_group }
      scales.push(Scale { line, group, percent: parse_percent(percent) })
    }
    ["sense", name, "costs", fuel, "takes", count] => @add(:sense, name, fuel, count)
    ["act", name, "costs", fuel, "takes", count] => @add(:act, name, fuel, count)
    ["price" | "ban" | "scale" | "sense" | "act", ..] => fail :wrong_form
    else => fail :unknown_rule
  }
}

fn change_to(opcode: Opcode, price: Price) -> Change {
  if price == opcode.price { :unchanged } else { :priced(price) }
}

// Finds the standard instruction that a line prices or bans, which no later line may. Returns its
// opcode, and its position in the changes.
fn settle(words: [Str], edit is_settled: [Bool; change_count]) -> (Opcode, Int) fails RuleMistake {
  claim if succeeds { 0 <= result.1 < change_count }

  (opcode, number) = parse_instruction(words) else fail :unknown_instruction
  position = position_of(opcode, number) else fail :unknown_instruction
  if is_settled[position] { fail :repeated_instruction }
  is_settled[position] = true
  (opcode, position)
}

// Returns a standard instruction's opcode, and its number if it's a sense or an action.
fn parse_instruction(words: [Str]) -> (Opcode, Int)? {
  match words {
    ["sense", name] => (:sense, Int(try Sense.from_name(name)))
    ["act", name] => (:act, Int(try Action.from_name(name)))
    ["sense" | "act"] => none
    [name] => (try Opcode.from_name(name), 0)
    else => none
  }
}

// Where an instruction is in a book's changes. It's none unless the instruction is a standard one.
fn position_of(opcode: Opcode, operand: Int) -> Int? {
  claim if result is some(position) {
    0 <= position < change_count and opcode_at(position) == opcode
  }

  match opcode {
    :sense if 0 <= operand < Sense.all.size => Opcode.all.size + operand
    :act if 0 <= operand < Action.all.size => Opcode.all.size + Sense.all.size + operand
    :sense | :act => none
    else => Int(opcode)
  }
}

// The opcode of the instruction that's at a position in a book's changes. It's none at the places
// of the opcodes `sense` and `act` themselves, which aren't used.
fn opcode_at(position: Size) -> Opcode? {
  if Opcode.all.get(position) is some(opcode) {
    return if opcode is :sense | :act { none } else { opcode }
  }

  if position < Opcode.all.size + Sense.all.size { :sense } else { :act }
}

// Scales every price in a group. A failure may leave some of them scaled.
fn Book.scale(edit self, group: Group, percent: Percent) fails RuleMistake {
  claim if succeeds {
    every opcode: Opcode {
      every operand: Word {
        if group_of(opcode) == group {
          is_scaled(ruling_in(old self, opcode, operand), ruling_in(self, opcode, operand), percent)
        } else {
          ruling_in(self, opcode, operand) == ruling_in(old self, opcode, operand)
        }
      }
    }
  }

  for position, edit change in @changes {
    invariant every at in 0..position {
      if opcode_at(at) is some(opcode) and group_of(opcode) == group {
        is_scaled(ruling_of((old @changes)[at], opcode), ruling_of(@changes[at], opcode), percent)
      } else {
        @changes[at] == (old @changes)[at]
      }
    }

    if opcode_at(position) is some(opcode) and group_of(opcode) == group {
      change = match change {
        :unchanged => change_to(opcode, scaled(opcode.price, percent))
        :priced(price) => change_to(opcode, scaled(price, percent))
        :banned => :banned
      }
    }
  }

  if group is :senses { scale_additions(edit @senses, percent) }
  if group is :actions { scale_additions(edit @actions, percent) }
}

fn scale_additions(edit additions: [Addition], percent: Percent) fails RuleMistake {
  claim if succeeds {
    every at, before in old additions {
      additions[at].takes == before.takes
        and is_rounded(Int(before.price) * percent, additions[at].price)
    }
  }

  for edit addition in additions { addition.price = scaled(addition.price, percent) }
}

table group_of(opcode: Opcode) -> Group {
  :sense => :senses
  :act   => :actions
  else   => :thinking
}

// Rounds to the nearest whole number, with halves going up.
fn scaled(price: Price, percent: Percent) -> Price fails RuleMistake {
  claim if succeeds { is_rounded(Int(price) * percent, result) }
  claim succeeds == (50 <= Int(price) * percent < 100 * max_price + 50)

  rounded = (Int(price) * percent + 50) / 100
  if rounded == 0 { fail :scaled_to_zero }
  Price.of(rounded) else fail :scaled_too_high
}

type Kind = sense | act

fn Book.add(edit self, kind: Kind, name: Str, fuel: Str, count: Str) fails RuleMistake {
  if not is_name(name) { fail :bad_name }
  if @number_of(kind, name) is not none { fail :repeated_name }

  addition = Addition { name, price: parse_price(fuel), takes: parse_word_count(count) }
  edit additions = if kind is :sense { @senses } else { @actions }
  if kind.standard_count() + additions.size > u8.max_value() { fail :too_many }
  additions.push(addition)
}

fn Book.number_of(self, kind: Kind, name: Str) -> Int? {
  if kind is :sense and Sense.from_name(name) is some(sense) { return Int(sense) }
  if kind is :act and Action.from_name(name) is some(action) { return Int(action) }

  kind.standard_count() + (try @additions(kind).find_where(addition => addition.name == name))
}

fn Book.additions(self, kind: Kind) -> [Addition] {
  if kind is :sense { @senses } else { @actions }
}

fn Kind.standard_count(self) -> Int {
  if self is :sense { Sense.all.size } else { Action.all.size }
}

fn is_name(word: Str) -> Bool {
  word.get(0) is some('a'..='z') and word.bytes.all(byte => byte is 'a'..='z' | '0'..='9' | '_')
}

fn parse_price(word: Str) -> Price fails RuleMistake {
  Price.of(word.parse_digits(10) else fail :bad_fuel) else fail :bad_fuel
}

fn parse_word_count(word: Str) -> WordCount fails RuleMistake {
  WordCount.of(word.parse_digits(10) else fail :bad_word_count) else fail :bad_word_count
}

fn parse_percent(word: Str) -> Percent fails RuleMistake {
  Percent.of(word.parse_digits(10) else fail :bad_percent) else fail :bad_percent
}

// The rest of this file is for claims, and is never compiled.

internal spec fn HouseRules.has_bans(self) -> Bool { @book.changes.has(:banned) }

spec fn ruling_in(book: Book, opcode: Opcode, operand: Word) -> Ruling {
  HouseRules { book: Frozen.of(book) }.ruling_on(opcode, operand)
}

spec fn ruling_of(change: Change, opcode: Opcode) -> Ruling {
  match change {
    :unchanged => :allowed(opcode.price, 0)
    :priced(price) => :allowed(price, 0)
    :banned => :banned
  }
}

// Whether two rulings differ only in their price, by this percentage.
spec fn is_scaled(before: Ruling, after: Ruling, percent: Int) -> Bool {
  :allowed(old_price, old_takes) = before else return after == before
  after is :allowed(price, takes) and takes == old_takes and is_rounded(old_price * percent, price)
}

// Whether `whole` is the nearest whole number, or the higher one if two are as near.
spec fn is_rounded(hundredths: Int, whole: Int) -> Bool { -50 <= hundredths - 100 * whole < 50 }
