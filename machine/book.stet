// Keeps what house rules say of each instruction: its price or its ban, and the words that it
// takes. It knows nothing of the text that they were read from.

// Keep `proved require` out of this file. If this line rests on one, then `stet add` has to prove
// the whole package, which takes a minute or more.
must not panic

import ./instructions { Action, Opcode, Price, Sense, Word, WordCount, max_price }

// A book has a list for each group. An instruction's number in that is its operand if it senses or
// acts, and otherwise its opcode's position.
pub type Group = senses | actions | thinking

pub table group_of(opcode: Opcode) -> Group {
  :sense => :senses
  :act   => :actions
  else   => :thinking
}

// The thinking opcodes are all but `sense` and `act`.
const thinking_count = Opcode.all.size - 2

// They come first, so their positions leave no gaps.
claim every opcode: Opcode {
  (group_of(opcode) is :thinking) == (Int(opcode) < thinking_count)
}

// A new book has the standard rules.
pub type Book {
  thinking: [Terms; thinking_count] = standard_thinking,
  senses: [Terms; Sense.all.size] = [:priced(Opcode.sense.price); Sense.all.size],
  actions: [Terms; Action.all.size] = [:priced(Opcode.act.price); Action.all.size],
  new_senses: List<Addition> = [],
  new_actions: List<Addition> = [],
}

// Any rules can be held in only one way, so they're equal just when their books are.
pub Book is Equal

const standard_thinking = thinking_at_standard_prices()

// The terms on which a standard instruction may be used.
pub type Terms = priced(Price) | banned

// A new sense or action. They're numbered on from the standard ones.
pub data Addition { name: Text, price: Price, takes: WordCount }

// What the rules say of an instruction.
pub type Ruling = allowed(price: Price, takes: WordCount) | banned | unknown

pub const max_percent = 1000

pub type Percent = Int where 1 <= it <= max_percent

// Why a price can't be scaled.
pub type OutOfRange = too_high | zero

pub fn Book.new() -> Book { Book {} }

fn thinking_at_standard_prices() -> [Terms; thinking_count] {
  var thinking = [Terms.banned; thinking_count]
  for number, edit terms in thinking { terms = :priced(Opcode.all[number].price) }
  thinking
}

fn Book.standard(self, group: Group) -> edit [Terms] {
  match group {
    :senses => @senses
    :actions => @actions
    :thinking => @thinking
  }
}

// Only senses and actions can be added.
fn Book.additions(self, group: Group) -> edit List<Addition>? {
  match group {
    :senses => @new_senses
    :actions => @new_actions
    :thinking => none
  }
}

// The operand only matters for a sense or an action.
pub fn Book.ruling_on(self, opcode: Opcode, operand: Word) -> Ruling {
  match group_of(opcode) {
    :senses => ruling_among(@senses, @new_senses, operand)
    :actions => ruling_among(@actions, @new_actions, operand)
    :thinking => ruling_of(@thinking[Int(opcode)])
  }
}

fn ruling_among(standard: [Terms], additions: [Addition], number: Word) -> Ruling {
  if standard.get(number) is some(terms) { return ruling_of(terms) }

  addition = additions.get(Int(number) - standard.size) else return :unknown
  :allowed(addition.price, addition.takes)
}

table ruling_of(terms: Terms) -> Ruling {
  :priced(price) => :allowed(price, 0)
  :banned        => :banned
}

// Whether a group has a standard instruction with this number.
pub fn is_standard(group: Group, number: Int) -> Bool {
  0 <= number < match group {
    :senses => Sense.all.size
    :actions => Action.all.size
    :thinking => thinking_count
  }
}

// The number of a standard instruction in its group.
pub fn standard_number(group: Group, name: Str) -> Int? {
  claim if result is some(number) { is_standard(group, number) }

  match group {
    :senses => Int(try Sense.from_name(name))
    :actions => Int(try Action.from_name(name))
    :thinking if Opcode.from_name(name) is some(opcode) and group_of(opcode) == group => Int(opcode)
    :thinking => none
  }
}

// The same, of a standard instruction or a new one.
pub fn Book.number_of(self, group: Group, name: Str) -> Int? {
  if standard_number(group, name) is some(number) { return number }
  @standard(group).size
    + (try (try @additions(group)).find_where(addition => addition.name == name))
}

pub fn Book.set(edit self, group: Group, number: Int, terms: Terms) {
  require is_standard(group, number)

  @standard(group)[number] = terms
}

// Returns false if there's no number left that an operand can hold.
pub fn Book.add(edit self, group: Group, take addition: Addition) -> Bool {
  first = @standard(group).size
  edit additions = @additions(group) else return false
  if first + additions.size > u8.max_value() { return false }
  additions.push(addition)
  true
}

// Scales every price in a group. A failure may leave some of them scaled.
pub fn Book.scale(edit self, group: Group, percent: Percent) fails OutOfRange {
  claim if succeeds {
    every opcode: Opcode {
      every operand: Word {
        if group_of(opcode) == group {
          is_scaled((old self).ruling_on(opcode, operand), @ruling_on(opcode, operand), percent)
        } else {
          @ruling_on(opcode, operand) == (old self).ruling_on(opcode, operand)
        }
      }
    }
  }

  scale_standard(edit @standard(group), percent)
  if edit @additions(group) is some(additions) { scale_additions(edit additions, percent) }
}

fn scale_standard(edit standard: [Terms], percent: Percent) fails OutOfRange {
  claim if succeeds {
    every at, before in old standard {
      is_scaled(ruling_of(before), ruling_of(standard[at]), percent)
    }
  }

  for edit terms in standard {
    if terms is :priced(price) { terms = :priced(scaled(price, percent)) }
  }
}

fn scale_additions(edit additions: [Addition], percent: Percent) fails OutOfRange {
  claim if succeeds {
    every at, before in old additions {
      additions[at].takes == before.takes
        and is_rounded(Int(before.price) * percent, additions[at].price)
    }
  }

  for edit addition in additions { addition.price = scaled(addition.price, percent) }
}

// Rounds to the nearest whole number, with halves going up.
fn scaled(price: Price, percent: Percent) -> Price fails OutOfRange {
  claim if succeeds { is_rounded(Int(price) * percent, result) }
  claim succeeds == (50 <= Int(price) * percent < 100 * max_price + 50)

  rounded = (Int(price) * percent + 50) / 100
  if rounded == 0 { fail :zero }
  Price.of(rounded) else fail :too_high
}

// The rest of this file is for claims, and is never compiled.

pub spec fn Book.has_bans(self) -> Bool {
  @thinking.has(:banned) or @senses.has(:banned) or @actions.has(:banned)
}

// Whether two rulings differ only in their price, by this percentage.
spec fn is_scaled(before: Ruling, after: Ruling, percent: Int) -> Bool {
  :allowed(old_price, old_takes) = before else return after == before
  after is :allowed(price, takes) and takes == old_takes and is_rounded(old_price * percent, price)
}

// Whether `whole` is the nearest whole number, or the higher one if two are as near.
spec fn is_rounded(hundredths: Int, whole: Int) -> Bool { -50 <= hundredths - 100 * whole < 50 }
