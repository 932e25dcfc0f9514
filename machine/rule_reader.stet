// Reads the text of house rules, which README.md describes, into a book.

must not panic

import ./book { Addition, Book, Group, Percent, is_standard, max_percent, standard_number }
import ./instructions { Price, WordCount, max_price, max_words }
import ./lines { stray_break_reason, without_comment }

pub type RuleMistake =
  | unknown_rule
  | wrong_form
  | unknown_instruction
  | repeated_instruction
  | bad_fuel
  | bad_word_count
  | bad_name
  | repeated_name
  | too_many
  | unknown_group
  | repeated_group
  | bad_percent
  | scaled_too_high
  | scaled_to_zero
  | stray_line_break

// Lines are numbered from 1.
pub data RulesError { line: Int, mistake: RuleMistake }

pub RulesError is Shown {
  fn text(self) -> Text {
    reason = match @mistake {
      :unknown_rule => "a rule has to start with price, ban, scale, sense or act"
      :wrong_form => {
        "a rule has to be \"price INSTRUCTION FUEL\", \"ban INSTRUCTION\", "
          + "\"scale GROUP PERCENT\", or sense or act and then \"NAME costs FUEL takes WORDS\""
      }
      :unknown_instruction => "that isn't a standard instruction, such as mul, push or act move"
      :repeated_instruction => "an earlier line prices or bans that instruction"
      :bad_fuel => "fuel has to be from 1 to {max_price}, in plain digits"
      :bad_word_count => "a sense or an action takes from 0 to {max_words} words"
      :bad_name => "a name has to be a lowercase letter, and then any of those, digits or _"
      :repeated_name => "that name is already in use"
      :too_many => "senses and actions can only be numbered up to 255"
      :unknown_group => "a group has to be senses, actions or thinking"
      :repeated_group => "an earlier line scales that group"
      :bad_percent => "a percentage has to be from 1 to {max_percent}, in plain digits"
      :scaled_too_high => "that takes a price over {max_price}"
      :scaled_to_zero => "that rounds a price down to 0, and no instruction may be free"
      :stray_line_break => stray_break_reason
    }

    "line {@line}: {reason}"
  }
}

// What the lines so far have said. `settled` has the standard instructions that they priced or
// banned, by group and number.
type Reader {
  book: Book = Book(),
  line: Int = 0,
  settled: List<(Group, Int)> = [],
  scales: List<Scale> = [],
}

// A `scale` line. It's applied once every line has been read, and the book only keeps its results.
data Scale { line: Int, group: Group, percent: Percent }

pub fn read_book(source: Str) -> Book fails RulesError {
  var reader = Reader {}
  for index, text in source.lines() {
    reader.line = index + 1
    reader.read_line(text) catch mistake { fail RulesError { line: reader.line, mistake } }
  }

  reader.finish()
}

fn Reader.read_line(edit self, text: Str) fails RuleMistake {
  words = (without_comment(text) else fail :stray_line_break).words().list()
  match words {
    [] => {}
    ["price", _, fuel] | ["price", _, _, fuel] => {
      (group, number) = @settle(words[1..words.size - 1])
      @book.set(group, number, :priced(parse_price(fuel)))
    }
    ["ban", _] | ["ban", _, _] => {
      (group, number) = @settle(words[1..])
      @book.set(group, number, :banned)
    }
    ["scale", name, percent] => {
      group = Group.from_name(name) else fail :unknown_group
      if @scales.any(scale => scale.group == group) { fail :repeated_group }
      @scales.push(Scale { line: @line, group, percent: parse_percent(percent) })
    }
    ["sense", name, "costs", fuel, "takes", count] => @add(:senses, name, fuel, count)
    ["act", name, "costs", fuel, "takes", count] => @add(:actions, name, fuel, count)
    ["price" | "ban" | "scale" | "sense" | "act", ..] => fail :wrong_form
    else => fail :unknown_rule
  }
}

// Finds the standard instruction that a line prices or bans, which no later line may. Returns its
// group and its number.
fn Reader.settle(edit self, words: [Str]) -> (Group, Int) fails RuleMistake {
  claim if succeeds { is_standard(result.0, result.1) }

  (group, name) = match words {
    ["sense", sense] => (Group.senses, sense)
    ["act", action] => (Group.actions, action)
    [opcode] => (Group.thinking, opcode)
    else => fail :unknown_instruction
  }

  instruction = (group, standard_number(group, name) else fail :unknown_instruction)
  if @settled.has(instruction) { fail :repeated_instruction }
  @settled.push(instruction)
  instruction
}

fn Reader.add(edit self, group: Group, name: Str, fuel: Str, count: Str) fails RuleMistake {
  if not is_name(name) { fail :bad_name }
  if @book.number_of(group, name) is not none { fail :repeated_name }

  addition = Addition { name, price: parse_price(fuel), takes: parse_word_count(count) }
  if not @book.add(group, addition) { fail :too_many }
}

// Applies the `scale` lines. Those that raise prices go first, in their order, so that a price
// that's too high is reported ahead of one that's 0.
fn Reader.finish(take self) -> Book fails RulesError {
  var book = take @book
  for scale in @scales.sorted_by(scale => scale.percent < 100) {
    book.scale(scale.group, scale.percent) catch range {
      mistake: RuleMistake = if range is :too_high { :scaled_too_high } else { :scaled_to_zero }
      fail RulesError { line: scale.line, mistake }
    }
  }

  book
}

fn is_name(word: Str) -> Bool {
  word.get(0) is some('a'..='z') and word.bytes.all(byte => byte is 'a'..='z' | '0'..='9' | '_')
}

fn parse_price(word: Str) -> Price fails RuleMistake {
  Price.of(word.parse_digits(10) else fail :bad_fuel) else fail :bad_fuel
}

fn parse_word_count(word: Str) -> WordCount fails RuleMistake {
  WordCount.of(word.parse_digits(10) else fail :bad_word_count) else fail :bad_word_count
}

fn parse_percent(word: Str) -> Percent fails RuleMistake {
  Percent.of(word.parse_digits(10) else fail :bad_percent) else fail :bad_percent
}
