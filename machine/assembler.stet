// Turns a program's text into bytes, so that entrants needn't work out offsets by hand.

import ./instructions { Opcode, Operand, Word, max_program_size }
import ./lines { stray_break_reason, without_comment }
import ./rules { HouseRules, standard_rules }

pub type Mistake =
  | unknown_instruction
  | wrong_operand_count
  | bad_operand
  | bad_label
  | repeated_label
  | unknown_label
  | too_large
  | stray_line_break

// Lines are numbered from 1.
pub data AssemblyError { line: Int, mistake: Mistake }

pub AssemblyError is Shown {
  fn text(self) -> Text {
    reason = match @mistake {
      :unknown_instruction => "there's no such instruction"
      :wrong_operand_count => "the instruction has too many or too few operands"
      :bad_operand => "the instruction can't take that operand"
      :bad_label => "a label has to be one word, at the start of its line"
      :repeated_label => "that label is already in use"
      :unknown_label => "there's no such label"
      :too_large => "this reaches past the {max_program_size} bytes that a program can have"
      :stray_line_break => stray_break_reason
    }

    "line {@line}: {reason}"
  }
}

// The house rules forbid an instruction on this line. This isn't a `Mistake`, so that a caller with
// no house rules needn't handle it.
pub data BannedAtLine { line: Int }

pub BannedAtLine is Shown {
  fn text(self) -> Text {
    "line {@line}: that instruction is banned by the house rules"
  }
}

// An instruction whose operand is still a word of the source, or "" if it has none.
type Statement { line: Int, opcode: Opcode, operand: Str }

pub fn assemble(source: Str) -> List<u8> fails AssemblyError {
  assemble_under(source, standard_rules()) catch BannedAtLine(_) {
    panic("the standard rules ban nothing")
  }
}

// A line may have a "label:", instructions that are separated by commas, and a "; comment", in that
// order. The bytes still have to be loaded, which is what checks the program as a whole.
pub fn assemble_under(source: Str, rules: HouseRules) -> List<u8>
    fails AssemblyError | BannedAtLine {
  claim if fails BannedAtLine(_) { rules.has_bans() }

  var statements = List<Statement>(), labels = Map<Str, Int>(), size = 0
  for index, text in source.lines() {
    line = index + 1
    code = without_comment(text) else fail AssemblyError { line, mistake: :stray_line_break }
    (before_colon, after_colon) = code.cut(':')
    if after_colon is not none {
      label = parse_label(before_colon) else fail AssemblyError { line, mistake: :bad_label }
      if labels.has(label) { fail AssemblyError { line, mistake: :repeated_label } }
      labels[label] = size
    }

    for piece in (after_colon else before_colon).split(',') {
      statement = parse_statement(line, piece) else continue
      size += statement.opcode.size()
      if size > max_program_size { fail AssemblyError { line, mistake: :too_large } }
      statements.push(statement)
    }
  }

  var bytes = List<u8>()
  for statement in statements {
    opcode = statement.opcode
    operand = operand_number(opcode.operand, statement.operand, labels, rules) catch mistake {
      fail AssemblyError { line: statement.line, mistake }
    }

    if rules.ruling_on(opcode, operand) is :banned { fail BannedAtLine { line: statement.line } }
    bytes.push(opcode.code)
    bytes.extend(u32.wrap(operand).le_bytes()[..opcode.operand.size])
  }

  bytes
}

// A comma ends a word just as a space does, so what's in front of one is no part of a name.
fn parse_label(text: Str) -> Str? {
  [label] = text.words().list() else return none
  if label.has(',') { none } else { label }
}

// Returns none if the text is blank.
fn parse_statement(line: Int, text: Str) -> Statement? fails AssemblyError {
  words = text.words().list()
  opcode = Opcode.from_name(try words.first())
    else fail AssemblyError { line, mistake: :unknown_instruction }

  match words {
    [_] if opcode.operand is :absent => Statement { line, opcode, operand: "" }
    [_, operand] if opcode.operand is not :absent => Statement { line, opcode, operand }
    else => fail AssemblyError { line, mistake: :wrong_operand_count }
  }
}

fn operand_number(kind: Operand, word: Str, labels: Map<Str, Int>, rules: HouseRules) -> Word
    fails Mistake {
  number = match kind {
    :absent => 0
    :word | :cell => word.to_int() else fail :bad_operand
    :target => labels.get(word) else fail :unknown_label
    :sense => Int(rules.sense_number(word) else fail :bad_operand)
    :action => Int(rules.action_number(word) else fail :bad_operand)
  }

  if not kind.allows(number) { fail :bad_operand }
  i32(number)
}
