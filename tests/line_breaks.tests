// A line ends at LF or CR LF, and is refused if it holds any other line break.

import antfuel { BlockCost, HouseRules, Program, RulesError, assemble, assemble_under }
import random
import ../machine/helpers { example_rules, refusal_of }

const stray_breaks: [Str] = ["\r", "\u{b}", "\u{c}", "\u{85}", "\u{2028}", "\u{2029}"]

fn rules_error_at(line: Int) -> RulesError { RulesError { line, mistake: :stray_line_break } }

fn entry_error_at(line: Int) -> Text {
  "line {line}: this holds a line break other than LF or CR LF"
}

// It has to be the same with house rules and without.
fn entry_refusal(source: Str) -> Text? {
  var plain: Text? = none, under_rules: Text? = none
  _ = assemble(source) catch error { plain = "{error}" }
  _ = assemble_under(source, example_rules()) catch error { under_rules = "{error}" }
  expect plain == under_rules
  plain
}

test "rules with a stray line break are refused at its line" {
  (text, line) = each(
    ("; my rules\rban mul\rscale actions 200\r", 1),
    ("ban\rmul", 1),
    ("ban mul\r", 1),
    ("ban mul\r\r\n", 1),
    ("ban div\nprice mul 5 ; dear\rban rem\n", 2),
    ("scale thinking 49\n; a\rb", 2),
  )

  stray = each(stray_breaks)

  expect refusal_of(text.replace("\r", stray)) == rules_error_at(line)
}

test "an entry with a stray line break is refused at its line" {
  (text, line) =
    each(("go: act move, drop ; walk\ract mark, drop\njump go", 1), ("halt\npush\r1, halt", 2))

  expect entry_refusal(text.replace("\r", each(stray_breaks))) == entry_error_at(line)
}

test "a line with a stray break is reported in its turn, like any other that's malformed" {
  stray = each(stray_breaks)
  expect refusal_of("ban fly\n; a{stray}b") == RulesError { line: 1, mistake: :unknown_instruction }
  expect entry_refusal("fly\n; a{stray}b") == "line 1: there's no such instruction"

  // Operands are only looked at once every line has been read.
  expect entry_refusal("jump nowhere\nfly") == "line 2: there's no such instruction"
  expect entry_refusal("jump nowhere\n; a{stray}b") == entry_error_at(2)
}

test "CR LF ends a line, a comment may hold a tab or an accent, and a text may start with a BOM" {
  start = each("", "\u{feff}")
  remark = each("", "\tcafé")
  expect HouseRules.parse("{start}; my rules{remark}\r\nban mul\r\nscale actions 200\r\n")
    == HouseRules.parse("ban mul\nscale actions 200")

  bytes = assemble("{start}go: act move, drop ; walk{remark}\r\nact mark, drop\njump go")
  expect bytes == [0x41, 0, 0x02, 0x41, 5, 0x02, 0x30, 0, 0]
  expect Program.load(bytes).block_costs() == [BlockCost { offset: 0, cost: 44 }]
}

// Lines that are sound together, each of which changes what its text means.
const rule_lines: [Str] = ["ban mul", "price add 7", "scale actions 200", "act dig costs 9 takes 1"]
const entry_lines: [Str] = ["go: act move, drop", "push 1", "store 9", "jump go"]

// Returns the lines with comments and breaks after them, and the first line that holds a stray one.
fn written(lines: [Str], seed: u64) -> (Text, Int?) {
  var rng = random.new(seed), text = "", first_stray: Int? = none
  for index, line in lines {
    text.add(line)
    text.add(["", " ", ";", " ; é\t, a: b"][rng.below(4)])
    if rng.below(6) == 0 {
      text.add(stray_breaks[rng.below(stray_breaks.size)])
      first_stray = first_stray else index + 1
      text.add(["", "\r\n"][rng.below(2)])
    } else {
      text.add(["\n", "\r\n"][rng.below(2)])
    }
  }

  (text, first_stray)
}

test "whatever breaks its lines, a text means all that they say, or is refused at the first stray" (
  seed: u64,
) {
  (rules, stray_rule) = written(rule_lines, seed)
  if stray_rule is some(line) {
    expect refusal_of(rules) == rules_error_at(line)
  } else {
    expect HouseRules.parse(rules) == HouseRules.parse(rule_lines.join("\n"))
  }

  (entry, stray_entry) = written(entry_lines, seed)
  if stray_entry is some(line) {
    expect entry_refusal(entry) == entry_error_at(line)
  } else {
    expect assemble(entry) == assemble(entry_lines.join("\n"))
  }
}

test "a stray line break is refused wherever it's put in a sound text" {
  stray = each(stray_breaks)
  is_rules = each(false, true)
  lines = if is_rules { rule_lines } else { entry_lines }
  text = "{lines[0]} ; a\r\n\r\n;\r\n{lines[1..].join("\r\n")}"
  for at in 0..=text.size {
    damaged = "{text[..at]}{stray}{text[at..]}"
    line = 1 + text[..at].count("\n")
    if is_rules {
      expect refusal_of(damaged) == rules_error_at(line)
    } else {
      expect entry_refusal(damaged) == entry_error_at(line)
    }
  }
}

test "a comment may hold every other character" {
  var comment = ";"
  for number in 0..=0x10_ffff {
    character = Char.of(u32(number)) else continue
    if number is not (0x0a..=0x0d | 0x85 | 0x2028 | 0x2029) { comment.push_char(character) }
  }

  expect HouseRules.parse("{comment}\nban mul") == HouseRules.parse("ban mul")
  expect assemble("{comment}\nhalt") == [0x35]
}
