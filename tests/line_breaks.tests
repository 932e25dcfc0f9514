// A line ends at LF or CR LF, and is refused if it holds any other line break.

import antfuel { BlockCost, HouseRules, Program, assemble, assemble_under }
import /machine/helpers { example_rules }

const stray_breaks: [Str] = ["\r", "\u{b}", "\u{c}", "\u{85}", "\u{2028}", "\u{2029}"]

fn refusal_for_break(line: Int) -> Text {
  "line {line}: this holds a line break other than LF or CR LF"
}

fn rules_refusal(source: Str) -> Text? {
  _ = HouseRules.parse(source) catch error { return "{error}" }
  none
}

// It has to be the same with house rules and without.
fn entry_refusal(source: Str) -> Text? {
  var plain: Text? = none, under_rules: Text? = none
  _ = assemble(source) catch error { plain = "{error}" }
  _ = assemble_under(source, example_rules()) catch error { under_rules = "{error}" }
  expect plain == under_rules
  plain
}

test "rules with a stray line break are refused at its line" {
  (text, line) = each(
    ("; my rules\rban mul\rscale actions 200\r", 1),
    ("ban\rmul", 1),
    ("ban mul\r", 1),
    ("ban mul\r\r\n", 1),
    ("ban div\nprice mul 5 ; dear\rban rem\n", 2),
    ("scale thinking 49\n; a\rb", 2),
  )

  stray = each(stray_breaks)

  expect rules_refusal(text.replace("\r", stray)) == refusal_for_break(line)
}

test "so is an entry" {
  (text, line) =
    each(("go: act move, drop ; walk\ract mark, drop\njump go", 1), ("halt\npush\r1, halt", 2))

  expect entry_refusal(text.replace("\r", each(stray_breaks))) == refusal_for_break(line)
}

test "such a line is reported in its turn, like any other that's malformed" {
  stray = each(stray_breaks)
  expect rules_refusal("ban fly\n; a{stray}b")
    == "line 1: that isn't a standard instruction, such as mul, push or act move"
  expect entry_refusal("fly\n; a{stray}b") == "line 1: there's no such instruction"

  // Operands are only looked at once every line has been read.
  expect entry_refusal("jump nowhere\nfly") == "line 2: there's no such instruction"
  expect entry_refusal("jump nowhere\n; a{stray}b") == refusal_for_break(2)
}

test "CR LF ends a line, a comment may hold a tab or an accent, and a text may start with a BOM" {
  start = each("", "\u{feff}")
  remark = each("", "\tcafé")
  expect HouseRules.parse("{start}; my rules{remark}\r\nban mul\r\nscale actions 200\r\n")
    == HouseRules.parse("ban mul\nscale actions 200")

  bytes = assemble("{start}go: act move, drop ; walk{remark}\r\nact mark, drop\njump go")
  expect bytes == [0x41, 0, 0x02, 0x41, 5, 0x02, 0x30, 0, 0]
  expect Program.load(bytes).block_costs() == [BlockCost { offset: 0, cost: 44 }]
}
