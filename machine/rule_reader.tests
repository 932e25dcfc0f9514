import ./helpers { refusal_of }
import ./rules { HouseRules }

test "a bad rule is refused with its line and its reason" {
  (text, mistake) = each(
    ("fly", RuleMistake.unknown_rule),
    ("Price add 2", RuleMistake.unknown_rule),
    ("go: price add 2", RuleMistake.unknown_rule),
    ("price add", RuleMistake.wrong_form),
    ("price act move 5 5", RuleMistake.wrong_form),
    ("ban", RuleMistake.wrong_form),
    ("ban mul, ban div", RuleMistake.wrong_form),
    ("sense x costs 5", RuleMistake.wrong_form),
    ("act x takes 0 costs 5", RuleMistake.wrong_form),
    ("act x costs 5 takes 0 0", RuleMistake.wrong_form),
    ("price sense 3", RuleMistake.unknown_instruction),
    ("price push 1 2", RuleMistake.unknown_instruction),
    ("ban fly", RuleMistake.unknown_instruction),
    ("ban mul,", RuleMistake.unknown_instruction),
    ("ban act", RuleMistake.unknown_instruction),
    ("ban act random", RuleMistake.unknown_instruction),
    ("ban sense 8", RuleMistake.unknown_instruction),
    ("price add 0", RuleMistake.bad_fuel),
    ("price add 10001", RuleMistake.bad_fuel),
    ("price add 65537", RuleMistake.bad_fuel),
    ("price add 18446744073709551617", RuleMistake.bad_fuel),
    ("price add +2", RuleMistake.bad_fuel),
    ("price add 1_000", RuleMistake.bad_fuel),
    ("price add 1,000", RuleMistake.bad_fuel),
    ("price add 0x10", RuleMistake.bad_fuel),
    ("act x costs 0 takes 0", RuleMistake.bad_fuel),
    ("sense x costs 5 takes 3", RuleMistake.bad_word_count),
    ("sense x costs 5 takes 256", RuleMistake.bad_word_count),
    ("sense x costs 5 takes -0", RuleMistake.bad_word_count),
    ("sense Foe costs 5 takes 0", RuleMistake.bad_name),
    ("sense foE costs 5 takes 0", RuleMistake.bad_name),
    ("sense _x costs 5 takes 0", RuleMistake.bad_name),
    ("sense 9 costs 5 takes 0", RuleMistake.bad_name),
    ("act café costs 5 takes 0", RuleMistake.bad_name),
    ("act move costs 5 takes 0", RuleMistake.repeated_name),
    ("sense random costs 5 takes 0", RuleMistake.repeated_name),
    ("Scale actions 200", RuleMistake.unknown_rule),
    ("scale", RuleMistake.wrong_form),
    ("scale 200", RuleMistake.wrong_form),
    ("scale actions", RuleMistake.wrong_form),
    ("scale actions 50 %", RuleMistake.wrong_form),
    ("scale act move 200", RuleMistake.wrong_form),
    ("scale mul 200", RuleMistake.unknown_group),
    ("scale sense 200", RuleMistake.unknown_group),
    ("scale Thinking 200", RuleMistake.unknown_group),
    ("scale actions 0", RuleMistake.bad_percent),
    ("scale actions 1001", RuleMistake.bad_percent),
    ("scale actions 18446744073709551716", RuleMistake.bad_percent),
    ("scale actions 50%", RuleMistake.bad_percent),
    ("scale actions 1.5", RuleMistake.bad_percent),
    ("scale actions +50", RuleMistake.bad_percent),
    ("scale actions -50", RuleMistake.bad_percent),
    ("scale actions 1,000", RuleMistake.bad_percent),
  )

  expect refusal_of("{text}\nnonsense") == RulesError { line: 1, mistake }
}

test "a rule that clashes with an earlier one is refused" {
  (first, second, mistake) = each(
    ("ban mul", "price mul 2", RuleMistake.repeated_instruction),
    ("ban act mark", "ban act mark", RuleMistake.repeated_instruction),
    ("price add 1", "price add 1", RuleMistake.repeated_instruction),
    ("act bite costs 5 takes 0", "price act bite 6", RuleMistake.unknown_instruction),
    ("sense hour costs 5 takes 0", "ban sense hour", RuleMistake.unknown_instruction),
    ("act bite costs 5 takes 0", "act bite costs 5 takes 0", RuleMistake.repeated_name),
    ("ban sense random", "sense random costs 5 takes 0", RuleMistake.repeated_name),
    ("scale senses 200", "scale senses 200", RuleMistake.repeated_group),
    ("scale thinking 100", "scale thinking 50", RuleMistake.repeated_group),
  )

  expect refusal_of("{first}\n{second}") == RulesError { line: 2, mistake }
  expect refusal_of("{first}\r\n\r\n{second}") == RulesError { line: 3, mistake }
}

test "a refusal says what's wrong in plain words" {
  expect refusal_of("\nprice add 0").map(error => "{error}")
    == "line 2: fuel has to be from 1 to 10000, in plain digits"
  expect refusal_of("price mul 6000\nscale thinking 200").map(error => "{error}")
    == "line 2: that takes a price over 10000"
  expect refusal_of("scale thinking 49").map(error => "{error}")
    == "line 1: that rounds a price down to 0, and no instruction may be free"
  expect refusal_of("ban fly").map(error => "{error}")
    == "line 1: that isn't a standard instruction, such as mul, push or act move"
  expect refusal_of("\nban\rmul").map(error => "{error}")
    == "line 2: this holds a line break other than LF or CR LF"
}

test "a sense may share its name with an action, an instruction or a word of the rules" {
  name = each("move", "add", "costs", "sense", "scale", "x", "z_9")
  rules = HouseRules.parse("sense {name} costs 5 takes 0\nact random costs 10000 takes 2")
  expect rules.sense_number(name) == 9 and rules.action_number("random") == 6
}

test "senses and actions are numbered up to 255, and no further" {
  (kind, room) = each(("sense", 247), ("act", 250))
  lines = List.filled_by(room + 1, index => "{kind} n{index + 1} costs 1 takes 0\n")
  rules = HouseRules.parse(lines[..room].join(""))
  expect (rules.sense_number("n{room}") else rules.action_number("n{room}")) == 255
  expect refusal_of(lines.join("")) == RulesError { line: room + 1, mistake: :too_many }
}

test "any text is read or refused" (text: Text) {
  expect refusal_of(text).map(error => 1 <= error.line <= text.lines().size) != false
}
