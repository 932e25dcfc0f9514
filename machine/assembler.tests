import ./helpers { decoded, program_of }

test "a program is assembled, with labels before and after their uses" {
  source = """
    ; Walks until it finds food.
    look:  sense food_here
           jump_if found   ; Nearly there: just pick it up.

           act move
           jump look
    found:
           act pick_up
           push -2
           store 255
           halt
    """

  expect assemble(source) == [
    0x40, 0, 0x31, 10, 0, 0x41, 0, 0x30, 0, 0, 0x41, 3, 0x01, 254, 255, 255, 255, 0x11, 255, 0x35,
  ]
}

test "commas put several instructions on a line" {
  expect assemble("top: dup,add, jump top ; dup, add") == [0x03, 0x20, 0x30, 0, 0]
}

test "an instruction in front of a label isn't taken for part of its name" {
  source = each("act move\ndrop,done: halt", "act move\ndrop,: halt")
  expect assemble(source) fails AssemblyError { line: 2, mistake: :bad_label }
}

test "a label may be an instruction's name or a number, and its case counts" {
  expect assemble(each("halt: jump halt", "5: jump 5")) == [0x30, 0, 0]
  expect assemble("a: jump A") fails AssemblyError { line: 1, mistake: :unknown_label }
}

test "a label at the very end is assembled, and loading refuses a jump to it" {
  bytes = assemble("jump end\nend:")
  expect bytes == [0x30, 3, 0]
  expect decoded(bytes) fails :bad_jump(0)
}

test "a number may start with zeros or a plus, but has to be in plain decimal digits" {
  expect assemble("push 007") == [0x01, 7, 0, 0, 0] and assemble("push +5") == [0x01, 5, 0, 0, 0]
  source = each("push 0x10", "push 1_000")
  expect assemble(source) fails AssemblyError { line: 1, mistake: :bad_operand }
}

test "any word that's pushed is decoded as itself" (word: i32) {
  expect decoded(assemble("push {word}\nhalt"))[0].operand == word
}

test "a mistake is reported with its line" {
  (text, mistake) = each(
    ("fly", Mistake.unknown_instruction),
    ("push", Mistake.wrong_operand_count),
    ("push 1 2", Mistake.wrong_operand_count),
    ("add 1", Mistake.wrong_operand_count),
    ("push one", Mistake.bad_operand),
    ("push 2147483648", Mistake.bad_operand),
    ("load 256", Mistake.bad_operand),
    ("store -1", Mistake.bad_operand),
    ("sense move", Mistake.bad_operand),
    ("act food_here", Mistake.bad_operand),
    (": halt", Mistake.bad_label),
    ("two words: halt", Mistake.bad_label),
    ("start: halt", Mistake.repeated_label),
    ("jump nowhere", Mistake.unknown_label),
  )

  _ = assemble("start:\n{text}\nhalt") catch e {
    expect e == AssemblyError { line: 2, mistake }
    return
  }

  panic("it was accepted")
}

test "a program may be as large as jumps can reach, and no larger" {
  largest = "push 0\n".repeat(13_107) + "halt\n"
  expect assemble(largest).size == 65_536
  expect assemble(largest + "halt") fails AssemblyError { line: 13_109, mistake: :too_large }
}

type Part = nothing | label | drop | push | comma | comment

table text_of(part: Part) -> Str {
  :nothing => ""
  :label   => "top:"
  :drop    => "drop"
  :push    => "push 7"
  :comma   => ","
  :comment => ";"
}

// What README.md says that a line means. It's none if the line isn't allowed.
fn meaning_of(parts: [Part]) -> List<u8>? {
  var bytes = List<u8>(), needs_comma = false
  for index, part in parts.filter(part => part is not :nothing) {
    match part {
      :comment => break
      :label if index > 0 => return none
      :drop | :push if needs_comma => return none
      :drop => bytes.push(0x02)
      :push => bytes.extend([0x01, 7, 0, 0, 0])
      :nothing | :label | :comma => {}
    }

    needs_comma = part is :drop | :push
  }

  bytes
}

test "however a line is arranged and spaced, it gives all of its instructions or is refused" {
  parts = [each(Part.all), each(Part.all), each(Part.all), each(Part.all)]
  spaced = parts.filter(part => part is not :nothing).map(part => text_of(part)).join(" ")
  line = each(spaced, spaced.replace(" ,", ",").replace(", ", ",").replace(": ", ":"))
  if meaning_of(parts) is some(bytes) {
    expect assemble(line) == bytes
  } else {
    expect assemble(line) fails AssemblyError { line: 1, .. }
  }
}

test "README.md's first entry has the blocks that it says" {
  entry = program_of("""
    look: sense food_here    ; The world's answer goes on the stack.
          jump_unless walk   ; This takes it off, and jumps if it's 0.
          act pick_up, drop  ; An action answers 1 if it worked. `drop` discards that.
    walk: act move, drop, jump look
    """)

  expect entry.block_costs().map(block => block.cost) == [7, 21, 23]
}
