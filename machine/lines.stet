// What a line of assembly and a line of house rules have in common.

must not panic

pub const stray_break_reason = "this holds a line break other than LF or CR LF"

// Takes a line without its LF or CR LF, and returns what's ahead of any comment. It's none if the
// line holds another kind of break, since an editor may show what follows that as a line of its
// own.
pub fn without_comment(line: Str) -> Str? {
  if line.chars.any(is_stray_break) { none } else { line.cut(';').0 }
}

fn is_stray_break(character: Char) -> Bool {
  character is '\r' | '\u{b}' | '\u{c}' | '\u{85}' | '\u{2028}' | '\u{2029}'
}
