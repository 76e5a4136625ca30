// Where a line of text ends.

// These are the characters after which Unicode requires a new line.
pub fn is_line_break(character: Char) -> Bool {
  character is '\n'..='\r' | '\u{85}' | '\u{2028}' | '\u{2029}'
}
