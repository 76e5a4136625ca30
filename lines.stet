// Where a line of text ends.

import unicode

// These are the characters after which Unicode requires a new line.
pub fn is_line_break(character: Char) -> Bool {
  character is '\n'..='\r' | '\u{85}' | '\u{2028}' | '\u{2029}'
}

// Returns the text since the last line break.
pub fn last_line(text: Str) -> Str {
  unicode.split_suffix_where(text, character => not is_line_break(character)).1
}
