// When an automatic capital is due.

import unicode

import ./lines { is_line_break }

pub type Capitals = off | words | sentences

pub fn Capitals.is_due(self, before_caret: Str) -> Bool {
  claim if self is :off { not result }

  if self is :off { return false }
  (written, spaces) = unicode.split_suffix_where(before_caret, character => character.is_space())
  if spaces.chars.any(is_line_break) { return true }

  // No character takes more than 4 bytes.
  last = written.last_bytes(4).char_list().last() else return true
  if self is :words {
    not spaces.is_empty() or last is '-' | '\u{2010}' | '\u{2011}'
  } else {
    not spaces.is_empty() and last is '.' | '!' | '?'
  }
}
