// Follows the one character before the caret, which is what the next guess goes by.
//
// A Draft follows the text too, but neither can do the other's job:
// - Every field has a Context. Only one with capitals or entries has a Draft, so a plain field
//   keeps no copy of its text, and its caller need only report the last character.
// - After a caret move, the next character that's typed is all that a Context needs. A Draft needs
//   the whole line, so it waits for a report.
// - After a backspace, a Draft knows the text, but a Context holds guessing off on purpose.

import ./layout { Edit }

pub type Context =
  // This character is before the caret. The start of a line counts as a space.
  | after(Char)
  | unknown
  // The last edit was a backspace, which may have deleted a wrong guess.
  | correcting

pub fn Context.left_by(change: Edit) -> Context {
  match change {
    :insert(text) => :after(last_character(text))
    :enter => :after(' ')
    :backspace => :correcting
    :move_caret(_) | :custom(_) => :unknown
  }
}

// Takes the caller's word for the text, except just after a backspace.
pub fn Context.report(edit self, before_caret: Str) {
  if self is not :correcting { self = :after(last_character(before_caret)) }
}

pub fn last_character(text: Str) -> Char {
  // No character takes more than 4 bytes.
  last = text.last_bytes(4).char_list().last() else return ' '
  if last.is_space() { ' ' } else { last }
}
