// Follows the text before the caret, in a field that has a use for it.

import unicode

import ./capitals { Capitals }
import ./layout { Edit }

pub type Draft {
  pub readonly capitals: Capitals,
  // none while it's unknown.
  pub readonly text: Text? = "",
}

pub fn Draft.new(style: Capitals) -> Draft { Draft { capitals: style } }

pub fn Draft.is_capital_due(self) -> Bool { @text is some(text) and @capitals.is_due(text) }

// Returns whether the text changed.
pub fn Draft.apply(edit self, change: Edit) -> Bool {
  edit text = @text else return false
  match change {
    :insert("") => return false
    :insert(typed) => text.add(typed)
    :enter => text.add("\n")
    :backspace if text.is_empty() => return false
    :backspace => text.truncate(unicode.grapheme_start(text, text.size - 1))
    :move_caret(_) | :custom(_) => @text = none
  }

  true
}

// Takes the caller's word for the text, and returns whether it changed.
pub fn Draft.report(edit self, before_caret: Str) -> Bool {
  if @text is some(text) and text == before_caret { return false }
  @text = Text(before_caret)
  true
}
