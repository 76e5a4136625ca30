// Follows all the text before the caret, in a field with capitals or entries. context.stet says
// why guesses follow it separately.

import unicode

import ./capitals { Capitals }
import ./entries { Entries }
import ./layout { Edit }
import ./lines { last_line }

pub type Draft {
  pub readonly capitals: Capitals,
  // none while it's unknown.
  pub readonly text: Text? = "",
  pub readonly entries: Entries?,
}

pub fn Draft.new(style: Capitals, take list: Entries? = none) -> Draft {
  Draft { capitals: style, entries: list }
}

pub fn Draft.is_capital_due(self) -> Bool { @text is some(text) and @capitals.is_due(text) }

// Returns the entries, unless the text is unknown and so nothing can match.
pub fn Draft.known_entries(self) -> read Entries? {
  if @text is not none and @entries is some(list) { list } else { none }
}

pub spec fn Draft.holds(self, expected: Str) -> Bool { @text is some(text) and text == expected }

pub spec fn Draft.keeps_field(self, before: Draft) -> Bool {
  @capitals == before.capitals and (@entries is none) == (before.entries is none)
}

// Returns whether the text changed.
pub fn Draft.apply(edit self, change: Edit) -> Bool {
  claim @keeps_field(old self)

  edit text = @text else return false
  match change {
    :insert("") => return false
    :insert(typed) => text.add(typed)
    :enter => text.add("\n")
    :backspace if text.is_empty() => return false
    :backspace => text.truncate(unicode.grapheme_start(text, text.size - 1))
    :move_caret(_) | :custom(_) => @text = none
  }

  @find_matches()
  true
}

// Takes the caller's word for the text, and returns whether it changed.
pub fn Draft.report(edit self, before_caret: Str) -> Bool {
  claim @keeps_field(old self) and @holds(before_caret)
  claim result == not (old self).holds(before_caret)
  claim result or identical(self, old self)

  if @text is some(text) and text == before_caret { return false }
  @text = Text(before_caret)
  @find_matches()
  true
}

fn Draft.find_matches(edit self) {
  if @text is some(text) and edit @entries is some(list) { list.follow(last_line(text)) }
}
