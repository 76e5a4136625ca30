// A text field, which shows what to do with the keyboard's edits.

import unicode

import keyboard { Edit }

// The text on each side of the caret.
pub data TextField { before: Text = "", after: Text = "" }

pub fn TextField.apply(edit self, change: Edit) {
  match change {
    :insert(text) => @before.add(text)
    :enter => @before.add("\n")
    :backspace => _ = @remove_last()
    :move_caret(count) if count < 0 => for _ in count..0 { @after.insert(0, @remove_last()) }
    :move_caret(count) => {
      passed = Text(unicode.first_graphemes(@after, count))
      @before.add(passed)
      @after = copy @after[passed.size..]
    }
    :custom(_) => {}
  }
}

// Removes what a person sees as the character before the caret, if there is one, and returns it.
fn TextField.remove_last(edit self) -> Text {
  if @before.is_empty() { return "" }
  start = unicode.grapheme_start(@before, @before.size - 1)
  last = Text(@before[start..])
  @before.truncate(start)
  last
}

pub fn TextField.with_caret(self) -> Text { "{@before}|{@after}" }
