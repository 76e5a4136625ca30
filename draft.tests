test "backspace takes off what a person sees as one character" {
  var draft = Draft(:words)
  expect draft.apply(:insert("a{each("b", "e\u{301}", "🇳🇴", "👍🏽", "\r\n")}"))
  expect draft.apply(:backspace) and draft.apply(:enter)
  expect draft.text == "a\n"
}

test "the text is unknown from a caret move or a custom command until a report" {
  var draft = Draft(:words)
  expect draft.apply(each<Edit>(:move_caret(-1), :custom("paste")))
  expect not draft.apply(each<Edit>(:insert(" "), :enter, :backspace, :move_caret(1)))
  expect draft.text is none and not draft.is_capital_due()
  expect draft.report("") and draft.is_capital_due()
}

test "a change is reported just when the text differs" (start: Text, change: Edit, next: Text) {
  var draft = Draft(:words)
  expect draft.report(start) == (start != "") and not draft.report(start)
  has_changed = draft.apply(change)
  expect has_changed == (draft.text != start)
  is_new = draft.text != next
  expect draft.report(next) == is_new and draft.text == next
}
