test "the caret and backspace go by whole characters, and stop at the ends" {
  var field = TextField {}
  field.apply(:insert("a🇳🇴é"))
  field.apply(:move_caret(-2))
  expect field.with_caret() == "a|🇳🇴é"
  field.apply(:move_caret(1))
  field.apply(:backspace)
  expect field.with_caret() == "a|é"
  field.apply(:move_caret(-9))
  field.apply(:backspace)
  expect field.with_caret() == "|aé"
  field.apply(:move_caret(9))
  expect field.with_caret() == "aé|"
}
