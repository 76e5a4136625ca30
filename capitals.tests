test "a capital is due at the start of a line, after any whitespace there" {
  text = each("", " ", "\t\u{a0} ", "a\n", "a\r\n  ", "a \r", "a,\u{2028}")
  expect Capitals.words.is_due(text) and Capitals.sentences.is_due(text)
  expect not Capitals.off.is_due(text)
}

test "whitespace or a hyphen starts a word, and not a sentence" {
  text = each("a ", "a\u{3000}", "a-", "-", "a\u{2010}", "a\u{2011}", "a, ", "a.) ", "a. b ", "😀 ")
  expect Capitals.words.is_due(text) and not Capitals.sentences.is_due(text)
}

test "a sentence starts after its mark and then whitespace" {
  mark = each(".", "!", "?")
  expect Capitals.sentences.is_due("a{mark}{each(" ", "  ", "\t")}")
  expect not Capitals.sentences.is_due("a{mark}")
}

test "no capital is due inside a word" {
  expect not each(Capitals.all).is_due(each("a", " 2", "a\nb", "O'", "a.", "a–", "a😀", "a-é"))
}
