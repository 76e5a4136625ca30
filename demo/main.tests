test "the script types its sentence" {
  var kiosk = Kiosk { keyboard: Keyboard(qwerty.layout()) }
  _ = kiosk.type_sentence()
  expect kiosk.field.with_caret() == "The BIG |café!"
}

test "the picture escapes what's on the keys" {
  layout = qwerty.layout()
  var kiosk = Kiosk { keyboard: Keyboard(layout) }
  kiosk.tap("123")
  svg = picture.draw(kiosk.keyboard.view(), "", layout.screen).text()
  expect svg.contains(">&amp;</text>") and svg.contains(">=/&lt;</text>")
}
