test "the script types its sentence" {
  var kiosk = Kiosk { keyboard: Keyboard(qwerty.layout()) }
  _ = kiosk.type_sentence()
  expect kiosk.field.with_caret() == "The BIG |café!"
}

test "the picture escapes what's on the keys" {
  layout = qwerty.layout()
  var kiosk = Kiosk { keyboard: Keyboard(layout) }
  kiosk.tap("123")
  svg = picture.draw(kiosk.keyboard.view(), "", layout.screen).text()
  expect svg.contains(">&amp;</text>") and svg.contains(">=/&lt;</text>")
}

test "the script types a name and a destination, and the picture dims the other keys" {
  layout = qwerty.layout()
  var kiosk = Kiosk { keyboard: Keyboard(layout) }
  expect kiosk.type_name() == ["A name, with no shift   Jo-An Li|"]
  expect kiosk.type_destination() == [
    "A station's first key   B|  (Bern, Basel, Bad Ragaz)",
    "The edge of a dimmed s  Ba|  (Basel, Bad Ragaz)",
    "Backspaces, z and u     Zu|  (Zug, Zürich)",
  ]

  svg = picture.draw(kiosk.keyboard.view(), "", layout.screen).text()
  expect svg.contains(`fill="white">r<`) and svg.contains(`fill="#79818f">t<`)
}

test "the pressed o has the ink of any pressed key, though it's dimmed" {
  layout = qwerty.layout()
  var kiosk = Kiosk { keyboard: Keyboard(layout) }
  _ = kiosk.type_destination()
  _ = kiosk.hold_and_move("o", "ô")
  view = kiosk.keyboard.view()
  expect view.keys.any(key => key.label == "o" and key.is_pressed and key.is_dimmed)
  svg = picture.draw(view, "", layout.screen).text()
  expect not svg.contains(`fill="#79818f">o<`) and svg.contains(`fill="#79818f">p<`)
}

test "the script types an address without going back to the letters by hand" {
  var kiosk = Kiosk { keyboard: Keyboard(qwerty.layout()) }
  expect kiosk.type_address() == ["An address, with no ABC 12 Main|"]
}
