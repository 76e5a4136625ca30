// A reset starts a new field.

import keyboard { Field }

import ./typist { Typist, beside, e, g, h, layer_key, shift, t }

test "a reset forgets shift, the layer, the context and the fingers that are down" {
  var typist = Typist()
  typist.tap([shift, shift, t, layer_key])
  typist.down(1, shift)
  typist.down(2, e)
  typist.keyboard.reset()
  typist.up(2, e)
  typist.cancel(1)
  typist.tap([beside(e, 15)])
  expect typist.typed == "Tt"
}

test "a field can start on any layer, or with shift" {
  var typist = Typist()
  typist.keyboard.reset(Field { layer: "symbols" })
  typist.tap([e])
  typist.keyboard.reset(Field { shift: :once })
  typist.tap([t, h])
  expect typist.typed == "1Th"
}

test "a double tap locks shift in a field that starts with it on" {
  var typist = Typist()
  typist.keyboard.reset(Field { shift: :once })
  typist.tap([shift, shift, t, h])
  expect typist.typed == "TH"
}

test "a password gets the keys as they're drawn, and the next field is guessed at again" {
  var typist = Typist()
  typist.keyboard.reset(Field { favors_likely_letters: false })
  typist.tap([t, beside(g, 15)])
  typist.keyboard.reset()
  typist.tap([t, beside(g, 15)])
  expect typist.typed == "tgth"
}

test "a reset to an unknown layer changes nothing" {
  var typist = Typist()
  typist.down(1, t)
  expect typist.keyboard.reset(Field { layer: "emoji", shift: :locked }) fails :unknown_layer(
    "emoji"
  )
  typist.up(1, t)
  typist.tap([h])
  expect typist.typed == "th"
}
