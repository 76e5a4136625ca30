// A tap on a layer key switches for good, and a hold only until its finger leaves.

import keyboard { Field, Key, Layer, Layout }

import ./kiosk { start }
import ./typist { Typist, beside, cell, e, g, layer_key, more_key, small_layout, t }

test "a tap on a layer key switches until the next" {
  var typist = Typist()
  typist.tap([layer_key, e, t, more_key, e, layer_key, e])
  expect typist.typed == "12+e"
}

test "a tap that wobbles over the layer key's edge is still a tap" {
  var typist = Typist()
  typist.slide(beside(layer_key, 15), [], each(beside(layer_key, 25), beside(layer_key, -19, 90)))
  typist.tap([t])
  expect typist.typed == "2"
}

test "a canceled touch restores the layer" {
  var typist = Typist()
  typist.down(1, layer_key)
  typist.move(1, each(layer_key, t))
  typist.cancel(1)
  typist.tap([t])
  expect typist.typed == "t"
}

test "a layer that's held for other taps goes away with its finger" {
  var typist = Typist()
  typist.down(1, layer_key)
  typist.tap([e, t])
  typist.up(1, layer_key)
  typist.tap([e])
  expect typist.typed == "12e"
}

test "a tap on a layer key that rolls into the next tap is a lasting switch" {
  var typist = Typist()
  typist.down(1, layer_key)
  typist.down(2, e)
  typist.up(1, layer_key)
  typist.up(2, e)
  typist.tap([t])
  expect typist.typed == "12"
}

test "a cancel undoes a later tap on a layer key only if the canceled finger was a hold" {
  var typist = Typist()
  is_hold = each(false, true)
  typist.down(1, layer_key)
  if is_hold { typist.tap([e]) }
  typist.tap([more_key])
  typist.cancel(1)
  typist.tap([t])
  expect typist.typed == if is_hold { "1t" } else { "-" }
}

test "a finger that stays on its layer key is a tap, even if a symbol has come up under it" {
  wide = Key { rect: cell(0, 0, columns: 3), action: :layer("digits") }
  layers: List<Layer> = [
    Layer { name: "start", keys: [wide] },
    Layer { name: "digits", keys: Key.row("123", cell(0, 0)) },
  ]

  var typist = Typist(Layout { ..small_layout(), layers })
  typist.slide(t, [e], g)
  typist.tap([t])
  expect typist.typed == "2"
}

test "a held layer key goes back to the letters after a tap on a second one" {
  var typist = start(Field {})
  typist.down(1, typist.key("123"))
  typist.spell("1 =/< £")
  typist.lift(1)
  typist.spell("q")
  expect typist.typed == "1£q"
}

test "what another finger types by a slide makes a layer key a hold" {
  var typist = start(Field {})
  typist.down(1, typist.key("123"))
  typist.down(2, typist.key("=/<"))
  typist.end_slide(2, "£")
  typist.lift(1)
  typist.spell("q")
  expect typist.typed == "£q"
}

test "overlapping taps on layer keys switch for good" {
  var typist = start(Field {})
  typist.down(1, typist.key("123"))
  typist.down(2, typist.key("=/<"))
  typist.lift(1)
  typist.lift(2)
  typist.spell("£ £")
  expect typist.typed == "££"
}
