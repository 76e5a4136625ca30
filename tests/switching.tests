import keyboard { Key, Layer, Layout, Point }

import ./typist {
  Typist, beside, cell, comma, e, enter, g, layer_key, nowhere, seven, shift, small_layout, space,
  t,
}

const more_key = shift

test "a tap on a layer key switches until the next" {
  var typist = Typist()
  typist.tap([layer_key, e, t, more_key, e, layer_key, e])
  expect typist.typed == "12+e"
}

test "a slide types the symbol that it ends on, once, and restores the layer" {
  var typist = Typist()
  typist.slide(layer_key, [t, e, g], g)
  typist.tap([g])
  expect typist.typed == "3g"
}

test "a slide that's too quick to report any moves still counts" {
  var typist = Typist()
  typist.slide(layer_key, [], comma)
  typist.tap([comma])
  expect typist.typed == "?,"
}

test "a slide restores the layer that it left, which needn't be the first" {
  var typist = Typist()
  typist.tap([layer_key])
  typist.slide(more_key, [], t)
  typist.tap([t])
  expect typist.typed == "-2"
}

test "a slide that ends on no symbol types nothing, and restores the layer" {
  var typist = Typist()
  typist.slide(layer_key, [t], each(nowhere, enter, layer_key, more_key))
  typist.tap([t])
  expect typist.typed == "t"
}

test "a tap that wobbles over the layer key's edge is still a tap" {
  var typist = Typist()
  typist.slide(beside(layer_key, 15), [], each(beside(layer_key, 25), beside(layer_key, -19, 90)))
  typist.tap([t])
  expect typist.typed == "2"
}

test "a canceled touch restores the layer" {
  var typist = Typist()
  typist.down(1, layer_key)
  typist.move(1, each(layer_key, t))
  typist.cancel(1)
  typist.tap([t])
  expect typist.typed == "t"
}

test "a slide whose lift was lost keeps its layer until that finger lands on the earlier one" {
  var typist = Typist()
  typist.down(1, layer_key)
  typist.move(1, g)
  typist.tap([t, t])
  typist.down(1, e)
  typist.up(1, e)
  expect typist.typed == "322e"
}

test "a layer that's held for other taps goes away with its finger" {
  var typist = Typist()
  typist.down(1, layer_key)
  typist.tap([e, t])
  typist.up(1, layer_key)
  typist.tap([e])
  expect typist.typed == "12e"
}

test "a tap on a layer key that rolls into the next tap is a lasting switch" {
  var typist = Typist()
  typist.down(1, layer_key)
  typist.down(2, e)
  typist.up(1, layer_key)
  typist.up(2, e)
  typist.tap([t])
  expect typist.typed == "12"
}

test "a finger that lands during a slide comes second, and gets the key that's drawn" {
  var typist = Typist()
  typist.down(1, layer_key)
  typist.move(1, comma)
  typist.tap([e])
  typist.up(1, comma)
  typist.tap([e])
  expect typist.typed == "?1e"
}

test "a second slide that overlaps the first also ends on the earlier layer" {
  var typist = Typist()
  typist.down(2, layer_key)
  typist.move(2, comma)
  typist.slide(more_key, [], e)
  typist.up(2, comma)
  typist.tap([e])
  expect typist.typed == "?+e"
}

test "a second slide that types nothing doesn't make the first finger a hold" {
  var typist = Typist()
  typist.down(2, layer_key)
  typist.slide(more_key, [t], nowhere)
  typist.up(2, layer_key)
  typist.tap([t])
  expect typist.typed == "2"
}

test "a slide that outlasts a tap on a layer key goes back to that tap's layer" {
  var typist = Typist()
  typist.down(1, layer_key)
  typist.down(2, more_key)
  typist.move(2, e)
  typist.up(1, layer_key)
  typist.up(2, e)
  typist.tap([t])
  expect typist.typed == "+2"
}

test "a cancel undoes a later tap on a layer key only if the canceled finger was a hold" {
  var typist = Typist()
  is_hold = each(false, true)
  typist.down(1, layer_key)
  if is_hold { typist.tap([e]) }
  typist.tap([more_key])
  typist.cancel(1)
  typist.tap([t])
  expect typist.typed == if is_hold { "1t" } else { "-" }
}

test "a slide can end on the space bar" {
  var typist = Typist()
  typist.slide(layer_key, [], space)
  typist.tap([t])
  expect typist.typed == " t"
}

test "a finger that stays on its layer key is a tap, even if a symbol has come up under it" {
  wide = Key { rect: cell(0, 0, columns: 3), action: :layer("digits") }
  layers: List<Layer> = [
    Layer { name: "start", keys: [wide] },
    Layer { name: "digits", keys: Key.row("123", cell(0, 0)) },
  ]

  var typist = Typist(Layout { ..small_layout(), layers })
  typist.slide(t, [e], g)
  typist.tap([t])
  expect typist.typed == "2"
}
