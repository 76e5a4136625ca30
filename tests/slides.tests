// A slide from a layer key types its symbol once, and restores the layer.

import keyboard { Field }

import ./kiosk { start }
import ./typist { Typist, comma, e, enter, g, layer_key, more_key, nowhere, space, t }

test "a slide types the symbol that it ends on, once, and restores the layer" {
  var typist = Typist()
  typist.slide(layer_key, [t, e, g], g)
  typist.tap([g])
  expect typist.typed == "3g"
}

test "a slide that's too quick to report any moves still counts" {
  var typist = Typist()
  typist.slide(layer_key, [], comma)
  typist.tap([comma])
  expect typist.typed == "?,"
}

test "a slide restores the layer that it left, which needn't be the first" {
  var typist = Typist()
  typist.tap([layer_key])
  typist.slide(more_key, [], t)
  typist.tap([t])
  expect typist.typed == "-2"
}

test "a slide that ends on no symbol types nothing, and restores the layer" {
  var typist = Typist()
  typist.slide(layer_key, [t], each(nowhere, enter, layer_key, more_key))
  typist.tap([t])
  expect typist.typed == "t"
}

test "a slide can end on the space bar" {
  var typist = Typist()
  typist.slide(layer_key, [], space)
  typist.tap([t])
  expect typist.typed == " t"
}

test "a slide whose lift was lost keeps its layer until that finger lands on the earlier one" {
  var typist = Typist()
  typist.down(1, layer_key)
  typist.move(1, g)
  typist.tap([t, t])
  typist.down(1, e)
  typist.up(1, e)
  expect typist.typed == "322e"
}

test "a second slide that overlaps the first also ends on the earlier layer" {
  var typist = Typist()
  typist.down(2, layer_key)
  typist.move(2, comma)
  typist.slide(more_key, [], e)
  typist.up(2, comma)
  typist.tap([e])
  expect typist.typed == "?+e"
}

test "a second slide that types nothing doesn't make the first finger a hold" {
  var typist = Typist()
  typist.down(2, layer_key)
  typist.slide(more_key, [t], nowhere)
  typist.up(2, layer_key)
  typist.tap([t])
  expect typist.typed == "2"
}

test "a slide that outlasts a tap on a layer key goes back to that tap's layer" {
  var typist = Typist()
  typist.down(1, layer_key)
  typist.down(2, more_key)
  typist.move(2, e)
  typist.up(1, layer_key)
  typist.up(2, e)
  typist.tap([t])
  expect typist.typed == "+2"
}

test "a slide from a second layer key goes back to the layer that's held" {
  var typist = start(Field {})
  typist.down(1, typist.key("123"))
  typist.spell("1")
  typist.down(2, typist.key("=/<"))
  typist.end_slide(2, "£")
  typist.spell("2")
  typist.lift(1)
  typist.spell("q")
  expect typist.typed == "1£2q"
}
