// The keys and popups in the view.

import keyboard { Key, Layer, Layout, Popup }

import ./typist { Typist, beside, cell, e, g, layer_key, shift, small_layout, space, t }

fn Typist.labels(self) -> Text { @keyboard.view().keys.map(key => key.label).join("|") }

fn popup(column: Int, text: Str, is_selected: Bool = true) -> Popup {
  Popup { rect: cell(column, -1), text, is_selected }
}

test "the keys follow shift and the layer" {
  var typist = Typist()
  expect typist.labels() == "e|t|g|h|o|7|,|⇧|symbols|⌫| |↵"
  typist.tap([shift])
  expect typist.labels() == "E|T|G|H|O|7|,|⇧|symbols|⌫| |↵"
  expect typist.shift() == :once
  typist.tap([shift, layer_key])
  expect typist.labels() == "1|2|3|4|5|π|?|more|letters|⌫| |↵"
  expect typist.shift() == :locked and typist.layer() == "symbols"
}

test "a key can have its own label" {
  keys: List<Key> = [
    Key { rect: cell(0, 0), action: :command(:enter), label: "Pay" },
    Key { rect: cell(1, 0), action: :command(:move_caret(-1)) },
    Key { rect: cell(2, 0), action: :command(:custom("hide")) },
  ]

  typist = Typist(Layout { ..small_layout(), layers: [Layer { name: "commands", keys }] })
  expect typist.labels() == "Pay|←|hide"
}

test "a moved boundary is invisible, but the preview shows the key that will be typed" {
  var typist = Typist()
  at_first = typist.keyboard.view()
  typist.tap([t])
  expect typist.keyboard.view() == at_first
  typist.down(1, beside(g, 15))
  expect typist.pressed() == ["h"] and typist.keyboard.view().popups == [popup(3, "h")]
  typist.up(1, g)
  expect typist.keyboard.view() == at_first
}

test "held shift is drawn as pressed, and the space bar has no preview" {
  var typist = Typist()
  typist.down(1, shift)
  typist.down(2, space)
  expect typist.pressed() == ["⇧", " "] and typist.keyboard.view().popups.is_empty()
}

test "a strip replaces the preview, and shows the choice" {
  var typist = Typist()
  typist.down(1, e)
  typist.wait(399ms)
  expect typist.keyboard.view().popups == [popup(0, "e")]
  typist.wait(1ms)
  expect typist.keyboard.view().popups
    == [popup(0, "e"), popup(1, "é", false), popup(2, "è", false)]
  typist.move(1, g)
  expect typist.keyboard.view().popups
    == [popup(0, "e", false), popup(1, "é", false), popup(2, "è")]
  typist.cancel(1)
  expect typist.keyboard.view().popups.is_empty()
}

test "a slide from a layer key previews the symbol that it has reached" {
  var typist = Typist()
  typist.down(1, layer_key)
  expect typist.pressed() == ["letters"] and typist.keyboard.view().popups.is_empty()
  typist.move(1, g)
  expect typist.pressed() == ["3", "letters"] and typist.keyboard.view().popups == [popup(2, "3")]
}

test "each layer key that's held is drawn as pressed" {
  var typist = Typist()
  typist.tap([layer_key])
  typist.down(1, shift)
  typist.down(2, layer_key)
  expect typist.pressed() == ["symbols"]
  typist.down(3, layer_key)
  expect typist.pressed() == ["more", "letters"]
}
