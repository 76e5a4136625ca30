// An automatic capital leaves a key alone unless shift would make it a capital.

import keyboard { Field, Key, Layout }

import ../demo/qwerty
import ./kiosk { start }
import ./typist { Typist }

const words = Field { capitals: :words }

// The demo's layout, with 5 in the comma's place, é in the full stop's, and a Turkish i.
fn changed_layout() -> Layout {
  var layout = qwerty.layout()
  for edit key in layout.layers[0].keys {
    match key.action {
      :character(",") => key = Key { rect: key.rect, action: :character("5"), shifted: "%" }
      :character(".") => key = Key { rect: key.rect, action: :character("é"), shifted: "2" }
      :character("i") => key.shifted = "İ"
      else => {}
    }
  }

  layout
}

const five = start(Field {}).key(",")

fn Typist.draws(self, label: Str) -> Bool { @keyboard.view().keys.any(key => key.label == label) }

test "an automatic capital shifts i, and neither 5 nor é" {
  var typist = start(words, changed_layout())
  expect typist.keyboard.view().shift == :once
  expect typist.draws("5") and typist.draws("é") and typist.draws("İ")
  typist.spell("5 space İ space é")
  expect typist.typed == "5 İ é"
}

test "an entry can start with a digit that shift would change" {
  var typist = start(Field { ..words, entries: ["5 Ash Road"] }, changed_layout())
  expect typist.bright_keys() == "5"
  typist.spell("5 space a")
  expect typist.typed == "5 A" and typist.keyboard.matches(5) == ["5 Ash Road"]
}

test "a slide to a digit isn't shifted, and still takes the capital from the next finger" {
  var typist = start(Field { ..words, layer: "symbols" }, changed_layout())
  typist.down(1, typist.key("ABC"))
  typist.move(1, five)
  typist.spell("b")
  typist.up(1, five)
  expect typist.typed == "5b" and typist.keyboard.view().layer == "symbols"
}

test "my own shift still shifts a digit, whether it's held, one-time or locked" {
  var typist = start(words, changed_layout())
  shift = typist.key("⇧")
  typist.down(1, shift)
  typist.tap([five])
  typist.up(1, shift)
  typist.spell("a ⇧ % space ⇧ ⇧ %")
  expect typist.typed == "%a% %" and typist.keyboard.view().shift == :locked
}

test "so does the field's, though a capital is due too" {
  var typist = start(Field { ..words, shift: each(:once, :locked) }, changed_layout())
  typist.tap([five])
  expect typist.typed == "%"
}
