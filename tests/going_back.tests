// Fields that go back to their first layer after a space.

import keyboard { Action, Field, Key }

import ./kiosk { start }
import ./typist { Typist, beside, cell, layer_key, small_layout }

const address = Field { goes_back_after_space: true }

fn Typist.layer(self) -> Text { @keyboard.view().layer }

test "a space brings back the letters, but not in a later field that doesn't ask" {
  var typist = start(Field { ..address, capitals: :words })
  typist.spell("123 1 2 space m a i n")
  expect typist.typed == "12 Main"

  typist.keyboard.reset()
  typist.typed.clear()
  typist.spell("123 1 space 2")
  expect typist.typed == "1 2" and typist.layer() == "symbols"
}

test "a space goes straight back, and deleting it doesn't undo that" {
  var typist = start(address)
  typist.spell("123 =/< € space")
  expect typist.typed == "€ " and typist.layer() == "letters"
  typist.spell("⌫")
  expect typist.typed == "€ <backspace>" and typist.layer() == "letters"
}

test "a cancel, a slide along the bar, a report and enter leave the layer alone" {
  var typist = start(address)
  typist.spell("123 5")
  bar = typist.key("space")
  typist.down(1, bar)
  expect typist.layer() == "symbols"
  typist.cancel(1)
  expect typist.layer() == "symbols"

  typist.down(1, bar)
  typist.move(1, beside(bar, -32))
  expect typist.layer() == "symbols"
  typist.up(1, beside(bar, -32))
  expect typist.layer() == "symbols"

  typist.keyboard.set_context("5 ")
  expect typist.layer() == "symbols"
  typist.spell("↵")
  expect typist.typed == "5<-1><enter>" and typist.layer() == "symbols"
}

test "a lift that's far along the bar moves the caret, and leaves the layer alone" {
  var typist = start(address)
  typist.spell("123")
  typist.down(1, typist.key("space"))
  typist.up(1, beside(typist.key("space"), 32))
  expect typist.typed == "<1>" and typist.layer() == "symbols"
}

test "another key whose text is a space leaves the layer alone" {
  var layout = small_layout()
  action = each(Action.character(" "), Action.command(:insert(" ")))
  layout.layers[1].keys[0] = Key { rect: cell(0, 0), action }
  var typist = start(address, layout)
  typist.tap([layer_key, cell(0, 0).middle()])
  expect typist.typed == " " and typist.layer() == "symbols"
}

test "one-time shift is still waiting when the letters come back" {
  var typist = start(address)
  typist.spell("⇧ 123 1 space a b")
  expect typist.typed == "1 Ab"
}

test "a field that starts on the symbols goes back to those" {
  var typist = start(Field { ..address, layer: "symbols" })
  typist.spell("4 space")
  expect typist.layer() == "symbols"
  typist.spell("ABC b space 7")
  expect typist.typed == "4 b 7"
}

test "dimming and guesses go on when the letters come back" {
  var typist = start(Field { ..address, entries: ["5 Ash Road", "5 Elm Road"] })
  typist.spell("123 5 space")
  expect typist.layer() == "letters" and typist.bright_keys() == "e a"
  typist.tap([beside(typist.key("s"), -20)])
  expect typist.typed == "5 a" and typist.keyboard.matches(5) == ["5 Ash Road"]
}
