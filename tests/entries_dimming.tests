// A key is dimmed if it would leave none of the field's entries matching.

import keyboard { Field, Key, Layer, Layout }

import ./kiosk { start, stations }
import ./typist { beside, cell, small_layout }

test "keys that leave no match are dimmed, and still work" {
  var typist = start(Field { entries: stations })
  expect typist.bright_keys() == "z b"
  typist.spell("z u")
  expect typist.bright_keys() == "r g"
  typist.keyboard.set_context("ZÜ")
  expect typist.bright_keys() == "r"
  typist.spell("g")
  expect typist.typed == "zug" and not typist.sees_dimming()
}

test "a whole entry dims each layer's characters and space bar, and no other key" {
  var typist = start(Field { layer: each("letters", "symbols", "more"), entries: stations })
  typist.keyboard.set_context("Zug")
  for key in typist.keyboard.view().keys {
    expect key.is_dimmed == (key.action is :character(_) | :space)
  }
}

test "nothing is dimmed without entries, or while the text is unknown" {
  expect not start(each(Field {}, Field { capitals: :words })).sees_dimming()
  var typist = start(Field { entries: stations })
  typist.down(1, typist.key("space"))
  typist.move(1, beside(typist.key("space"), -32))
  expect not typist.sees_dimming()
}

test "a key is judged by all that it would type now" {
  keys: List<Key> = [
    Key { rect: cell(0, 0), action: :character("1"), shifted: "!" },
    Key { rect: cell(1, 0), action: :character("ß") },
    Key { rect: cell(2, 0), action: :character(".ch") },
    Key { rect: cell(3, 0), action: :character(".com") },
    Key { rect: cell(4, 0), action: :character("x\na"), label: "↵a" },
    Key { rect: cell(5, 0), action: :character("1\n1"), label: "↵1" },
    Key { rect: cell(6, 0), action: :command(:insert("x")) },
    Key { rect: cell(0, 1), action: :shift },
  ]

  layout = Layout { ..small_layout(), layers: [Layer { name: "odd", keys }] }
  var typist = start(Field { entries: ["a1", "Assen", "a.co", "a.ch"] }, layout)
  typist.keyboard.set_context("a")
  expect typist.bright_keys() == "1 .ch ↵a" and not typist.keyboard.view().keys[6].is_dimmed
  typist.spell("⇧")
  expect typist.bright_keys() == "SS .CH ↵a"
}
