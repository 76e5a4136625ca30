import keyboard { Key, Keyboard, Layer, Layout, Settings }

import ./typist { Typist, backspace, beside, cell, e, g, h, shift, small_layout, space, t }

test "one tap gives one capital" {
  var typist = Typist()
  typist.tap([shift, t, h, e])
  expect typist.typed == "The"
}

test "a double tap locks shift until the next tap" {
  var typist = Typist()
  typist.tap([shift, shift, t, space, h, shift, e])
  expect typist.typed == "T He"
}

test "a second tap locks shift within 350 ms, and turns it off after that" {
  var typist = Typist()
  (wait, expected) = each((330ms, "TH"), (331ms, "th"))
  typist.tap([shift])
  typist.now += wait
  typist.tap([shift, t, h])
  expect typist.typed == expected
}

test "the time for a double tap can be changed" {
  var typist = Typist { keyboard: Keyboard(small_layout(), Settings { double_tap: 2s }) }
  typist.tap([shift])
  typist.now += 1s
  typist.tap([shift, t, h])
  expect typist.typed == "TH"
}

test "quick taps on shift with a letter between them don't lock it" {
  var typist = Typist()
  typist.tap([shift, t, shift, h, e])
  expect typist.typed == "THe"
}

test "the tap that unlocks shift isn't half of a double tap" {
  var typist = Typist()
  typist.tap([shift, shift, shift, shift, t, h])
  expect typist.typed == "Th"
}

test "a space uses up one-time shift, and a command doesn't" {
  var typist = Typist()
  typist.tap([shift, backspace, t, shift, space, h])
  expect typist.typed == "<backspace>T h"
}

test "only the first of two overlapping letters is a capital" {
  var typist = Typist()
  typist.down(1, shift)
  typist.down(2, t)
  typist.up(1, shift)
  typist.down(1, h)
  typist.up(2, t)
  typist.up(1, h)
  expect typist.typed == "Th"
}

test "a letter that landed before shift isn't a capital" {
  var typist = Typist()
  typist.down(1, t)
  typist.tap([shift])
  typist.up(1, t)
  typist.tap([h])
  expect typist.typed == "tH"
}

test "held shift lasts until its finger lifts" {
  var typist = Typist()
  typist.down(1, shift)
  typist.tap([t, h])
  typist.down(2, e)
  typist.up(1, shift)
  typist.up(2, e)
  typist.tap([t])
  expect typist.typed == "THEt"
}

test "a canceled touch neither changes shift nor uses it up" {
  var typist = Typist()
  typist.down(1, shift)
  typist.cancel(1)
  typist.tap([t, shift])
  typist.down(1, each(shift, e))
  typist.cancel(1)
  typist.tap([h, e])
  expect typist.typed == "tHe"
}

test "a capital favors the same letters as a small one" {
  var typist = Typist()
  typist.tap([shift, t, beside(g, 15)])
  expect typist.typed == "Th"
}

test "a key can have its own shifted text" {
  keys: List<Key> = [
    Key { rect: cell(0, 0), action: :character("i"), shifted: "İ" },
    Key { rect: cell(1, 0), action: :character("ş") },
    Key { rect: cell(0, 1), action: :shift },
  ]

  var typist = Typist(Layout { ..small_layout(), layers: [Layer { name: "turkish", keys }] })
  typist.tap([shift, shift, e, t])
  expect typist.typed == "İŞ"
}
