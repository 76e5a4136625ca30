import keyboard { Field, Key, Keyboard, Layer, Layout, Point, Settings, Shift }

import ./kiosk { layout_with_key, start }
import ./typist {
  Typist, backspace, beside, cell, e, g, h, layer_key, seven, shift, small_layout, space, t,
}

test "one tap gives one capital" {
  var typist = Typist()
  typist.tap([shift, t, h, e])
  expect typist.typed == "The"
}

test "a double tap locks shift until the next tap" {
  var typist = Typist()
  typist.tap([shift, shift, t, space, h, shift, e])
  expect typist.typed == "T He"
}

test "a second tap locks shift within 350 ms, and turns it off after that" {
  var typist = Typist()
  (wait, expected) = each((330ms, "TH"), (331ms, "th"))
  typist.tap([shift])
  typist.now += wait
  typist.tap([shift, t, h])
  expect typist.typed == expected
}

test "the time for a double tap can be changed" {
  var typist = Typist { keyboard: Keyboard(small_layout(), Settings { double_tap: 2s }) }
  typist.tap([shift])
  typist.now += 1s
  typist.tap([shift, t, h])
  expect typist.typed == "TH"
}

test "quick taps on shift with a letter between them don't lock it" {
  var typist = Typist()
  typist.tap([shift, t, shift, h, e])
  expect typist.typed == "THe"
}

test "the tap that unlocks shift isn't half of a double tap" {
  var typist = Typist()
  typist.tap([shift, shift, shift, shift, t, h])
  expect typist.typed == "Th"
}

test "a space uses up one-time shift, and a command doesn't" {
  var typist = Typist()
  typist.tap([shift, backspace, t, shift, space, h])
  expect typist.typed == "<backspace>T h"
}

test "a command's text is never shifted, and uses up one-time shift" {
  (taps, expected, left) = each<(Text, Str, Shift)>(("⇧", "wwwa", :off), ("⇧ ⇧", "wwwA", :locked))
  var typist = start(Field {}, layout_with_key(:command(:insert("www"))))
  typist.spell("{taps} www a")
  expect typist.typed == expected and typist.shift() == left
}

test "only the first of two overlapping letters is a capital" {
  var typist = Typist()
  typist.down(1, shift)
  typist.down(2, t)
  typist.up(1, shift)
  typist.down(1, h)
  typist.up(2, t)
  typist.up(1, h)
  expect typist.typed == "Th"
}

test "a letter that landed before shift isn't a capital" {
  var typist = Typist()
  typist.down(1, t)
  typist.tap([shift])
  typist.up(1, t)
  typist.tap([h])
  expect typist.typed == "tH"
}

test "held shift lasts until its finger lifts" {
  var typist = Typist()
  typist.down(1, shift)
  typist.tap([t, h])
  typist.down(2, e)
  typist.up(1, shift)
  typist.up(2, e)
  typist.tap([t])
  expect typist.typed == "THEt"
}

test "held shift outlasts another finger's tap on shift" {
  var typist = Typist()
  typist.down(1, shift)
  typist.now += 1s
  typist.tap([shift, t, h])
  typist.up(1, shift)
  typist.tap([e])
  expect typist.typed == "THe"
}

test "locked shift outlasts a hold by two fingers" {
  var typist = Typist()
  typist.tap([shift, shift])
  typist.down(1, shift)
  typist.down(2, shift)
  typist.tap([t])
  for finger in each([1, 2], [2, 1]) { typist.up(finger, shift) }
  typist.tap([h, e])
  expect typist.typed == "THE"
}

test "a hold is drawn as one-time shift, unless shift is locked" {
  var typist = Typist()
  (before, shown) = each<(Shift, Shift)>((:off, :once), (:once, :once), (:locked, :locked))
  typist.keyboard.reset(Field { shift: before })
  typist.down(1, shift)
  typist.tap([t])
  expect typist.shift() == shown
}

test "a hold that opened a strip is still drawn after another finger's tap on shift" {
  var typist = Typist()
  typist.down(1, shift)
  typist.down(2, e)
  typist.wait(400ms)
  typist.cancel(2)
  typist.tap([shift])
  expect typist.shift() == :once
}

test "text on a layer with no shift key isn't shifted, but does make a hold" {
  var typist = Typist()
  (before, expected) = each<(Shift, Str)>((:off, "πt"), (:once, "πt"), (:locked, "πT"))
  typist.keyboard.reset(Field { shift: before })
  typist.down(1, shift)
  typist.tap([layer_key, seven, layer_key])
  typist.up(1, shift)
  typist.tap([t])
  expect typist.typed == expected
}

test "a key that follows a tap on shift offers the accents of its small letter" {
  accents = Map.of_pairs<Text, List<Text>>([("e", ["é"]), ("T", ["Ť"]), ("g", ["ğ"]), ("G", [])])
  var typist = Typist(Layout { ..small_layout(), accents })
  (point, expected) = each<(Point, Str)>((e, "e é"), (t, "t"), (g, "g ğ"))
  typist.keyboard.reset(Field { shift: :once })
  typist.down(1, shift)
  typist.down(2, point)
  typist.up(1, shift)
  expect typist.keyboard.next_deadline() == if point == t { none } else { 420ms }
  typist.wait(390ms)
  expect typist.popups() == expected
}

test "a key follows a tap on shift whose lift was lost" {
  var typist = Typist()
  typist.keyboard.reset(Field { shift: :once })
  typist.down(1, shift)
  typist.down(2, t)
  typist.down(1, h)
  typist.up(1, h)
  expect typist.typed == "th"
}

test "a key that's down when shift is canceled types what its popup showed" {
  var typist = Typist()
  (before, expected) = each<(Shift, Str)>((:off, "Th"), (:once, "Th"), (:locked, "TH"))
  typist.keyboard.reset(Field { shift: before })
  typist.down(1, shift)
  typist.down(2, t)
  typist.cancel(1)
  typist.up(2, t)
  typist.tap([h])
  expect typist.typed == expected
}

test "a cancel undoes a hold that only opened a strip" {
  var typist = Typist()
  before = each(Shift.all)
  typist.keyboard.reset(Field { shift: before })
  typist.down(1, shift)
  typist.down(2, e)
  typist.wait(400ms)
  typist.cancel(1)
  expect typist.shift() == before
}

test "a hold that opened a strip gives a capital accent after it lifts, and no more" {
  var typist = Typist()
  (before, expected) = each<(Shift, Str)>((:off, "Ét"), (:once, "Ét"), (:locked, "ÉT"))
  typist.keyboard.reset(Field { shift: before })
  typist.down(1, shift)
  typist.down(2, e)
  if each(true, false) { typist.wait(400ms) } else { typist.now += 400ms }
  typist.up(1, shift)
  typist.up(2, t)
  typist.tap([t])
  expect typist.typed == expected
}

test "a hold whose accent is canceled leaves one-time shift, unless shift is locked" {
  var typist = Typist()
  (before, expected) = each<(Shift, Str)>((:off, "Th"), (:once, "Th"), (:locked, "TH"))
  typist.keyboard.reset(Field { shift: before })
  typist.down(1, shift)
  typist.down(2, e)
  typist.wait(400ms)
  typist.up(1, shift)
  typist.cancel(2)
  typist.tap([t, h])
  expect typist.typed == expected
}

test "a cancel doesn't undo a later tap on shift" {
  var typist = Typist()
  typist.down(1, shift)
  typist.tap([shift])
  typist.cancel(1)
  typist.tap([t, h])
  expect typist.typed == "Th"
}

test "a canceled touch neither changes shift nor uses it up" {
  var typist = Typist()
  typist.down(1, shift)
  typist.cancel(1)
  typist.tap([t, shift])
  typist.down(1, each(shift, e))
  typist.cancel(1)
  typist.tap([h, e])
  expect typist.typed == "tHe"
}

test "a capital favors the same letters as a small one" {
  var typist = Typist()
  typist.tap([shift, t, beside(g, 15)])
  expect typist.typed == "Th"
}

test "a key can have its own shifted text" {
  keys: List<Key> = [
    Key { rect: cell(0, 0), action: :character("i"), shifted: "İ" },
    Key { rect: cell(1, 0), action: :character("ş") },
    Key { rect: cell(0, 1), action: :shift },
  ]

  var typist = Typist(Layout { ..small_layout(), layers: [Layer { name: "turkish", keys }] })
  typist.tap([shift, shift, e, t])
  expect typist.typed == "İŞ"
}

test "a canceled touch on shift isn't half of a double tap" {
  var typist = Typist()
  typist.down(1, shift)
  typist.cancel(1)
  typist.tap([shift, t, h])
  expect typist.typed == "Th"
}

test "a clock that's set back doesn't make a double tap" {
  var typist = Typist()
  typist.tap([shift])
  typist.now -= 1h
  typist.tap([shift, t, h])
  expect typist.typed == "th"
}
