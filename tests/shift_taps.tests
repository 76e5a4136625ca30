// A tap on shift gives one capital, and a double tap locks it.

import random

import keyboard { Field, Key, Keyboard, Layer, Layout, Phase, Point, Settings, Shift }

import ./kiosk { layout_with_key, start }
import ./typist {
  Typist, backspace, cell, e, g, h, layer_key, seven, shift, small_layout, space, t,
}

test "one tap gives one capital" {
  var typist = Typist()
  typist.tap([shift, t, h, e])
  expect typist.typed == "The"
}

test "a double tap locks shift until the next tap" {
  var typist = Typist()
  typist.tap([shift, shift, t, space, h, shift, e])
  expect typist.typed == "T He"
}

test "a second tap locks shift within 350 ms, and turns it off after that" {
  var typist = Typist()
  (wait, expected) = each((330ms, "TH"), (331ms, "th"))
  typist.tap([shift])
  typist.now += wait
  typist.tap([shift, t, h])
  expect typist.typed == expected
}

test "the time for a double tap can be changed" {
  var typist = Typist { keyboard: Keyboard(small_layout(), Settings { double_tap: 2s }) }
  typist.tap([shift])
  typist.now += 1s
  typist.tap([shift, t, h])
  expect typist.typed == "TH"
}

test "quick taps on shift with a letter between them don't lock it" {
  var typist = Typist()
  typist.tap([shift, t, shift, h, e])
  expect typist.typed == "THe"
}

test "the tap that unlocks shift isn't half of a double tap" {
  var typist = Typist()
  typist.tap([shift, shift, shift, shift, t, h])
  expect typist.typed == "Th"
}

test "a space uses up one-time shift, and a command doesn't" {
  var typist = Typist()
  typist.tap([shift, backspace, t, shift, space, h])
  expect typist.typed == "<backspace>T h"
}

test "a command's text is never shifted, and uses up one-time shift" {
  (taps, expected, left) = each<(Text, Str, Shift)>(("⇧", "wwwa", :off), ("⇧ ⇧", "wwwA", :locked))
  var typist = start(Field {}, layout_with_key(:command(:insert("www"))))
  typist.spell("{taps} www a")
  expect typist.typed == expected and typist.shift() == left
}

test "only the first of two overlapping letters is a capital" {
  var typist = Typist()
  typist.down(1, shift)
  typist.down(2, t)
  typist.up(1, shift)
  typist.down(1, h)
  typist.up(2, t)
  typist.up(1, h)
  expect typist.typed == "Th"
}

test "a letter that landed before shift isn't a capital" {
  var typist = Typist()
  typist.down(1, t)
  typist.tap([shift])
  typist.up(1, t)
  typist.tap([h])
  expect typist.typed == "tH"
}

test "a key that follows a tap on shift offers the accents of its small letter" {
  accents = Map.of_pairs<Text, List<Text>>([("e", ["é"]), ("T", ["Ť"]), ("g", ["ğ"]), ("G", [])])
  var typist = Typist(Layout { ..small_layout(), accents })
  (point, expected) = each<(Point, Str)>((e, "e é"), (t, "t"), (g, "g ğ"))
  typist.keyboard.reset(Field { shift: :once })
  typist.down(1, shift)
  typist.down(2, point)
  typist.up(1, shift)
  expect typist.keyboard.next_deadline() == if point == t { none } else { 420ms }
  typist.wait(390ms)
  expect typist.popups() == expected
}

test "a key follows a tap on shift whose lift was lost" {
  var typist = Typist()
  typist.keyboard.reset(Field { shift: :once })
  typist.down(1, shift)
  typist.down(2, t)
  typist.down(1, h)
  typist.up(1, h)
  expect typist.typed == "th"
}

test "a key can have its own shifted text" {
  keys: List<Key> = [
    Key { rect: cell(0, 0), action: :character("i"), shifted: "İ" },
    Key { rect: cell(1, 0), action: :character("ş") },
    Key { rect: cell(0, 1), action: :shift },
  ]

  var typist = Typist(Layout { ..small_layout(), layers: [Layer { name: "turkish", keys }] })
  typist.tap([shift, shift, e, t])
  expect typist.typed == "İŞ"
}

test "a clock that's set back doesn't make a double tap" {
  var typist = Typist()
  typist.tap([shift])
  typist.now -= 1h
  typist.tap([shift, t, h])
  expect typist.typed == "th"
}

test "shift waits out a layer that has no shift key" {
  var typist = Typist()
  typist.tap([shift])
  typist.slide(layer_key, [], seven)
  typist.tap([t, t])
  expect typist.typed == "πTt"
}

test "a tap that turns shift off and rolls into a letter gives a small one" {
  var typist = start(Field { shift: :once })
  typist.down(1, typist.key("⇧"))
  typist.down(2, typist.key("j"))
  expect typist.popups() == "J"
  typist.lift(1)
  expect typist.popups() == "j"
  typist.lift(2)
  expect typist.typed == "j" and typist.shift() == :off
}

test "two fingers that are on shift together don't lock it" {
  var typist = start(Field {})
  (early, late, expected) =
    each<(List<Int>, List<Int>, Str)>(([], [1, 2], "Abc"), ([2], [1], "Abc"), ([1, 2], [], "abc"))
  typist.down(1, typist.key("⇧"))
  typist.down(2, typist.key("⇧"))
  for finger in early { typist.lift(finger) }
  typist.spell("a")
  for finger in late { typist.lift(finger) }
  typist.spell("b c")
  expect typist.typed == expected and typist.shift() == :off
}

test "a tap that has lifted and then a hold still lock shift, even beside a resting finger" {
  var typist = start(Field {})
  if each(false, true) { typist.down(1, typist.key("⇧")) }
  typist.wait(1s)
  typist.spell("⇧")
  typist.down(2, typist.key("⇧"))
  typist.spell("a")
  for finger in [1, 2] { typist.up(finger, typist.key("⇧")) }
  typist.spell("b c")
  expect typist.typed == "ABC" and typist.shift() == :locked
}

// `slow` waits before it lands on shift, if the last touch there is still down. It gets no ticks
// and has no key with accents, so the wait changes nothing else.
test "touches on shift that are down together act as if they had landed far apart" (
  start: Shift,
  seed: u32,
) {
  var quick = Typist(), rng = random.new(seed), newest: Int? = none
  quick.keyboard.reset(Field { shift: start })
  var slow = copy quick
  for _ in 0..200 {
    finger = rng.below(3)
    if newest == finger { newest = none }
    point = [shift, shift, shift, t, backspace][rng.below(5)]
    phase: Phase = if rng.below(2) == 0 { :down } else { :up }
    if phase is :down and point == shift {
      if newest is not none { slow.now += 1s }
      newest = finger
    }

    quick.touch(finger, phase, point)
    slow.touch(finger, phase, point)
    expect quick.typed == slow.typed and quick.keyboard.view() == slow.keyboard.view()
  }
}
