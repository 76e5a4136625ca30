// At its edges, a dimmed letter gives way to one that goes on with an entry.

import keyboard { Capitals, Field, Point }

import ./kiosk { start, stations }
import ./typist { Typist, beside, comma, g, o, seven, small_layout }

fn Typist.tap_beside(edit self, label: Str, across: Int) { @tap([beside(@key(label), across)]) }

test "a dimmed letter gives way, but not just after a backspace, and counts play no part" {
  var typist = start(Field { entries: stations })
  expect typist.bright_keys() == "z b"
  typist.spell("b")
  typist.tap_beside("s", -20)
  expect typist.typed == "ba" and typist.keyboard.matches(5) == ["Basel", "Bad Ragaz"]
  typist.spell("⌫")
  typist.keyboard.set_context("b")
  expect typist.bright_keys() == "e a"
  typist.tap_beside("s", -20)
  expect typist.keyboard.matches(5).is_empty() and not typist.sees_dimming()
  typist.spell("t")
  typist.tap_beside("g", 25)
  expect typist.typed == "ba<backspace>stg"
}

test "an overlapped space decides which letter gets the next touch, and its case" {
  var typist = start(Field { capitals: :words, entries: stations })
  typist.spell("b a d")
  expect typist.bright_keys() == "space"
  typist.down(1, typist.key("space"))
  typist.tap_beside("t", -20)
  typist.up(1, typist.key("space"))
  expect typist.typed == "Bad R"
  expect typist.keyboard.reset(Field { entries: ["Bern", ""] }) fails :empty_entry(1)
  expect typist.keyboard.matches(5) == ["Bad Ragaz"]
}

test "with guessing off, keys keep their edges, and dimming and matches go on" {
  var typist = start(Field { favors_likely_letters: false, entries: stations })
  typist.spell("b")
  expect typist.bright_keys() == "e a" and typist.keyboard.matches(5).size == 3
  typist.tap_beside("s", -20)
  expect typist.typed == "bs"
}

test "counts play no part while the text is unknown" {
  var typist = start(Field { entries: ["th", "h"] })
  typist.down(1, typist.key("space"))
  typist.up(1, beside(typist.key("space"), -32))
  typist.spell("t")
  typist.tap_beside("g", 25)
  expect typist.typed == "<-1>tg"
}

test "the closest letter in reach that isn't dimmed gets the touch, and a tie goes to the earlier" {
  var typist = start(Field { entries: ["e", "w", "a"] })
  (across, down, expected) = each(
    (-14, 0, "s"),
    (-16, 0, "a"),
    (-31, 0, "a"),
    (20, 0, "s"),
    (-1, -30, "w"),
    (0, -30, "e"),
    (-22, -25, "w"),
    (-23, -25, "a"),
  )

  typist.tap([beside(typist.key("s"), across, down)])
  expect typist.typed == expected
}

test "a key that isn't a letter neither gives way nor takes a touch" {
  (entry, point, expected) = each<(Text, Point, Str)>(
    ("o", beside(seven, -20), "7"),
    ("7", beside(o, 19), "o"),
    (",", beside(g, 0, 29), "g"),
    ("g", beside(comma, 0, -30), ","),
    (" ", beside(o, 0, 29), "o"),
    ("o", beside(o, 0, 30), " "),
  )

  var typist = start(Field { entries: [entry] }, small_layout())
  typist.tap([point])
  expect typist.typed == expected
}

test "an entry's next letter keeps its edge while a slide has yet to type the one before" {
  var typist = start(Field { layer: "symbols", entries: stations })
  (label, expected) = each(("a", "ba"), ("s", "bz"))
  typist.down(1, typist.key("ABC"))
  typist.move(1, typist.key("b"))
  typist.tap([beside(typist.key(label), 25, 30)])
  expect typist.typed == expected
}

test "an entry's next letter is never dimmed, and keeps its corners" {
  entry = each(stations)
  (across, down) = each((-29, -32), (28, -32), (-29, 31), (28, 31))
  var typist = start(Field { capitals: each(Capitals.all), entries: stations + ["Vevey", "Sion"] })
  for character in entry.replace("ü", "u").chars {
    middle = typist.key(if character == ' ' { "space" } else { "{character}" })
    expect not typist.keyboard.view().keys.any(key => key.rect.has(middle) and key.is_dimmed)
    typist.tap([beside(middle, across, down)])
  }

  expect typist.keyboard.matches(5) == [entry]
}
