// When an automatic capital is on, and how it gives way to what I do with shift.

import keyboard { Capitals, Field, Shift }

import ./kiosk { start }
import ./typist { Typist, beside }

fn words(shift: Shift = :off) -> Typist { start(Field { shift, capitals: :words }) }

test "a capital follows a hyphen from a slide, and a space that's overlapped" {
  var typist = words()
  typist.spell("j o")
  typist.down(1, typist.key("123"))
  typist.up(1, typist.key("-"))
  typist.spell("a n")
  typist.down(1, typist.key("space"))
  typist.spell("l")
  typist.up(1, typist.key("space"))
  typist.spell("i")
  expect typist.typed == "Jo-An Li"
}

test "a tap on shift turns a capital off despite a report, and a canceled touch doesn't" {
  var typist = words()
  typist.spell("a space ⇧")
  typist.keyboard.set_context("A ")
  typist.spell("d e space")
  typist.down(1, typist.key("⇧"))
  typist.cancel(1)
  typist.spell("w")
  expect typist.typed == "A de W"
}

test "a double tap locks shift over an automatic capital" {
  var typist = words()
  typist.spell("⇧ ⇧ a b space c")
  expect typist.typed == "AB C" and typist.shift() == :locked
}

test "a sentence starts a line, or follows a full stop and a space" {
  var typist = start(Field { capitals: :sentences })
  typist.spell("123 2 ABC n d . space o k . x space y ↵ z")
  expect typist.typed == "2nd. Ok.x y<enter>Z"
}

test "capitals follow backspaces, and wait for a report after a caret move" {
  var typist = words()
  typist.spell("a space ⌫ b")
  expect typist.typed == "A <backspace>b"
  typist.spell("⌫ ⌫")
  expect typist.shift() == :once
  typist.spell("a space")
  typist.down(1, typist.key("space"))
  typist.up(1, beside(typist.key("space"), -32))
  expect typist.typed.ends_with("A <-1>") and typist.shift() == :off
  typist.spell("space")
  expect typist.shift() == :off
  typist.keyboard.set_context("A ")
  expect typist.shift() == :once
}

test "a report counts just after a backspace, and so does each repeat" {
  var typist = words()
  typist.spell("a ⌫")
  typist.keyboard.set_context("A b")
  expect typist.shift() == :off
  typist.down(1, typist.key("⌫"))
  for expected in [Shift.once, :off, :once] {
    typist.wait(400ms)
    expect typist.shift() == expected
  }
}

test "shift that I or the field turned on stays on when no capital is due" {
  (starting, taps, expected) =
    each<(Shift, Int, Shift)>((:once, 0, :once), (:locked, 0, :locked), (:off, 2, :once))
  var typist = words(starting)
  for _ in 0..taps {
    typist.spell("⇧")
    typist.wait(1s)
  }

  typist.spell("123 2 ABC")
  typist.keyboard.set_context("Mc")
  expect typist.shift() == expected
}

test "shift that I turned off stays off until the text changes" {
  var typist = words(each(Shift.all))
  typist.spell("⇧ ⌫ 123 ABC")
  typist.keyboard.set_context("")
  expect typist.shift() == :off
  typist.spell("space")
  expect typist.shift() == :once
}

test "a capital is still automatic after a canceled touch on shift" {
  var typist = words()
  typist.down(1, typist.key("⇧"))
  typist.cancel(1)
  typist.spell("123 2 ABC n")
  expect typist.typed == "2n"
}

test "a canceled touch on shift doesn't hide a change to the text under it" {
  var typist = words()
  (text, expected) = each<(Str, Shift)>(("A ", :off), ("A b", :once))
  typist.keyboard.set_context(text)
  typist.down(1, typist.key("⇧"))
  typist.spell("⌫")
  typist.cancel(1)
  expect typist.shift() == expected
}

test "a capital that comes due under held shift is on after it lifts" {
  var typist = words()
  (held, expected) = each(("a space", "A Cd"), ("a space b", "A Bcd"))
  typist.down(1, typist.key("⇧"))
  typist.spell(held)
  typist.up(1, typist.key("⇧"))
  typist.spell("c d")
  expect typist.typed == expected
}

test "a key that's down keeps its case when a report changes shift" {
  var typist = words()
  (first, second, expected) = each(("", "x", "Eb"), ("x", "", "eb"))
  typist.keyboard.set_context(first)
  typist.down(1, typist.key("e"))
  typist.wait(each(0s, 400ms))
  typist.keyboard.set_context(second)
  typist.up(1, typist.key("e"))
  typist.spell("b")
  expect typist.typed == expected
}

test "a key follows my tap on shift, though a capital comes due while both are down" {
  var typist = words()
  typist.down(1, typist.key("⇧"))
  typist.down(2, typist.key("d"))
  typist.keyboard.set_context("A ")
  typist.up(1, typist.key("⇧"))
  typist.up(2, typist.key("d"))
  expect typist.typed == "d"
}

test "a key that lands during a slide only loses a capital that the slide uses up" {
  var typist = start(Field { layer: "symbols", capitals: :words })
  (at_slide, at_key, symbol, expected) = each(
    ("", "", "a", "Ab"),
    ("", "", "space", " b"),
    ("x", "x", "space", " b"),
    ("x", "", "a", "aB"),
  )

  typist.keyboard.set_context(at_slide)
  typist.down(1, typist.key("ABC"))
  typist.move(1, typist.key(symbol))
  typist.keyboard.set_context(at_key)
  typist.spell("b")
  expect typist.typed == expected
}

test "pair counts still guess in a field with only capitals, and the next field has none" {
  var typist = start(Field { capitals: each<Capitals>(:words, :sentences) })
  typist.tap([typist.key("t"), beside(typist.key("g"), 25)])
  typist.keyboard.reset()
  typist.spell("a . space b")
  expect typist.typed == "Tha. b"
}

test "after a caret move with no report, pair counts guess again, though no capital is due" {
  var typist = words()
  typist.down(1, typist.key("space"))
  typist.up(1, beside(typist.key("space"), -32))
  typist.tap([typist.key("t"), beside(typist.key("g"), 25)])
  typist.spell("space a")
  expect typist.typed == "<-1>th a"
}
