// Fields that go back after a space to their home layer, which is the one that they started on.

import random

import keyboard { Action, Capitals, Field, Key, Phase, Point, Shift }

import ./kiosk { start }
import ./typist { Typist, beside, cell, enter, layer_key, nowhere, small_layout, space }

const address = Field { goes_back_after_space: true }

test "a space brings back the letters, but not in a later field that doesn't ask" {
  var typist = start(Field { ..address, capitals: :words })
  typist.spell("123 1 2 space m a i n")
  expect typist.typed == "12 Main"

  typist.keyboard.reset()
  typist.typed.clear()
  typist.spell("123 1 space 2")
  expect typist.typed == "1 2" and typist.layer() == "symbols"
}

test "a space goes straight back, and deleting it doesn't undo that" {
  var typist = start(address)
  typist.spell("123 =/< € space")
  expect typist.typed == "€ " and typist.layer() == "letters"
  typist.spell("⌫")
  expect typist.typed == "€ <backspace>" and typist.layer() == "letters"
}

test "a cancel, a slide along the bar, a report and enter leave the layer alone" {
  var typist = start(address)
  typist.spell("123 5")
  bar = typist.key("space")
  typist.down(1, bar)
  expect typist.layer() == "symbols"
  typist.cancel(1)
  expect typist.layer() == "symbols"

  typist.down(1, bar)
  typist.move(1, beside(bar, -32))
  expect typist.layer() == "symbols"
  typist.up(1, beside(bar, -32))
  expect typist.layer() == "symbols"

  typist.keyboard.set_context("5 ")
  expect typist.layer() == "symbols"
  typist.spell("↵")
  expect typist.typed == "5<-1><enter>" and typist.layer() == "symbols"
}

test "a lift that's far along the bar moves the caret, and leaves the layer alone" {
  var typist = start(address)
  typist.spell("123")
  typist.down(1, typist.key("space"))
  typist.up(1, beside(typist.key("space"), 32))
  expect typist.typed == "<1>" and typist.layer() == "symbols"
}

test "another key whose text is a space leaves the layer alone" {
  var layout = small_layout()
  action = each(Action.character(" "), Action.command(:insert(" ")))
  layout.layers[1].keys[0] = Key { rect: cell(0, 0), action }
  var typist = start(address, layout)
  typist.tap([layer_key, cell(0, 0).middle()])
  expect typist.typed == " " and typist.layer() == "symbols"
}

test "one-time shift is still waiting when the letters come back" {
  var typist = start(address)
  typist.spell("⇧ 123 1 space a b")
  expect typist.typed == "1 Ab"
}

test "a field that starts on the symbols goes back to those" {
  var typist = start(Field { ..address, layer: "symbols" })
  typist.spell("4 space")
  expect typist.layer() == "symbols"
  typist.spell("ABC b space 7")
  expect typist.typed == "4 b 7"
}

test "dimming and guesses go on when the letters come back" {
  var typist = start(Field { ..address, entries: ["5 Ash Road", "5 Elm Road"] })
  typist.spell("123 5 space")
  expect typist.layer() == "letters" and typist.bright_keys() == "e a"
  typist.tap([beside(typist.key("s"), -20)])
  expect typist.typed == "5 a" and typist.keyboard.matches(5) == ["5 Ash Road"]
}

test "a finger whose landing types the space gets the key that was drawn, with that layer's shift" {
  var typist = start(Field { ..address, shift: :once })
  typist.spell("123 1 =/<")
  (bar, symbol) = (typist.key("space"), typist.key("π"))
  typist.down(1, bar)

  // If it's finger 1 again, its lift was lost.
  typist.down(each(1, 2), symbol)
  expect typist.typed == "1 " and typist.layer() == "letters"
  expect typist.popups() == "π"
  for finger in each([1, 2], [2, 1]) { typist.up(finger, symbol) }
  typist.spell("a")
  expect typist.typed == "1 πA"
}

test "that key can be where the home layer has none" {
  var typist = start(Field { ..address, layer: "more" }, small_layout())
  typist.tap([layer_key])
  typist.down(1, space)
  typist.tap([enter])
  expect typist.typed == " <enter>" and typist.layer() == "more"
}

test "a roll from 123 through a digit to the space bar goes back" {
  var typist = start(address)
  switch = typist.key("123")
  typist.down(1, switch)
  (digit, bar) = (typist.key("5"), typist.key("space"))
  typist.down(2, digit)
  typist.up(1, switch)
  typist.down(1, bar)
  typist.up(2, digit)
  expect typist.typed == "5" and typist.layer() == "symbols"
  typist.up(1, bar)
  expect typist.typed == "5 " and typist.layer() == "letters"
}

test "a held layer outlasts a space, and ends on the layer that it left unless it's canceled" {
  (taps, held, shown, left) =
    each(("", "123", "symbols", "letters"), ("123", "=/<", "more", "symbols"))
  var typist = start(address)
  typist.spell(taps)
  switch = typist.key(held)
  typist.down(1, switch)
  typist.spell("space")
  expect typist.layer() == shown
  phase = each(Phase.up, Phase.cancel)
  typist.touch(1, phase, switch)
  expect typist.typed == " " and typist.layer() == if phase is :up { left } else { "letters" }
}

test "a slide to the space bar ends on the layer that it left" {
  var typist = start(address)
  typist.spell("123")
  typist.down(1, typist.key("=/<"))
  typist.up(1, typist.key("space"))
  expect typist.typed == " " and typist.layer() == "symbols"
}

test "a slide's space isn't taken for that of a finger that's still on the bar" {
  var typist = start(address)
  typist.spell("123")
  bar = typist.key("space")
  typist.down(1, typist.key("=/<"))
  typist.move(1, bar)
  typist.down(2, bar)
  if each(true, false) { typist.up(1, bar) } else { typist.down(1, nowhere) }
  expect typist.typed == " " and typist.layer() == "symbols"
  typist.up(2, bar)
  expect typist.typed == "  " and typist.layer() == "letters"
}

test "a layer key whose landing types the space works as ever, unless it's a palm's" {
  (phase, end, typed, layer) = each(
    (Phase.up, "123", "5 ", "more"),
    (Phase.up, "€", "5 €", "symbols"),
    (Phase.cancel, "123", "5 ", "letters"),
  )

  var typist = start(address)
  typist.spell("123 5")
  typist.down(1, typist.key("space"))
  typist.down(2, typist.key("=/<"))
  typist.up(1, typist.key("space"))
  typist.touch(2, phase, typist.key(end))
  expect typist.typed == typed and typist.layer() == layer
}

// Taps where these letters are, whichever layer is showing.
fn Typist.tap_places(edit self, letters: Str) {
  @tap(letters.words().map(letter => start(Field {}).key(letter)))
}

test "a palm that was on a layer key during a space goes back when it's canceled" {
  (phase, expected) = each((Phase.cancel, "12 Main"), (Phase.up, "12 ?@8!"))
  var typist = start(Field { ..address, capitals: :words })
  typist.spell("123 1 2")
  palm = typist.key("=/<")
  typist.down(1, palm)
  typist.spell("space")
  typist.touch(1, phase, palm)
  typist.tap_places("m a i n")
  expect typist.typed == expected
}

test "so does one whose landing typed the space, and that then drifted" {
  var typist = start(Field { ..address, capitals: :words })
  typist.spell("123 1 2")
  (bar, palm) = (typist.key("space"), typist.key("ABC"))
  typist.down(2, bar)
  typist.down(1, palm)
  typist.up(2, bar)
  typist.move(1, beside(palm, 60))
  typist.cancel(1)
  typist.tap_places("m a i n")
  expect typist.typed == "12 Main"
}

test "a real hold beside a palm keeps a space from going back, whichever leaves first" {
  var typist = start(address)
  typist.spell("123")
  switch = typist.key("=/<")
  (palm, thumb) = each((1, 2), (2, 1))
  typist.down(1, switch)
  typist.down(2, switch)
  typist.spell("space")
  for finger in each([1, 2], [2, 1]) {
    if finger == palm { typist.cancel(palm) } else { typist.up(thumb, switch) }
  }

  expect typist.layer() == "symbols"
}

test "a palm's cancel doesn't undo a later tap on a layer key, if the palm was only a tap" {
  var typist = start(address)
  typist.spell("123")
  typist.down(1, typist.key("space"))
  typist.down(2, typist.key("=/<"))
  typist.spell("123")
  typist.cancel(2)
  expect typist.typed == " " and typist.layer() == "symbols"
}

test "a later finger on a layer key takes over a canceled palm's way back, unless it's a tap" {
  (is_slide, typed, layer) = each((true, " 5", "letters"), (false, " ", "symbols"))
  var typist = start(address)
  typist.spell("123")
  switch = typist.key("=/<")
  typist.down(1, switch)
  typist.spell("space")
  typist.down(2, switch)
  typist.cancel(1)
  expect typist.layer() == "symbols"
  end = if is_slide { typist.key("5") } else { switch }
  if is_slide { typist.move(2, end) }
  typist.up(2, end)
  expect typist.typed == typed and typist.layer() == layer
}

type Layer = letters | symbols | more
data Palm { is_on_lower_key: Bool, drifts: Bool }

test "if only palms kept a space from going back, their cancels go back, in any order" (
  home: Layer,
  taps: List<Bool>,
  palms: List<Palm>,
  is_last_one_late: Bool,
  seed: u32,
) {
  var typist = start(Field { ..address, layer: home.name }), rng = random.new(seed)
  (upper, lower, bar) = (start(Field {}).key("⇧"), start(Field {}).key("123"), typist.key("space"))
  for is_lower in taps {
    typist.tap([if is_lower { lower } else { upper }])
  }

  for finger, palm in palms {
    if is_last_one_late and finger == palms.size - 1 { typist.down(-1, bar) }
    at = if palm.is_on_lower_key or typist.layer() == "letters" { lower } else { upper }
    typist.down(finger, at)
    if palm.drifts { typist.move(finger, beside(at, 60)) }
  }

  if not is_last_one_late or palms.is_empty() { typist.down(-1, bar) }
  typist.up(-1, bar)
  var fingers = List.filled_by(palms.size, finger => finger)
  while not fingers.is_empty() { typist.cancel(fingers.swap_remove(rng.below(fingers.size))) }
  expect typist.typed.ends_with(" ") and typist.layer() == home.name
}

test "after a space, all goes on as if a layer key had gone back" (
  starting: Shift,
  capitals: Capitals,
  has_entries: Bool,
  seed: u32,
) {
  entries: List<Text> = if has_entries { ["1 the", "2 got", "to 3", " he"] } else { [] }
  field = Field { shift: starting, capitals, entries }
  var automatic = start(Field { ..field, goes_back_after_space: true }, small_layout())
  var by_hand = start(field, small_layout()), rng = random.new(seed)
  for _ in 0..100 {
    point = Point { x: rng.below(280), y: 100 + rng.below(120) }
    automatic.tap([point])
    by_hand.tap([point])
    if by_hand.typed == " " and by_hand.layer() != "letters" { by_hand.tap([layer_key]) }
    expect automatic.typed == by_hand.typed and automatic.keyboard.view() == by_hand.keyboard.view()
    automatic.typed.clear()
    by_hand.typed.clear()
  }
}
