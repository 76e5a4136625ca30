// Two thumbs on the demo's layout, one of which holds shift or a layer key.

import keyboard { Field, Keyboard, Point, Shift }

import ../demo/qwerty
import ./typist { Typist }

// Finds the middle of a key by its label, on the first layer that has it.
fn key(label: Str) -> Point {
  layout = qwerty.layout()
  var board = Keyboard(layout)
  for layer in layout.layers {
    board.reset(Field { layer: layer.name })
    if board.view().keys.first_where(key => key.label == label) is some(found) {
      return found.rect.middle()
    }
  }

  panic("no key says {label}")
}

fn start(shift: Shift = :off) -> Typist {
  var typist = Typist { ..Typist(qwerty.layout()), pace: 40ms }
  typist.keyboard.reset(Field { shift })
  typist
}

fn Typist.tap_keys(edit self, labels: Str) { @tap(labels.words().map(label => key(label))) }

test "held shift shifts all that's typed in a field that starts with one-time shift" {
  var typist = start(:once)
  (held, after, expected) = each(("j", "o", "Jo"), ("u s a", "x", "USAx"))
  typist.down(1, key("⇧"))
  typist.tap_keys(held)
  typist.up(1, key("⇧"))
  typist.tap_keys(after)
  expect typist.typed == expected and typist.keyboard.view().shift == :off
}

test "locked shift stays on during a hold, and after it" {
  var typist = start()
  typist.tap_keys("⇧ ⇧")
  typist.wait(1s)
  typist.down(1, key("⇧"))
  typist.tap_keys("u")
  typist.up(1, key("⇧"))
  typist.tap_keys("s")
  expect typist.typed == "US" and typist.keyboard.view().shift == :locked
}

test "a tap that turns shift off and rolls into a letter gives a small one" {
  var typist = start(:once)
  typist.down(1, key("⇧"))
  typist.down(2, key("j"))
  expect typist.keyboard.view().popups.map(popup => popup.text) == ["J"]
  typist.up(1, key("⇧"))
  expect typist.keyboard.view().popups.map(popup => popup.text) == ["j"]
  typist.up(2, key("j"))
  expect typist.typed == "j" and typist.keyboard.view().shift == :off
}

test "two fingers that are on shift together don't lock it" {
  var typist = start()
  (early, late, expected) =
    each<(List<Int>, List<Int>, Str)>(([], [1, 2], "Abc"), ([2], [1], "Abc"), ([1, 2], [], "abc"))
  typist.down(1, key("⇧"))
  typist.down(2, key("⇧"))
  for finger in early { typist.up(finger, key("⇧")) }
  typist.tap_keys("a")
  for finger in late { typist.up(finger, key("⇧")) }
  typist.tap_keys("b c")
  expect typist.typed == expected and typist.keyboard.view().shift == :off
}

test "a tap that has lifted and then a hold still lock shift, even beside a resting finger" {
  var typist = start()
  if each(false, true) { typist.down(1, key("⇧")) }
  typist.wait(1s)
  typist.tap_keys("⇧")
  typist.down(2, key("⇧"))
  typist.tap_keys("a")
  for finger in [1, 2] { typist.up(finger, key("⇧")) }
  typist.tap_keys("b c")
  expect typist.typed == "ABC" and typist.keyboard.view().shift == :locked
}

// Finger 2 makes the slide.
fn Typist.slide(edit self, from: Str, to: Str) {
  @down(2, key(from))
  @move(2, key(to))
  @up(2, key(to))
}

test "a held layer key goes back to the letters after a tap on a second one" {
  var typist = start()
  typist.down(1, key("123"))
  typist.tap_keys("1 =/< £")
  typist.up(1, key("123"))
  typist.tap_keys("q")
  expect typist.typed == "1£q"
}

test "a slide from a second layer key goes back to the layer that's held" {
  var typist = start()
  typist.down(1, key("123"))
  typist.tap_keys("1")
  typist.slide("=/<", "£")
  typist.tap_keys("2")
  typist.up(1, key("123"))
  typist.tap_keys("q")
  expect typist.typed == "1£2q"
}

test "what another finger types by a slide makes a layer key a hold" {
  var typist = start()
  typist.down(1, key("123"))
  typist.slide("=/<", "£")
  typist.up(1, key("123"))
  typist.tap_keys("q")
  expect typist.typed == "£q"
}

test "overlapping taps on layer keys switch for good" {
  var typist = start()
  typist.down(1, key("123"))
  typist.down(2, key("=/<"))
  typist.up(1, key("123"))
  typist.up(2, key("=/<"))
  typist.tap_keys("£ £")
  expect typist.typed == "££"
}

// A palm lands on this key, and the system cancels it.
fn Typist.brush(edit self, label: Str) {
  @down(2, key(label))
  @cancel(2)
}

// Finger 1 goes on to this key, and lifts.
fn Typist.end_slide(edit self, label: Str) {
  @move(1, key(label))
  @up(1, key(label))
}

test "a palm doesn't end a slide on the symbol that it's passing over" {
  var typist = start()
  typist.down(1, key("123"))
  typist.move(1, key("$"))
  typist.brush(")")
  typist.end_slide("5")
  typist.tap_keys("q")
  expect typist.typed == "5q"
}

test "a slide can start after one palm and another" {
  var typist = start()
  typist.down(1, key("123"))
  typist.brush(")")
  typist.brush("↵")
  typist.end_slide("5")
  typist.tap_keys("q")
  expect typist.typed == "5q"
}

fn Typist.pressed(self) -> List<Text> {
  @keyboard.view().keys.filter(key => key.is_pressed).map(key => key.label)
}

fn Typist.popups(self) -> List<Text> { @keyboard.view().popups.map(popup => popup.text) }

test "a slide goes on while another finger is down, and comes out first" {
  var typist = start()
  typist.down(1, key("123"))
  typist.move(1, key("$"))
  typist.down(2, key(")"))
  typist.move(1, key("5"))
  expect typist.typed == "" and typist.pressed() == ["5", ")", "ABC"]
  expect typist.popups() == ["5", ")"] and typist.keyboard.view().popups.all(it => it.is_selected)
  typist.up(1, key("5"))
  typist.up(2, key(")"))
  typist.tap_keys("q")
  expect typist.typed == "5)q"
}

test "another finger's tap ends a slide where it is" {
  var typist = start()
  typist.down(1, key("123"))
  typist.move(1, key("?"))
  typist.tap_keys("space")
  typist.end_slide("5")
  typist.tap_keys("q")
  expect typist.typed == "? q"
}

test "a tick returns a slide's symbol before another finger's first repeat" {
  var typist = start()
  typist.down(1, key("123"))
  typist.move(1, key("5"))
  typist.down(2, key("⌫"))
  expect typist.typed == ""
  typist.wait(400ms)
  expect typist.typed == "5<backspace>"
  typist.up(2, key("⌫"))
  typist.up(1, key("5"))
  expect typist.typed == "5<backspace>" and typist.keyboard.view().layer == "letters"
}

test "a slide takes one-time shift from the finger that landed after it" {
  var typist = start()
  typist.keyboard.reset(Field { layer: "symbols", shift: :once })
  typist.down(1, key("ABC"))
  typist.move(1, key("a"))
  typist.tap_keys("b")
  typist.up(1, key("a"))
  view = typist.keyboard.view()
  expect typist.typed == "Ab" and view.layer == "symbols" and view.shift == :off
}

test "a palm on a layer key still ends a slide" {
  var typist = start()
  typist.down(1, key("123"))
  typist.move(1, key("$"))
  typist.brush("=/<")
  typist.end_slide("5")
  typist.tap_keys("q")
  expect typist.typed == "$q"
}
