// Two thumbs on the demo's layout, one of which holds a layer key.

import keyboard { Field }

import ./kiosk { start }
import ./typist { Typist }

test "a held layer key goes back to the letters after a tap on a second one" {
  var typist = start(Field {})
  typist.down(1, typist.key("123"))
  typist.spell("1 =/< £")
  typist.lift(1)
  typist.spell("q")
  expect typist.typed == "1£q"
}

const pound = start(Field { layer: "more" }).key("£")

test "a slide from a second layer key goes back to the layer that's held" {
  var typist = start(Field {})
  typist.down(1, typist.key("123"))
  typist.spell("1")
  typist.slide(typist.key("=/<"), [pound], pound)
  typist.spell("2")
  typist.lift(1)
  typist.spell("q")
  expect typist.typed == "1£2q"
}

test "what another finger types by a slide makes a layer key a hold" {
  var typist = start(Field {})
  typist.down(1, typist.key("123"))
  typist.slide(typist.key("=/<"), [pound], pound)
  typist.lift(1)
  typist.spell("q")
  expect typist.typed == "£q"
}

test "overlapping taps on layer keys switch for good" {
  var typist = start(Field {})
  typist.down(1, typist.key("123"))
  typist.down(2, typist.key("=/<"))
  typist.lift(1)
  typist.lift(2)
  typist.spell("£ £")
  expect typist.typed == "££"
}

// A palm lands on this key, and the system cancels it.
fn Typist.brush(edit self, label: Str) {
  @down(2, @key(label))
  @cancel(2)
}

// Finger 1 goes on to this key, and lifts.
fn Typist.end_slide(edit self, label: Str) {
  @move(1, @key(label))
  @lift(1)
}

test "a palm doesn't end a slide on the symbol that it's passing over" {
  var typist = start(Field {})
  typist.down(1, typist.key("123"))
  typist.move(1, typist.key("$"))
  typist.brush(")")
  typist.end_slide("5")
  typist.spell("q")
  expect typist.typed == "5q"
}

test "a slide can start after one palm and another" {
  var typist = start(Field {})
  typist.down(1, typist.key("123"))
  typist.brush(")")
  typist.brush("↵")
  typist.end_slide("5")
  typist.spell("q")
  expect typist.typed == "5q"
}

test "a slide goes on while another finger is down, and comes out first" {
  var typist = start(Field {})
  typist.down(1, typist.key("123"))
  typist.move(1, typist.key("$"))
  typist.down(2, typist.key(")"))
  typist.move(1, typist.key("5"))
  expect typist.typed == "" and typist.pressed() == ["5", ")", "ABC"]
  expect typist.popups() == "5 )" and typist.keyboard.view().popups.all(it => it.is_selected)
  typist.lift(1)
  typist.lift(2)
  typist.spell("q")
  expect typist.typed == "5)q"
}

test "another finger's tap ends a slide where it is" {
  var typist = start(Field {})
  typist.down(1, typist.key("123"))
  typist.move(1, typist.key("?"))
  typist.spell("space")
  typist.end_slide("5")
  typist.spell("q")
  expect typist.typed == "? q"
}

test "a tick returns a slide's symbol before another finger's first repeat" {
  var typist = start(Field {})
  typist.down(1, typist.key("123"))
  typist.move(1, typist.key("5"))
  typist.down(2, typist.key("⌫"))
  expect typist.typed == ""
  typist.wait(400ms)
  expect typist.typed == "5<backspace>"
  typist.lift(2)
  typist.lift(1)
  expect typist.typed == "5<backspace>" and typist.layer() == "letters"
}

test "a slide takes one-time shift from the finger that landed after it" {
  var typist = start(Field { layer: "symbols", shift: :once })
  typist.down(1, typist.key("ABC"))
  typist.move(1, typist.key("a"))
  typist.spell("b")
  typist.lift(1)
  view = typist.keyboard.view()
  expect typist.typed == "Ab" and view.layer == "symbols" and view.shift == :off
}

test "a palm on a layer key still ends a slide" {
  var typist = start(Field {})
  typist.down(1, typist.key("123"))
  typist.move(1, typist.key("$"))
  typist.brush("=/<")
  typist.end_slide("5")
  typist.spell("q")
  expect typist.typed == "$q"
}
