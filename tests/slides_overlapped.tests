// A slide from a layer key comes out ahead of another finger that's down with it.

import random

import keyboard { Field, Layout, Phase, Point, Shift }

import ./kiosk { start }
import ./typist {
  Typist, beside, comma, e, enter, g, h, layer_key, nowhere, o, shift, small_layout, space, t,
}

test "a finger that lands during a slide comes second, and gets the key that's drawn" {
  var typist = Typist()
  typist.down(1, layer_key)
  typist.move(1, comma)
  typist.tap([e])
  typist.up(1, comma)
  typist.tap([e])
  expect typist.typed == "?1e"
}

test "a slide goes on while another finger is down, and comes out first" {
  var typist = start(Field {})
  typist.down(1, typist.key("123"))
  typist.move(1, typist.key("$"))
  typist.down(2, typist.key(")"))
  typist.move(1, typist.key("5"))
  expect typist.typed == "" and typist.pressed() == ["5", ")", "ABC"]
  expect typist.popups() == "5 )" and typist.keyboard.view().popups.all(it => it.is_selected)
  typist.lift(1)
  typist.lift(2)
  typist.spell("q")
  expect typist.typed == "5)q"
}

test "another finger's tap ends a slide where it is" {
  var typist = start(Field {})
  typist.down(1, typist.key("123"))
  typist.move(1, typist.key("?"))
  typist.spell("space")
  typist.end_slide(1, "5")
  typist.spell("q")
  expect typist.typed == "? q"
}

test "a tick returns a slide's symbol before another finger's first repeat" {
  var typist = start(Field {})
  typist.down(1, typist.key("123"))
  typist.move(1, typist.key("5"))
  typist.down(2, typist.key("⌫"))
  expect typist.typed == ""
  typist.wait(400ms)
  expect typist.typed == "5<backspace>"
  typist.lift(2)
  typist.lift(1)
  expect typist.typed == "5<backspace>" and typist.layer() == "letters"
}

test "a slide takes one-time shift from the finger that landed after it" {
  var typist = start(Field { layer: "symbols", shift: :once })
  typist.down(1, typist.key("ABC"))
  typist.move(1, typist.key("a"))
  typist.spell("b")
  typist.lift(1)
  view = typist.keyboard.view()
  expect typist.typed == "Ab" and view.layer == "symbols" and view.shift == :off
}

fn on_symbols(state: Shift = :off, layout: Layout = small_layout()) -> Typist {
  var typist = Typist(layout)
  typist.keyboard.reset(Field { layer: "symbols", shift: state })
  typist
}

// Finger 1 slides from the layer key, and finger 2 lands on another key.
fn Typist.overlap(edit self, slid_to: Point, second: Point) {
  @down(1, layer_key)
  @move(1, slid_to)
  @down(2, second)
}

test "a slide ends just before a caret move, and then only holds its layer" {
  var typist = on_symbols()
  typist.overlap(g, space)
  typist.move(2, beside(space, 29))
  typist.move(1, h)
  typist.move(2, beside(space, 30))
  typist.move(1, o)
  expect typist.typed == "h<1>" and typist.layer() == "letters"
  typist.up(1, o)
  expect typist.typed == "h<1>" and typist.layer() == "symbols"
}

test "a slide ends just before a strip opens, with or without a tick" {
  var typist = Typist { ..on_symbols(), pace: 0s }
  typist.overlap(g, e)
  typist.wait(399ms)
  typist.move(1, h)
  expect typist.typed == ""
  if each(true, false) { typist.wait(1ms) } else { typist.now += 1ms }
  typist.move(1, o)
  expect typist.typed == "h" and typist.popups() == "e é è"
  typist.cancel(2)
  typist.up(1, o)
  expect typist.typed == "h" and typist.layer() == "symbols"
}

test "a palm can rest for any time on a key that neither repeats nor has accents" {
  var typist = on_symbols()
  typist.overlap(g, each(t, space, enter))
  typist.wait(24h)
  typist.cancel(2)
  typist.up(1, h)
  expect typist.typed == "h" and typist.layer() == "symbols"
}

test "the second finger's popup and accents lose one-time shift, and keep locked shift" {
  (state, shown, expected) =
    each<(Shift, Str, Str)>((:once, "e é è", "Gé"), (:locked, "E É È", "GÉ"))
  var typist = on_symbols(state)
  typist.overlap(g, e)
  expect typist.popups() == "G E"
  if each(true, false) {
    typist.up(1, g)
    expect typist.popups() == shown[..1]
  }

  typist.wait(400ms)
  expect typist.popups() == shown
  typist.up(2, t)
  expect typist.typed == expected
}

test "a key that loses shift opens no strip if only its capital has accents" {
  accents = Map.of_pairs<Text, List<Text>>([("T", ["Ť"])])
  var typist = on_symbols(:once, Layout { ..small_layout(), accents })
  typist.overlap(g, t)
  typist.wait(400ms)
  expect typist.typed == "G" and typist.popups() == "t" and typist.keyboard.next_deadline() is none
}

test "a slide that types nothing leaves one-time shift to the second finger" {
  var typist = on_symbols(:once)
  typist.overlap(g, t)
  typist.touch(1, each(:up, :cancel), nowhere)
  typist.up(2, t)
  expect typist.typed == "T" and typist.layer() == "symbols"
}

test "both fingers keep shift while it's held, and follow a tap on it" {
  (state, is_held, expected) = each<(Shift, Bool, Str)>(
    (:off, true, "GT"),
    (:once, true, "GT"),
    (:off, false, "Gt"),
    (:once, false, "gt"),
  )

  var typist = Typist()
  typist.keyboard.reset(Field { shift: state })
  typist.down(0, shift)
  typist.tap([layer_key])
  typist.overlap(g, t)
  if not is_held { typist.up(0, shift) }
  typist.up(1, g)
  typist.up(2, t)
  expect typist.typed == expected
}

test "the second finger's key is guessed by the text so far, without the slide's" {
  var typist = on_symbols()
  (before, slid_to, expected) = each<(Str, Point, Str)>(("t", o, "oh"), ("o", t, "tg"))
  typist.keyboard.set_context(before)
  typist.overlap(slid_to, beside(g, 15))
  typist.up(2, g)
  expect typist.typed == expected
}

test "a landing on shift ends a slide at once" {
  var typist = on_symbols()
  typist.overlap(g, shift)
  expect typist.typed == "g"
  typist.cancel(2)
  typist.up(1, h)
  expect typist.typed == "g"
}

test "a third finger's landing types the slide and the second finger's tap, unless it misses" {
  var typist = on_symbols()
  typist.overlap(g, t)
  typist.down(3, nowhere)
  expect typist.typed == ""
  typist.down(3, o)
  expect typist.typed == "gt"
  typist.cancel(3)
  typist.up(1, h)
  typist.up(2, t)
  expect typist.typed == "gt" and typist.layer() == "symbols"
}

test "a reset forgets a slide that's waiting" {
  var typist = on_symbols()
  typist.overlap(g, t)
  typist.keyboard.reset()
  typist.up(1, g)
  typist.tap([o])
  expect typist.typed == "o"
}

// None of these keys repeats.
const points = [e, e, o, t, comma, space, shift, layer_key, layer_key, layer_key, nowhere]

test "what's typed doesn't depend on whether ticks are on time" (state: Shift, seed: u32) {
  var rng = random.new(seed), ticked = Typist { ..on_symbols(state), pace: 0s }
  var late = copy ticked
  for _ in 0..300 {
    pause = 100ms * rng.below(4)
    ticked.wait(pause)
    late.now += pause
    finger = rng.below(4)
    phase = Phase.all[rng.below(Phase.all.size)]
    point = points[rng.below(points.size)]
    ticked.touch(finger, phase, point)
    late.touch(finger, phase, point)
    expect late.typed == ticked.typed and late.layer() == ticked.layer()
  }
}
