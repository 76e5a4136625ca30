// A held backspace or caret key repeats.

import keyboard { Field, Key, Keyboard, Layer, Layout, Settings }

import ./kiosk { start }
import ./typist { Typist, backspace, cell, e, enter, small_layout, t }

test "a held backspace repeats after 400 ms and then every 60, and its lift adds nothing" {
  var typist = Typist()
  typist.down(1, backspace)
  for (wait, count) in [(399ms, 0), (1ms, 1), (59ms, 1), (1ms, 2), (60ms, 3)] {
    typist.wait(wait)
    expect typist.typed == "<backspace>".repeat(count)
  }

  typist.up(1, backspace)
  typist.wait(1s)
  expect typist.typed == "<backspace>".repeat(3)
}

test "a late tick, or none, deletes only one character" {
  var typist = Typist()
  typist.down(1, backspace)
  if each(true, false) { typist.wait(10s) } else { typist.now += 10s }
  typist.up(1, backspace)
  expect typist.typed == "<backspace>"
}

test "a thumb that's left on backspace doesn't delete the next letter" {
  var typist = Typist()
  typist.down(1, backspace)
  typist.tap([t])
  typist.wait(1s)
  typist.up(1, backspace)
  expect typist.typed == "<backspace>t"
}

test "a cancel can't take back a repeat" {
  var typist = start(Field {})
  typist.down(1, typist.key("⌫"))
  typist.wait(400ms)
  typist.cancel(1)
  expect typist.typed == "<backspace>"
}

test "arrow keys repeat, and enter and the caller's own commands don't" {
  keys: List<Key> = [
    Key { rect: cell(0, 0), action: :command(:move_caret(-1)) },
    Key { rect: cell(1, 0), action: :command(:custom("hide")) },
    Key { rect: cell(6, 1), action: :command(:enter) },
  ]

  var typist = Typist(Layout { ..small_layout(), layers: [Layer { name: "commands", keys }] })
  for point in [e, t, enter] {
    typist.down(1, point)
    typist.wait(1s)
    typist.wait(1s)
    typist.up(1, point)
  }

  expect typist.typed == "<-1><-1><hide><enter>"
}

test "the times for a long press and a repeat can be changed" {
  settings = Settings { long_press: 1s, repeat: 200ms }
  var typist = Typist { keyboard: Keyboard(small_layout(), settings) }
  typist.down(1, backspace)
  for (wait, count) in [(999ms, 0), (1ms, 1), (199ms, 1), (1ms, 2)] {
    typist.wait(wait)
    expect typist.typed == "<backspace>".repeat(count)
  }
}
