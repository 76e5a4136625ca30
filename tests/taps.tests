// Taps type their keys once each, in the order that they landed.

import keyboard { Field, Point }

import ./kiosk { start }
import ./typist {
  Typist, backspace, beside, e, enter, h, layer_key, nowhere, seven, shift, space, t,
}

test "taps type characters and commands" {
  var typist = Typist()
  typist.tap([t, h, e, space, seven, backspace, enter])
  expect typist.typed == "the 7<backspace><enter>"
}

test "a key is typed when its finger lifts" {
  var typist = Typist()
  typist.down(1, t)
  expect typist.typed == ""
  typist.up(1, t)
  typist.up(1, t)
  expect typist.typed == "t"
}

test "a finger that skids types the key that it landed on" {
  var typist = Typist()
  typist.down(1, t)
  typist.move(1, h)
  typist.up(1, each(h, nowhere))
  expect typist.typed == "t"
}

test "a near miss types the closest key, and a far one types nothing" {
  var typist = Typist()
  typist.tap([beside(t, 0, -45), beside(h, 0, -55)])
  expect typist.typed == "t"
}

test "three overlapping taps come out as they landed, whichever lifts first" {
  var typist = Typist()
  points = [t, h, e]
  for finger, point in points { typist.down(finger, point) }
  for finger in each([0, 1, 2], [0, 2, 1], [1, 0, 2], [1, 2, 0], [2, 0, 1], [2, 1, 0]) {
    typist.up(finger, points[finger])
  }

  expect typist.typed == "the"
}

test "a resting finger doesn't hold up the others" {
  var typist = Typist()
  typist.down(1, t)
  typist.tap([h, e])
  expect typist.typed == "the"
}

test "a canceled touch types nothing" {
  var typist = Typist()
  typist.down(1, t)
  typist.cancel(1)
  typist.up(1, t)
  expect typist.typed == ""
}

test "a cancel can't take back a key that the next landing has typed" {
  var typist = start(Field {})
  typist.down(1, typist.key("↵"))
  typist.spell("a")
  typist.cancel(1)
  expect typist.typed == "<enter>a"
}

test "a touch away from the keyboard leaves a press alone" {
  var typist = Typist()
  typist.down(1, t)
  typist.down(2, nowhere)
  typist.touch(2, each(:up, :cancel), h)
  expect typist.typed == ""
  typist.up(1, t)
  expect typist.typed == "t"
}

test "a finger that lands again has lifted, even if its lift was lost" {
  var typist = Typist()
  typist.down(1, t)
  typist.down(1, each(h, nowhere))
  expect typist.typed == "t"
}

test "a still finger types its key once, however long it stays" {
  var typist = Typist()
  (point, expected) = each<(Point, Str)>((t, "t"), (e, "e"), (space, " "), (enter, "<enter>"))
  typist.down(1, point)
  for wait in [16ms, 10s, 24h] { typist.wait(wait) }
  typist.up(1, point)
  expect typist.typed == expected
}

test "shift and the layer are still there after a long wait" {
  var typist = Typist()
  typist.tap([shift, layer_key])
  typist.wait(30 * 24h)
  typist.tap([e, layer_key, e])
  expect typist.typed == "1E"
}
