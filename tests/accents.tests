// A long press opens a strip, and a move chooses an accent from it.

import keyboard { Field, Layout }

import ./kiosk { start }
import ./typist { Typist, backspace, beside, e, g, h, o, seven, shift, small_layout, t }

test "a long press and a move choose an accent" {
  var typist = Typist()
  (end, expected) = each((t, "é"), (g, "è"), (backspace, "è"), (e, "e"))
  typist.down(1, e)
  typist.wait(400ms)
  typist.move(1, g)
  typist.up(1, end)
  expect typist.typed == expected
}

test "the strip opens at 400 ms, with or without a tick" {
  var typist = Typist()
  (wait, expected) = each((389ms, "e"), (390ms, "é"))
  typist.down(1, e)
  if each(true, false) { typist.wait(wait) } else { typist.now += wait }
  typist.up(1, t)
  expect typist.typed == expected
}

test "a quick tap that skids gives an accent only if a later tick comes ahead of its lift" {
  (is_tick_first, expected) = each((true, "é"), (false, "e"))
  var typist = Typist { ..start(Field {}), pace: 0s }
  landed = beside(typist.key("e"), 20)
  typist.down(1, landed)
  if is_tick_first { typist.wait(450ms) }
  typist.now = 40ms
  typist.up(1, beside(landed, 16))
  if not is_tick_first { typist.wait(410ms) }
  expect typist.typed == expected
}

test "a long press that stays still types the key itself, with or without accents" {
  var typist = Typist()
  for point in [e, t] {
    typist.down(1, point)
    typist.wait(1s)
    typist.up(1, point)
  }

  expect typist.typed == "et"
}

test "a finger that drifted before the strip opened hasn't chosen an accent" {
  var typist = Typist()
  typist.down(1, e)
  typist.move(1, t)
  typist.wait(1s)
  typist.up(1, beside(t, each(-10, 0, 10)))
  expect typist.typed == "e"
}

test "accents that don't fit on the right are on the left" {
  var typist = Typist()
  for end in [seven, backspace, h, g] {
    typist.down(1, o)
    typist.wait(400ms)
    typist.up(1, end)
  }

  expect typist.typed == "öóòô"
}

test "a shifted accent is a capital, and uses up one-time shift" {
  var typist = Typist()
  typist.tap([shift])
  typist.down(1, e)
  typist.wait(400ms)
  typist.up(1, t)
  typist.tap([t])
  expect typist.typed == "Ét"
}

test "another finger closes the strip, and the chosen accent comes first" {
  var typist = Typist()
  typist.down(1, e)
  typist.wait(400ms)
  typist.move(1, t)
  typist.tap([h])
  typist.up(1, g)
  expect typist.typed == "éh"
}

test "there's a deadline only while a strip is waiting to open" {
  var typist = Typist()
  typist.down(1, t)
  expect typist.keyboard.next_deadline() is none
  typist.down(2, e)
  expect typist.keyboard.next_deadline() == 420ms
  typist.wait(400ms)
  expect typist.keyboard.next_deadline() is none
}

test "a wobble in any direction chooses no accent, even over one's column" {
  var typist = Typist()
  edge = beside(e, 19)
  typist.keyboard.reset(Field { favors_likely_letters: false })
  typist.down(1, edge)
  typist.wait(400ms)
  typist.move(1, beside(edge, each(-10, 1, 10), each(-10, 0, 10)))
  (across, expected) = each((10, "e"), (11, "é"))
  typist.up(1, beside(edge, across))
  expect typist.typed == expected
}

// These only fit in cells that are narrower than the key, so one of them is above its middle.
test "a finger that stays in the central area gets its key, under a crowded strip" {
  accents =
    Map.of_pairs<Text, List<Text>>([("e", "éèêëēėęě".char_list().map(accent => "{accent}"))])
  var typist = Typist(Layout { ..small_layout(), accents })
  (from, to) = each((beside(e, 0, -6), beside(e, 0, 6)), (beside(e, -6), beside(e, 6)))
  typist.down(1, from)
  typist.wait(400ms)
  typist.up(1, to)
  expect typist.typed == "e"
}

// The edge of h is taken for o, so the finger starts below one of o's accents.
test "a finger that rolls down, away from the strip, hasn't chosen an accent" {
  var typist = Typist()
  typist.keyboard.set_context("h")
  typist.down(1, beside(h, 17))
  typist.wait(400ms)
  typist.up(1, beside(h, 17, 20))
  expect typist.typed == "o"
}
