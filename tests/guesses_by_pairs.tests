// At its edges, a letter gives way to one that more often follows the last character.

import keyboard { Field, Key, Layer, Layout, Point, Shift }

import ./typist {
  Typist, backspace, beside, cell, e, e_near_t, enter, g, g_near_h, h, layer_key, o, seven, shift,
  small_layout, space, t,
}

test "the edge of g is h after a t, and g after anything else" {
  var typist = Typist()
  typist.tap([t, g_near_h, e, g_near_h])
  expect typist.typed == "theg"
}

test "every pixel of a central area types its own letter, however unlikely" {
  var typist = Typist()
  typist.tap([t, beside(g, each(-10..10), each(-15..15))])
  expect typist.typed == "tg"
}

test "a tap that's still down is the context for the next" {
  var typist = Typist()
  typist.down(1, t)
  typist.tap([g_near_h])
  expect typist.typed == "th"
}

test "a word starts at the beginning, after a space and after enter" {
  var typist = Typist()
  typist.tap([e_near_t, e_near_t, space, e_near_t, enter, e_near_t])
  expect typist.typed == "te t<enter>t"
}

test "a wrong guess isn't made again after a backspace" {
  var typist = Typist()
  typist.tap([t, g_near_h, backspace, g_near_h])
  expect typist.typed == "th<backspace>g"
}

test "a wrong guess isn't made again when the caller reports each edit" {
  var typist = Typist()
  typist.tap([t, g_near_h, backspace])
  typist.keyboard.set_context("t")
  typist.tap([g_near_h])
  expect typist.typed == "th<backspace>g"
}

test "the caller can say what's before the caret" {
  var typist = Typist()
  typist.keyboard.set_context("😀 CAT")
  typist.tap([g_near_h])
  typist.keyboard.set_context(each("", "cat\n", "cat "))
  typist.tap([e_near_t])
  expect typist.typed == "ht"
}

test "the caller's word counts after a caret move, and again once a correction is typed" {
  var typist = Typist()
  typist.tap([backspace, e])
  typist.keyboard.set_context("t")
  typist.tap([g_near_h, backspace])
  typist.down(1, space)
  typist.up(1, beside(space, -30))
  typist.keyboard.set_context("t")
  typist.tap([g_near_h])
  expect typist.typed == "<backspace>eh<backspace><-1>h"
}

test "saying what's before the caret leaves a press, shift and the layer alone" {
  var typist = Typist()
  (first, expected) = each<(List<Point>, Str)>(
    ([], "th"),
    ([shift], "Th"),
    ([shift, shift], "TH"),
    ([layer_key], "24"),
  )

  typist.tap(first)
  typist.keyboard.set_context("")
  typist.down(1, t)
  typist.keyboard.set_context("cat")
  typist.up(1, t)
  typist.tap([h])
  expect typist.typed == expected
}

test "only letters take touches or give them up" {
  var typist = Typist()
  typist.tap([h, beside(seven, -20), t, beside(h, 0, 30), o, beside(o, 19)])
  expect typist.typed == "h7t oo"
}

test "a key that types several letters isn't guessed at" {
  keys = Key.row("tg", cell(1, 0)) + [Key { rect: cell(3, 0), action: :character("http") }]
  var typist = Typist(Layout { ..small_layout(), layers: [Layer { name: "web", keys }] })
  typist.tap([t, g_near_h, h])
  expect typist.typed == "tghttp"
}

// Taps a point in a fresh field, after this text.
fn Typist.try_tap(edit self, field: Field, context: Str, point: Point) -> Text {
  @keyboard.reset(field)
  @keyboard.set_context(context)
  @tap([point])
  replace(edit @typed, "")
}

test "anywhere on the keyboard, a guess only swaps a letter for the likely one beside it" {
  var typist = Typist()
  state = each<Shift>(:off, :locked)
  (context, swaps) =
    each<(Str, List<Text>)>(("", ["e>t", "g>t"]), ("t", ["g>h", "o>h"]), ("h", ["h>o"]), ("o", []))

  var seen = Set<Text>()
  for x in 0..280 by 3 {
    for y in 70..220 by 7 {
      point = Point { x, y }
      guessed = typist.try_tap(Field { shift: state }, context, point)
      drawn = typist.try_tap(Field { shift: state, favors_likely_letters: false }, context, point)
      if guessed != drawn { seen.add("{drawn}>{guessed}".lower_ascii()) }
    }
  }

  expect seen.keys().sorted() == swaps
}

test "no letter is favored after a custom command" {
  keys = Key.row("et", cell(0, 0)) + [Key { rect: cell(2, 0), action: :command(:custom("paste")) }]
  var typist = Typist(Layout { ..small_layout(), layers: [Layer { name: "editing", keys }] })
  typist.tap([g, e_near_t])
  expect typist.typed == "<paste>e"
}

test "the character before the caret can take any number of bytes" {
  last = each("a", "é", "ệ", "𐐨")
  pair_counts = Map.of_pairs<Text, Size>([("{last}h", 1_000_000)])
  var typist = Typist(Layout { ..small_layout(), pair_counts })
  typist.keyboard.set_context("é{last}")
  typist.tap([g_near_h])
  expect typist.typed == "h"
}
