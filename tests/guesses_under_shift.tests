// Under shift, a guess by pair counts still only swaps a letter for a likelier one.

import keyboard { Field, Key, Layer, Layout, Shift }

import ./typist { Typist, beside, cell, g, g_near_h, h, shift, small_layout, t }

test "a capital favors the same letters as a small one" {
  var typist = Typist()
  typist.tap([shift, t, g_near_h])
  expect typist.typed == "Th"
}

// On a French keyboard, the key for é types 2 with shift.
fn french_typist(state: Shift) -> Typist {
  keys: List<Key> = [
    Key { rect: cell(1, 0), action: :character("i"), shifted: "İ" },
    Key { rect: cell(2, 0), action: :character("z") },
    Key { rect: cell(3, 0), action: :character("é"), shifted: "2" },
    Key { rect: cell(0, 1), action: :shift },
  ]

  var typist = Typist(Layout {
    ..small_layout(),
    layers: [Layer { name: "french", keys }],
    pair_counts: Map.of_pairs([(" é", 1_000_000), ("tz", 1_000_000), ("zi", 1_000_000)]),
  })

  typist.keyboard.reset(Field { shift: state })
  typist
}

test "a letter that shift turns into a digit takes no touches while it's one" {
  (state, expected) = each<(Shift, Str)>((:off, "é"), (:once, "Z"), (:locked, "Z"))
  var typist = french_typist(state)
  typist.tap([g_near_h])
  expect typist.typed == expected
}

test "a letter that shift turns into a digit gives up no touches while it's one" {
  (state, expected) = each<(Shift, Str)>((:off, "z"), (:once, "2"), (:locked, "2"))
  var typist = french_typist(state)
  typist.keyboard.set_context("t")
  typist.tap([beside(h, -15)])
  expect typist.typed == expected
}

test "a letter whose own shifted text is its capital is still guessed at" {
  var typist = french_typist(:locked)
  typist.keyboard.set_context("z")
  typist.tap([beside(g, -15)])
  expect typist.typed == "İ"
}

// On a Georgian keyboard, shift gives other letters, since there are no capitals.
test "a guess under shift doesn't swap a common letter for a rare one" {
  keys: List<Key> = [
    Key { rect: cell(2, 0), action: :character("რ"), shifted: "ღ" },
    Key { rect: cell(3, 0), action: :character("ტ"), shifted: "თ" },
    Key { rect: cell(0, 1), action: :shift },
  ]

  var typist = Typist(Layout {
    ..small_layout(),
    layers: [Layer { name: "georgian", keys }],
    pair_counts: Map.of_pairs([("არ", 900), ("ათ", 400), ("ატ", 50), ("აღ", 30)]),
  })

  typist.keyboard.set_context("ა")
  typist.tap([shift, beside(h, -17)])
  expect typist.typed == "თ"
}

test "a guess under shift doesn't type two letters" {
  keys = Key.row("oß", cell(2, 0)) + [Key { rect: cell(0, 1), action: :shift }]
  var typist = Typist(Layout {
    ..small_layout(),
    layers: [Layer { name: "german", keys }],
    pair_counts: Map.of_pairs([("oß", 900)]),
  })

  typist.tap([shift, shift, g, g_near_h])
  expect typist.typed == "OO"
}

// `letter` is what a text counts as, and is empty if it isn't one letter.
table Sign  | text: Str | letter: Str {
  small_a   | "a"       | "a"
  capital_a | "A"       | "a"
  small_b   | "b"       | "b"
  capital_b | "B"       | "b"
  sharp_s   | "ß"       | "ß"
  caseless  | "ก"       | "ก"
  digit     | "2"       | ""
  two       | "ab"      | ""
}

data Cap { plain: Sign, shifted: Sign? }

fn Cap.key(self, column: Int) -> Key {
  shifted = @shifted.map(sign => Text(sign.text))
  Key { rect: cell(column, 0), action: :character(@plain.text), shifted }
}

// A touch on shift that rolls into the key either shifts it or takes its shift away.
type Shifting = tapped_before | held | rolled

// Taps the right edge of the layout's first key.
fn tap_edge(layout: Layout, field: Field, shifting: Shifting) -> Text {
  var typist = Typist(layout)
  typist.keyboard.reset(field)
  if shifting is not :tapped_before { typist.down(1, shift) }
  typist.down(2, beside(g, 19))
  if shifting is :rolled { typist.up(1, shift) }
  typist.up(2, beside(g, 19))
  typist.typed
}

fn letter_of(typed: Str) -> Str? {
  Sign.all.first_where(sign => sign.text == typed and sign.letter != "")?.letter
}

// Each guess is judged by the text that came out.
test "a guess types a likelier letter than the drawn key would, whatever shift does to them" (
  drawn: Cap,
  neighbor: Cap,
  counts: [u8; 4],
) {
  letters = ["a", "b", "ß", "ก"]
  keys = [drawn.key(2), neighbor.key(3), Key { rect: cell(0, 1), action: :shift }]
  var layout = Layout { ..small_layout(), layers: [Layer { name: "drawn", keys }] }
  for index, letter in letters { layout.pair_counts[" {letter}"] = counts[index] }

  for state in Shift.all {
    for shifting in Shifting.all {
      guessed = tap_edge(layout, Field { shift: state }, shifting)
      plain = tap_edge(layout, Field { shift: state, favors_likely_letters: false }, shifting)
      if guessed == plain { continue }
      expect letter_of(guessed) is some(likely)
        and letter_of(plain) is some(unlikely)
        and layout.pair_counts[" {likely}"] > layout.pair_counts[" {unlikely}"]
    }
  }
}
