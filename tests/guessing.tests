// Generated layouts, in which each guess is judged by the text that came out.

import keyboard { Field, Key, Layer, Layout, Shift }

import ./typist { Typist, beside, cell, g, shift, small_layout }

// `letter` is what a text counts as, and is empty if it isn't one letter.
table Sign  | text: Str | letter: Str {
  small_a   | "a"       | "a"
  capital_a | "A"       | "a"
  small_b   | "b"       | "b"
  capital_b | "B"       | "b"
  sharp_s   | "ß"       | "ß"
  caseless  | "ก"       | "ก"
  digit     | "2"       | ""
  two       | "ab"      | ""
}

data Cap { plain: Sign, shifted: Sign? }

fn Cap.key(self, column: Int) -> Key {
  shifted = @shifted.map(sign => Text(sign.text))
  Key { rect: cell(column, 0), action: :character(@plain.text), shifted }
}

// A touch on shift that rolls into the key either shifts it or takes its shift away.
type Shifting = tapped_before | held | rolled

// Taps the right edge of the layout's first key.
fn tap_edge(layout: Layout, field: Field, shifting: Shifting) -> Text {
  var typist = Typist(layout)
  typist.keyboard.reset(field)
  if shifting is not :tapped_before { typist.down(1, shift) }
  typist.down(2, beside(g, 19))
  if shifting is :rolled { typist.up(1, shift) }
  typist.up(2, beside(g, 19))
  typist.typed
}

fn letter_of(typed: Str) -> Str? {
  Sign.all.first_where(sign => sign.text == typed and sign.letter != "")?.letter
}

test "a guess types a likelier letter than the drawn key would, whatever shift does to them" (
  drawn: Cap,
  neighbor: Cap,
  counts: [u8; 4],
) {
  letters = ["a", "b", "ß", "ก"]
  keys = [drawn.key(2), neighbor.key(3), Key { rect: cell(0, 1), action: :shift }]
  var layout = Layout { ..small_layout(), layers: [Layer { name: "drawn", keys }] }
  for index, letter in letters { layout.pair_counts[" {letter}"] = counts[index] }

  for state in Shift.all {
    for shifting in Shifting.all {
      guessed = tap_edge(layout, Field { shift: state }, shifting)
      plain = tap_edge(layout, Field { shift: state, favors_likely_letters: false }, shifting)
      if guessed == plain { continue }
      expect letter_of(guessed) is some(likely)
        and letter_of(plain) is some(unlikely)
        and layout.pair_counts[" {likely}"] > layout.pair_counts[" {unlikely}"]
    }
  }
}
