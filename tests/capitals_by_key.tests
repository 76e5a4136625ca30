// An automatic capital leaves a key alone unless shift would make it a capital.

import random

import keyboard { Capitals, Field, Key, Layout, Phase, Point }

import ./kiosk { layout_with_key, start }
import ./typist { Typist, cell, small_layout }

const words = Field { capitals: :words }

// The demo's layout, with 5 in the comma's place, é in the full stop's, and a Turkish i.
fn changed_layout() -> Layout {
  var layout = layout_with_key(:character("5"), "%")
  for edit key in layout.layers[0].keys {
    match key.action {
      :character(".") => key = Key { rect: key.rect, action: :character("é"), shifted: "2" }
      :character("i") => key.shifted = "İ"
      else => {}
    }
  }

  layout
}

const five = start(Field {}).key(",")

fn Typist.draws(self, label: Str) -> Bool { @keyboard.view().keys.any(key => key.label == label) }

test "an automatic capital shifts i, and neither 5 nor é" {
  var typist = start(words, changed_layout())
  expect typist.shift() == :once
  expect typist.draws("5") and typist.draws("é") and typist.draws("İ")
  typist.spell("5 space İ space é")
  expect typist.typed == "5 İ é"
}

test "an automatic capital shifts a digit whose shifted text is a capital" {
  var typist = start(words, layout_with_key(:character("2"), "É"))
  typist.spell("É 2")
  expect typist.typed == "É2"
}

test "a key of two letters gives two capitals, unless it has its own shifted text" {
  (shifted, expected) = each<(Text?, Str)>((none, "CHa"), ("Ch", "Cha"))
  var typist = start(words, layout_with_key(:character("ch"), shifted))
  typist.spell("ch a")
  expect typist.typed == expected
}

test "an entry can start with a digit that shift would change" {
  var typist = start(Field { ..words, entries: ["5 Ash Road"] }, changed_layout())
  expect typist.bright_keys() == "5"
  typist.spell("5 space a")
  expect typist.typed == "5 A" and typist.keyboard.matches(5) == ["5 Ash Road"]
}

test "a slide to a digit isn't shifted, and still takes the capital from the next finger" {
  var typist = start(Field { ..words, layer: "symbols" }, changed_layout())
  typist.down(1, typist.key("ABC"))
  typist.move(1, five)
  typist.spell("b")
  typist.up(1, five)
  expect typist.typed == "5b" and typist.layer() == "symbols"
}

test "my own shift still shifts a digit, whether it's held, one-time or locked" {
  var typist = start(words, changed_layout())
  shift = typist.key("⇧")
  typist.down(1, shift)
  typist.tap([five])
  typist.up(1, shift)
  typist.spell("a ⇧ % space ⇧ ⇧ %")
  expect typist.typed == "%a% %" and typist.shift() == :locked
}

test "so does the field's, though a capital is due too" {
  var typist = start(Field { ..words, shift: each(:once, :locked) }, changed_layout())
  typist.tap([five])
  expect typist.typed == "%"
}

// Ⅴ and Ⓐ are upper case, but a numeral and a symbol. ǅ is a letter in title case.
table Sample | plain: Str | shifted: Str? | is_capital: Bool {
  letter     | "e"        | none          | true
  turkish    | "i"        | "İ"           | true
  sharp_s    | "ß"        | none          | true
  title_case | "ǆ"        | "ǅ"           | true
  deseret    | "𐐨"        | none          | true
  swiss      | "ü"        | "È!"          | true
  digit      | "5"        | "%"           | false
  bare_digit | "7"        | none          | false
  french     | "é"        | "2"           | false
  georgian   | "ტ"        | "თ"           | false
  domain     | ".ch"      | none          | false
  numeral    | "6"        | "Ⅴ"           | false
  circled    | "ⓐ"        | none          | false
}

// Puts these keys along the top row of the letters.
fn layout_with(row: [Sample], shifted: fn(Sample) -> Text?) -> Layout {
  var layout = small_layout()
  for column, sample in row {
    layout.layers[0].keys[column] = Key {
      rect: cell(column, 0),
      action: :character(sample.plain),
      shifted: shifted(sample),
    }
  }

  for text in ["5", "é", ".ch"] { layout.accents[text] = ["ö", "½"] }
  layout.accents["%"] = ["‰"]
  for pair in [" é", " ტ", " i"] { layout.pair_counts[pair] = 1000 }
  layout
}

test "until I touch shift, it's as if only capitals were on the shifted keys" (
  capitals: Capitals,
  is_on_symbols: Bool,
  seed: u32,
) {
  var rng = random.new(seed)
  row = List.filled_by(6, _ => Sample.all[rng.below(Sample.all.size)])
  entries = List.filled_by(rng.below(4), _ => "{row[rng.below(6)].plain} {row[rng.below(6)].plain}")
  field = Field { layer: if is_on_symbols { "symbols" } else { none }, capitals, entries }
  var full = start(field, layout_with(row, sample => sample.shifted))
  var only_capitals = start(field, layout_with(row, sample => {
    if sample.is_capital { sample.shifted } else { sample.plain }
  }))

  for _ in 0..200 {
    finger = rng.below(3)
    phase = [Phase.down, :down, :move, :up, :up, :cancel][rng.below(6)]
    point = Point { x: rng.below(280), y: 100 + rng.below(120) }
    if phase is :down and cell(0, 1).has(point) { continue }
    pause = if rng.below(8) == 0 { 400ms } else { 0s }
    is_emptied = rng.below(8) == 0
    full.act(finger, phase, point, pause, is_emptied)
    only_capitals.act(finger, phase, point, pause, is_emptied)
    expect full.typed == only_capitals.typed
    expect full.keyboard.view() == only_capitals.keyboard.view()
  }
}

fn Typist.act(edit self, finger: Int, phase: Phase, at: Point, pause: Duration, is_emptied: Bool) {
  @touch(finger, phase, at)
  @wait(pause)
  if is_emptied { @keyboard.set_context("") }
}

test "an automatic capital shifts just the keys whose shifted text starts with a capital letter" {
  sample = each(Sample.all)
  layout = layout_with([sample], own => own.shifted)
  var automatic = start(words, layout)
  var by_hand = start(Field { shift: if sample.is_capital { :once } else { :off } }, layout)
  automatic.tap([cell(0, 0).middle()])
  by_hand.tap([cell(0, 0).middle()])
  expect automatic.typed == by_hand.typed and automatic.shift() == :off
}
