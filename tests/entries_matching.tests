// Which of a field's entries match the line that's being typed.

import unicode

import keyboard { Field, Key, Layer, Layout }

import ../demo/qwerty
import ./kiosk { layout_with_key, start, stations }
import ./typist { beside, cell, small_layout }

test "a letter matches its accents, but an accent doesn't match its letter" {
  var typist = start(Field { entries: stations })
  typist.spell("z u")
  expect typist.keyboard.matches(5) == ["Zug", "Zürich"]
  expect typist.keyboard.matches(1) == ["Zug"] and typist.keyboard.matches(0).is_empty()
  typist.keyboard.set_context("ZÜ")
  expect typist.keyboard.matches(5) == ["Zürich"]
}

test "matches keep the list's order, and a repeat counts once" {
  typist = start(Field { entries: ["Zug", "Bern", "Zug", "BERN", "Bern", "Aarau"] })
  expect typist.keyboard.matches(9) == ["Zug", "Bern", "BERN", "Aarau"]
}

test "matches go by the last line, and come back with a backspace" {
  var typist = start(Field { entries: stations })
  typist.spell("z u g")
  expect typist.keyboard.matches(9) == ["Zug"]
  typist.spell("↵")
  expect typist.keyboard.matches(9) == stations
  typist.spell("space")
  expect typist.keyboard.matches(9).is_empty()
  typist.spell("⌫ ⌫ ⌫")
  expect typist.keyboard.matches(9) == ["Zug", "Zürich"]
}

test "nothing matches while the text is unknown" {
  var typist = start(Field { entries: stations })
  typist.down(1, typist.key("space"))
  typist.up(1, beside(typist.key("space"), -32))
  expect typist.keyboard.matches(9).is_empty()
  typist.spell("↵")
  expect typist.keyboard.matches(9).is_empty()
  typist.keyboard.set_context("Zug\r\nbe")
  expect typist.keyboard.matches(9) == ["Bern"]
}

test "only a character's own accents of one character match, in either case" {
  accents =
    Map.of_pairs<Text, List<Text>>([("s", ["ß", "ch"]), ("S", ["Š"]), ("ß", ["z"]), ("-", ["–"])])

  entries: List<Text> = ["ẞ", "ch", "š", "z", "–", "ss", "ΟΣ"]
  var typist = start(Field { entries }, Layout { ..qwerty.layout(), accents })
  (text, expected) = each(("s", "ẞ š ss"), ("SS", "ss"), ("ß", "ẞ z"), ("-", "–"), ("ος", "ΟΣ"))
  typist.keyboard.set_context(text)
  expect typist.keyboard.matches(9).join(" ") == expected
}

test "the accents of a text of several characters don't match" {
  var layout = layout_with_key(:character("sh"))
  layout.accents["sh"] = ["š"]
  var typist = start(Field { entries: ["Šibenik", "Shrewsbury"] }, layout)
  typist.spell(each("s", "sh"))
  expect typist.keyboard.matches(5) == ["Shrewsbury"]
}

fn curly_layout() -> Layout {
  var layout = qwerty.layout()
  layout.accents["'"] = ["’"]
  layout
}

test "an apostrophe matches a curly one that's listed as its accent" {
  var typist = start(Field { entries: ["L’Isle", "Lausanne"] }, curly_layout())
  typist.spell("l 123")
  expect typist.bright_keys() == "'"
  typist.spell("' ABC i")
  expect typist.typed == "l'i" and typist.keyboard.matches(5) == ["L’Isle"]
}

test "a curly apostrophe doesn't match a straight one" {
  var typist = start(Field { entries: ["L'Isle"] }, curly_layout())
  typist.keyboard.set_context("L’")
  expect typist.keyboard.matches(5).is_empty()
}

// Letters, digits, marks, punctuation, symbols and spaces, of one to four bytes.
const characters = "aЖ中1٣\u{301}'’-–€Ⓐⓐ🙂 \u{a0}".char_list()

type Pick = Int where 0 <= it < 16

test "any character matches just itself and the accents that are listed for it" (
  listed: List<(Pick, Pick)>,
  typed: Pick,
) {
  var accents = Map<Text, List<Text>>(), spellings: List<Char> = [characters[typed]]
  for (plain, accent) in listed {
    accents.get_or_insert("{characters[plain]}", []).push_unique("{characters[accent]}")
    if is_alike(characters[plain], characters[typed]) { spellings.push(characters[accent]) }
  }

  keys = Key.row("{characters[typed]}", cell(0, 0))
  layout = Layout { ..small_layout(), layers: [Layer { name: "one", keys }], accents }
  for character in characters {
    var typist = start(Field { entries: ["{character}x"] }, layout)
    is_match = spellings.any(spelling => is_alike(spelling, character))
    expect typist.sees_dimming() != is_match
    typist.tap([cell(0, 0).middle()])
    expect typist.keyboard.matches(1).is_empty() != is_match
  }
}

fn is_alike(a: Char, b: Char) -> Bool { unicode.lower_char(a) == unicode.lower_char(b) }

test "a bad entry is refused with its position, and the keyboard stays as it was" {
  var typist = start(Field { capitals: :words, entries: stations })
  typist.spell("b a d space r")
  typist.down(1, typist.key("a"))
  view = typist.keyboard.view()
  expect typist.keyboard.reset(Field { entries: ["Bern", ""] }) fails :empty_entry(1)
  broken = Field { layer: "more", entries: ["A", "A", "B{each("\n", "\r", "\u{2028}")}C", ""] }
  expect typist.keyboard.reset(broken) fails :line_break_in_entry(2)
  expect typist.keyboard.matches(9) == ["Bad Ragaz"] and typist.keyboard.view() == view
}

test "an empty list is no list" {
  var typist = start(Field { entries: stations })
  typist.keyboard.reset(Field { entries: [] })
  expect typist.keyboard.matches(9).is_empty()
  typist.tap([typist.key("t"), beside(typist.key("g"), 25)])
  expect typist.typed == "th"
}
