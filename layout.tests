const screen = Rect { x: 0, y: 0, width: 100, height: 50 }
const first = Rect { x: 0, y: 0, width: 20, height: 30 }

fn one_layer(keys: List<Key>) -> Layout {
  Layout { screen, layers: [Layer { name: "main", keys }] }
}

test "a row has a key for each character" {
  expect Key.row("aé", first, gap: 4) == [
    Key { rect: first, action: :character("a") },
    Key { rect: Rect { ..first, x: 24 }, action: :character("é") },
  ]
}

test "keys may touch each other and the screen's edge" {
  check_layout(one_layer(Key.row("abcde", first)))
}

test "a layout needs layers, each with its own name" {
  expect check_layout(Layout { screen, layers: [] }) fails :no_layers
  layer = Layer { name: "main", keys: [] }
  expect check_layout(Layout { screen, layers: [layer, layer] }) fails :duplicate_layer("main")
}

test "a key that's partly off the screen is refused" {
  keys = Key.row("abcde", Rect { ..first, x: 1 })
  expect check_layout(one_layer(keys)) fails :off_screen("main", 4)
}

test "keys that share a single pixel are refused" {
  keys = Key.row("ab", first) + Key.row("c", Rect { x: 39, y: 29, width: 5, height: 5 })
  expect check_layout(one_layer(keys)) fails :keys_overlap("main", 1, 2)
}

test "a key has to type something" {
  empty = Key { rect: first, action: :character("") }
  empty_when_shifted = Key { rect: first, action: :character("a"), shifted: "" }
  keys: List<Key> = [each(empty, empty_when_shifted)]
  expect check_layout(one_layer(keys)) fails :types_nothing("main", 0)
}

test "a layer key has to name a layer" {
  keys: List<Key> = [Key { rect: first, action: :layer("emoji") }]
  expect check_layout(one_layer(keys)) fails :unknown_layer("emoji")
}

fn with_accents(accents: List<Text>) -> Layout {
  Layout { ..one_layer([]), accents: Map.of_pairs([("e", accents)]) }
}

test "each accent has to type something, and fit on the screen" {
  expect check_layout(with_accents(["é", ""])) fails :empty_accent("e")
  check_layout(with_accents(List.filled(99, "é")))
  expect check_layout(with_accents(List.filled(100, "é"))) fails :too_many_accents("e")
}

test "shifted accents are capitals without repeats, unless they have their own entry" {
  var layout = with_accents(["é", "É", "è"])
  key = Key { rect: first, action: :character("e") }
  expect layout.choices(key, false) == ["e", "é", "É", "è"]
  expect layout.choices(key, true) == ["E", "É", "È"]
  layout.accents["E"] = ["€"]
  expect layout.choices(key, true) == ["E", "€"]
}

test "under shift, a key is a letter if it gives that letter or its capital" {
  (plain, shifted, expected) = each<(Str, Text?, Char?)>(
    ("ı", none, 'ı'),
    ("ı", "I", 'ı'),
    ("i", "İ", 'i'),
    ("ß", "ẞ", 'ß'),
    ("ก", none, 'ก'),
    ("ß", none, none),
    ("ü", "è", none),
  )

  expect Key { rect: first, action: :character(plain), shifted }.letter(true) == expected
}
