// An English keyboard for a screen of 646 by 400 pixels. Copy this file to start your own.

import keyboard { Action, Key, Layer, Layout, Rect }

const gap = 6
const column_width = 64
const row_height = 70

// The grid counts half columns, since the rows are staggered.
fn grid(row: Int, half_column: Int, halves: Int = 2) -> Rect {
  Rect {
    x: gap + half_column * column_width / 2,
    y: 120 + row * row_height,
    width: halves * column_width / 2 - gap,
    height: row_height - gap,
  }
}

fn layer(name: Str, rows: [Str; 3], side_key: Key, switch_key: Key) -> Layer {
  var keys = Key.row(rows[0], grid(0, 0), gap)
  keys += Key.row(rows[1], grid(1, 1), gap)
  keys.push(side_key)
  keys += Key.row(rows[2], grid(2, 3), gap)
  keys += [
    Key { rect: grid(2, 17, halves: 3), action: :command(:backspace) },
    switch_key,
    Key { rect: grid(3, 3), action: :character(",") },
    Key { rect: grid(3, 5, halves: 10), action: :space, label: "space" },
    Key { rect: grid(3, 15), action: :character(".") },
    Key { rect: grid(3, 17, halves: 3), action: :command(:enter) },
  ]

  Layer { name, keys }
}

fn left_key(row: Int, action: Action, label: Str) -> Key {
  Key { rect: grid(row, 0, halves: 3), action, label: Text(label) }
}

const accents = [
  ("a", "àáâäãåæ"),
  ("c", "çćč"),
  ("e", "éèêë"),
  ("i", "íìîï"),
  ("n", "ñń"),
  ("o", "óòôöõø"),
  ("u", "úùûü"),
]

// A real keyboard would count the pairs in far more text than this.
const sample = """
  the thing that they thought was there is not the one that she had with her then and when the
  other people in the station heard that the train would be here in an hour they went to find
  something to eat at the counter where the man said that this is the best time of the year for it
  """

fn count_pairs(text: Str) -> Map<Text, Size> {
  var counts = Map<Text, Size>(), previous = ' '
  for character in text.replace("\n", " ").chars {
    counts.get_or_insert("{previous}{character}", 0) += 1
    previous = character
  }

  counts
}

pub fn layout() -> Layout {
  to_letters = left_key(3, :layer("letters"), "ABC")
  Layout {
    screen: Rect { x: 0, y: 0, width: 646, height: 400 },
    layers: [
      layer(
        "letters",
        ["qwertyuiop", "asdfghjkl", "zxcvbnm"],
        left_key(2, :shift, "⇧"),
        left_key(3, :layer("symbols"), "123"),
      ),
      layer(
        "symbols",
        ["1234567890", "@#$%&-+()", "*\"':;!?"],
        left_key(2, :layer("more"), "=/<"),
        to_letters,
      ),
      layer(
        "more",
        ["~`|•√π÷×§°", "£€¥^_=[]/", "\\<>©®™…"],
        left_key(2, :layer("symbols"), "123"),
        to_letters,
      ),
    ],
    accents: Map.of(
      accents,
      ((letter, marked)) => (Text(letter), marked.char_list().map(accent => "{accent}")),
    ),
    pair_counts: count_pairs(sample),
  }
}
