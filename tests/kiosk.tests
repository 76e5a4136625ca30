// Fields on the demo's layout.

import keyboard { Action, Field, Key, Layout }

import ../demo/qwerty
import ./typist { Typist }

pub fn start(field: Field, layout: Layout = qwerty.layout()) -> Typist {
  var typist = Typist { ..Typist(layout), pace: 40ms }
  typist.keyboard.reset(field)
  typist
}

pub const stations: List<Text> = ["Bern", "Basel", "Bad Ragaz", "Zug", "Zürich"]

// The demo's layout, with another key in the comma's place on the letters.
pub fn layout_with_key(action: Action, shifted: Text? = none) -> Layout {
  var layout = qwerty.layout()
  for edit key in layout.layers[0].keys {
    if key.action is :character(",") { key = Key { rect: key.rect, action, shifted } }
  }

  layout
}
