// Fields on the demo's layout.

import keyboard { Field, Layout }

import ../demo/qwerty
import ./typist { Typist }

pub fn start(field: Field, layout: Layout = qwerty.layout()) -> Typist {
  var typist = Typist { ..Typist(layout), pace: 40ms }
  typist.keyboard.reset(field)
  typist
}

pub const stations: List<Text> = ["Bern", "Basel", "Bad Ragaz", "Zug", "Zürich"]
