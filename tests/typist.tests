// A small layout, and fingers to type on it with.

import unicode

import keyboard { Action, Edit, Key, Keyboard, Layer, Layout, Phase, Point, Rect, Shift, Touch }

// Every key is 60 pixels high, and a column is 40 wide. There are no gaps.
pub fn cell(column: Int, row: Int, columns: Int = 1) -> Rect {
  Rect { x: 40 * column, y: 100 + 60 * row, width: 40 * columns, height: 60 }
}

// letters                                symbols                              more
// e      t    g  h  o  7  backspace      1     2    3  4  5  π  backspace     +  -
// shift  123  ,  space    enter          more  abc  ?  space    enter            abc
pub fn small_layout() -> Layout {
  controls: List<Key> = [
    Key { rect: cell(6, 0), action: :command(:backspace) },
    Key { rect: cell(3, 1, columns: 3), action: :space },
    Key { rect: cell(6, 1), action: :command(:enter) },
  ]

  to_letters = Key { rect: cell(1, 1), action: :layer("letters") }
  letters = Key.row("etgho7", cell(0, 0)) + Key.row(",", cell(2, 1)) + [
    Key { rect: cell(0, 1), action: :shift },
    Key { rect: cell(1, 1), action: :layer("symbols") },
  ]

  symbols = Key.row("12345π", cell(0, 0))
    + Key.row("?", cell(2, 1))
    + [Key { rect: cell(0, 1), action: :layer("more") }, to_letters]

  Layout {
    screen: Rect { x: 0, y: 0, width: 280, height: 220 },
    layers: [
      Layer { name: "letters", keys: letters + controls },
      Layer { name: "symbols", keys: symbols + controls },
      Layer { name: "more", keys: Key.row("+-", cell(0, 0)) + [to_letters] },
    ],
    accents: Map.of_pairs<Text, List<Text>>([("e", ["é", "è"]), ("o", ["ö", "ó", "ò", "ô"])]),
    pair_counts: Map.of_pairs([
      ("th", 1_000_000),
      (" t", 1_000_000),
      ("ho", 1_000_000),
      ("o7", 1_000_000),
    ]),
  }
}

// Each point is named for its key on the letters.
pub const e = cell(0, 0).middle()
pub const t = cell(1, 0).middle()
pub const g = cell(2, 0).middle()
pub const h = cell(3, 0).middle()
pub const o = cell(4, 0).middle()
pub const seven = cell(5, 0).middle()
pub const backspace = cell(6, 0).middle()
pub const shift = cell(0, 1).middle()
pub const layer_key = cell(1, 1).middle()
pub const comma = cell(2, 1).middle()
pub const space = cell(4, 1).middle()
pub const enter = cell(6, 1).middle()
pub const nowhere = Point { x: 140, y: 0 }

// On the symbols, a second layer key has shift's place.
pub const more_key = shift

// These are drawn as part of g and e, but are outside their central areas.
pub const g_near_h = beside(g, 15)
pub const e_near_t = beside(e, 15)

pub fn beside(point: Point, across: Int, down: Int = 0) -> Point {
  Point { x: point.x + across, y: point.y + down }
}

// `typed` has the text that came out, with every other edit in angle brackets.
pub data Typist {
  keyboard: Keyboard,
  now: Duration = 0s,
  // The time from one touch to the next.
  pace: Duration = 10ms,
  typed: Text = "",
  // Where each finger last touched.
  places: Map<Int, Point> = Map(),
}

pub fn Typist.new(layout: Layout = small_layout()) -> Typist {
  Typist { keyboard: Keyboard(layout) }
}

pub fn Typist.touch(edit self, finger: Int, phase: Phase, at: Point) {
  @now += @pace
  @places[finger] = at
  @record(@keyboard.touch(Touch { finger, phase, at, time: @now }))
}

pub fn Typist.down(edit self, finger: Int, at: Point) { @touch(finger, :down, at) }
pub fn Typist.move(edit self, finger: Int, at: Point) { @touch(finger, :move, at) }
pub fn Typist.up(edit self, finger: Int, at: Point) { @touch(finger, :up, at) }
pub fn Typist.cancel(edit self, finger: Int) { @touch(finger, :cancel, nowhere) }

// Lifts a finger where it is.
pub fn Typist.lift(edit self, finger: Int) { @up(finger, @places[finger]) }

pub fn Typist.wait(edit self, time: Duration) {
  @now += time
  @record(@keyboard.tick(@now))
}

// Taps each point in turn, with a finger that nothing else uses.
pub fn Typist.tap(edit self, points: [Point]) {
  for point in points {
    @down(99, point)
    @up(99, point)
  }
}

// Makes one whole touch with that same finger.
pub fn Typist.slide(edit self, from: Point, through: [Point], to: Point) {
  @down(99, from)
  for point in through { @move(99, point) }
  @up(99, to)
}

// Finds the middle of a key that's showing by its label, in either case.
pub fn Typist.key(self, label: Str) -> Point {
  view = @keyboard.view()
  key = view.keys.first_where(drawn => unicode.equals_no_case(drawn.label, label))
    else panic("the test only names keys that are showing")
  key.rect.middle()
}

// Taps the middle of each key in turn. The labels have spaces between them.
pub fn Typist.spell(edit self, take labels: Text) {
  for label in labels.words() { @tap([@key(label)]) }
}

// Moves a finger to the middle of a key that's showing, and lifts it.
pub fn Typist.end_slide(edit self, finger: Int, label: Str) {
  @move(finger, @key(label))
  @lift(finger)
}

pub fn Typist.layer(self) -> Text { @keyboard.view().layer }
pub fn Typist.shift(self) -> Shift { @keyboard.view().shift }

// Lists the labels of the keys that are drawn as pressed.
pub fn Typist.pressed(self) -> List<Text> {
  @keyboard.view().keys.filter(key => key.is_pressed).map(key => key.label)
}

// Lists the popups' texts, with spaces between them.
pub fn Typist.popups(self) -> Text { @keyboard.view().popups.map(popup => popup.text).join(" ") }

// Lists the character keys and the space bar that aren't dimmed.
pub fn Typist.bright_keys(self) -> Text {
  view = @keyboard.view()
  bright = view.keys.filter(key => key.action is :character(_) | :space and not key.is_dimmed)
  bright.map(key => key.label).join(" ")
}

pub fn Typist.sees_dimming(self) -> Bool { @keyboard.view().keys.any(key => key.is_dimmed) }

fn Typist.record(edit self, edits: [Edit]) {
  for change in edits {
    @typed.add(match change {
      :insert(text) => text
      :backspace => "<backspace>"
      :enter => "<enter>"
      :move_caret(count) => "<{count}>"
      :custom(name) => "<{name}>"
    })
  }
}
