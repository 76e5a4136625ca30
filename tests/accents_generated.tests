// Generated strips, from roomy to crowded, above a key anywhere in its row.

import keyboard { Key, Layer, Layout, Point }

import ./inputs { Column }
import ./typist { Typist, beside, cell, small_layout }

type AccentCount = Int where 1 <= it <= 20

// The keyboard's only key types "key", and its accents are numbers.
data Board { column: Column, accents: AccentCount }

fn Board.middle(self) -> Point { cell(@column, 0).middle() }

// Returns a typist whose finger has stayed at this point until the strip opened.
fn Board.hold(self, at: Point) -> Typist {
  keys: List<Key> = [Key { rect: cell(@column, 0), action: :character("key") }]
  var typist = Typist(Layout {
    ..small_layout(),
    layers: [Layer { name: "one", keys }],
    accents: Map.of_pairs([("key", List.filled_by(@accents, index => "{index}"))]),
  })

  typist.down(1, at)
  typist.wait(400ms)
  typist
}

// These reach a quarter of the key each way, which from its middle is the central area.
type CentralX = Int where -10 <= it < 10
type CentralY = Int where -15 <= it < 15

test "a finger that never leaves the central area types its key" (
  board: Board,
  start: (CentralX, CentralY),
  path: List<(CentralX, CentralY)>,
) {
  var at = beside(board.middle(), start.0, start.1)
  var typist = board.hold(at)
  for (across, down) in path {
    at = beside(board.middle(), across, down)
    typist.move(1, at)
  }

  typist.up(1, at)
  expect typist.typed == "key"
}

type InReach = Int where -40 <= it < 40
type Drop = Int where 0 <= it <= 100

test "a finger that only goes away from the strip types its key" (
  board: Board,
  start: InReach,
  wobble: CentralX,
  drop: Drop,
) {
  var typist = board.hold(beside(board.middle(), start))
  typist.up(1, beside(board.middle(), start + wobble, drop))
  expect typist.typed == "key"
}

test "a finger that goes straight to a cell types what's drawn there" (
  board: Board,
  start: InReach,
) {
  holding = board.hold(beside(board.middle(), start))
  popups = holding.keyboard.view().popups
  expect popups.size == board.accents + 1
  for popup in popups {
    var typist = copy holding
    typist.up(1, popup.rect.middle())
    expect typist.typed == popup.text
  }
}
