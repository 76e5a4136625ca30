// A slide along the space bar moves the caret, and types nothing.

import keyboard { Key, Layer, Layout, Rect }

import ./typist { Typist, beside, e, shift, space, t }

// Slides through these distances from the middle of the space bar, and lifts at the last.
fn Typist.slide_on_bar(edit self, offsets: [Int]) {
  path = offsets.map(offset => beside(space, offset))
  @slide(space, path, path[path.size - 1])
}

fn slid(offsets: [Int]) -> Text {
  var typist = Typist()
  typist.slide_on_bar(offsets)
  typist.typed
}

// The bar is 60 pixels high, so the caret first moves at 30, and then at every 15.
test "a short skid is still a space" { expect slid([29, -29]) == " " }

test "a slide moves the caret as it goes, and types no space" {
  expect slid([30, 44, 45, 60]) == "<1><1><1>"
  expect slid([-30, -44, -45, -60]) == "<-1><-1><-1>"
}

test "a quick slide goes as far as a slow one, even past the end of the bar" {
  expect slid([150]) == "<9>"
  expect slid(List.filled_by(151, offset => offset)) == "<1>".repeat(9)
}

// Slides from the middle of a space bar of this size, and lifts.
fn slid_on_bar(width: Side, height: Side, offset: Offset) -> Text {
  bar = Rect { x: 0, y: 0, width, height }
  layers: List<Layer> = [Layer { name: "bar", keys: [Key { rect: bar, action: :space }] }]
  var typist = Typist(Layout { screen: bar, layers })
  typist.down(1, bar.middle())
  typist.move(1, beside(bar.middle(), offset))
  typist.up(1, beside(bar.middle(), offset))
  typist.typed
}

type Side = Int where 1 <= it <= 300
type Offset = Int where -1000 <= it <= 1000

test "a quarter of the bar's shorter side is rounded up" {
  expect slid_on_bar(300, 30, 127) == "<15>"
}

test "on a bar of any size, the caret goes as far as counting the pixels says" (
  width: Side,
  height: Side,
  offset: Offset,
) {
  var count = 0, pixels = 0
  for _ in 0..offset.abs() {
    pixels += 1
    if pixels * (if count == 0 { 2 } else { 4 }) >= min(width, height) {
      count += offset.sign()
      pixels = 0
    }
  }

  expect slid_on_bar(width, height, offset) == if count == 0 { " " } else { "<{count}>" }
}

test "a slide that comes back to its start types no space" { expect slid([60, 0]) == "<3><-4>" }

test "a trembling finger doesn't shake the caret" { expect slid([45, 44, 46, 31, 59]) == "<2>" }

test "a slide leaves one-time shift for the next letter" {
  var typist = Typist()
  typist.tap([shift])
  typist.slide_on_bar([-30])
  typist.tap([t])
  expect typist.typed == "<-1>T"
}

test "no letter is favored after the caret has moved" {
  var typist = Typist()
  typist.slide_on_bar([30])
  typist.tap([beside(e, 15)])
  expect typist.typed == "<1>e"
}

test "another finger ends a slide" {
  var typist = Typist()
  typist.down(1, space)
  typist.move(1, beside(space, 30))
  typist.tap([t])
  typist.up(1, beside(space, 90))
  expect typist.typed == "<1>t"
}

test "a thumb that has typed its space can't move the caret" {
  var typist = Typist()
  typist.down(1, space)
  typist.down(2, t)
  typist.up(1, beside(space, 90))
  typist.up(2, t)
  expect typist.typed == " t"
}

test "a slide that stops for a long time, or is canceled, types no space" {
  var typist = Typist()
  typist.down(1, space)
  typist.move(1, beside(space, 30))
  typist.wait(24h)
  typist.keyboard.set_context("cat")
  typist.touch(1, each(:up, :cancel), beside(space, 30))
  expect typist.typed == "<1>"
}
