import ./typist { Typist, beside, e, shift, space, t }

// Slides through these distances from the middle of the space bar, and lifts at the last.
fn Typist.slide(edit self, offsets: [Int]) {
  @down(1, space)
  for offset in offsets { @move(1, beside(space, offset)) }
  @up(1, beside(space, offsets[offsets.size - 1]))
}

fn slid(offsets: [Int]) -> Text {
  var typist = Typist()
  typist.slide(offsets)
  typist.typed
}

// The bar is 60 pixels high, so the caret first moves at 30, and then at every 15.
test "a short skid is still a space" { expect slid([29, -29]) == " " }

test "a slide moves the caret as it goes, and types no space" {
  expect slid([30, 44, 45, 60]) == "<1><1><1>"
  expect slid([-30, -44, -45, -60]) == "<-1><-1><-1>"
}

test "a quick slide goes as far as a slow one, even past the end of the bar" {
  expect slid([150]) == "<9>"
  expect slid(List.filled_by(151, offset => offset)) == "<1>".repeat(9)
}

test "a slide that comes back to its start types no space" { expect slid([60, 0]) == "<3><-4>" }

test "a trembling finger doesn't shake the caret" { expect slid([45, 44, 46, 31, 59]) == "<2>" }

test "a slide leaves one-time shift for the next letter" {
  var typist = Typist()
  typist.tap([shift])
  typist.slide([-30])
  typist.tap([t])
  expect typist.typed == "<-1>T"
}

test "no letter is favored after the caret has moved" {
  var typist = Typist()
  typist.slide([30])
  typist.tap([beside(e, 15)])
  expect typist.typed == "<1>e"
}

test "another finger ends a slide" {
  var typist = Typist()
  typist.down(1, space)
  typist.move(1, beside(space, 30))
  typist.tap([t])
  typist.up(1, beside(space, 90))
  expect typist.typed == "<1>t"
}

test "a thumb that has typed its space can't move the caret" {
  var typist = Typist()
  typist.down(1, space)
  typist.down(2, t)
  typist.up(1, beside(space, 90))
  typist.up(2, t)
  expect typist.typed == " t"
}

test "a slide that stops for a long time, or is canceled, types no space" {
  var typist = Typist()
  typist.down(1, space)
  typist.move(1, beside(space, 30))
  typist.wait(24h)
  typist.keyboard.set_context("cat")
  typist.touch(1, each(:up, :cancel), beside(space, 30))
  expect typist.typed == "<1>"
}
