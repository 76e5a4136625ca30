const screen = Rect { x: 0, y: 0, width: 200, height: 200 }

fn choices(count: Int) -> List<Text> { List.filled_by(count, index => "{index}") }

fn lefts(count: Int, key_x: Int) -> List<Int> {
  key = Rect { x: key_x, y: 100, width: 40, height: 60 }
  place(choices(count), key, screen).map(cell => Int(cell.rect.x))
}

test "a strip starts above its key, and goes right and then left" {
  expect lefts(3, 40) == [40, 80, 120]
  expect lefts(4, 120) == [120, 160, 80, 40]
  expect lefts(3, 160) == [160, 120, 80]
}

test "a strip moves or narrows to fit the screen" {
  expect lefts(5, 60) == [80, 120, 160, 40, 0]
  expect lefts(8, 0) == [25, 50, 75, 100, 125, 150, 175, 0]
}

test "a popup with no room above its key stays on the screen" {
  key = Rect { x: 0, y: 10, width: 40, height: 60 }
  expect place(choices(1), key, screen)[0].rect == Rect { ..key, y: 0 }
}

test "every cell of every strip on a small screen is on it, and can be selected" {
  small = Rect { x: -5, y: 3, width: 24, height: 10 }
  for count in 1..=24 {
    for width in 1..=24 {
      for x in small.x..=small.right() - width {
        var strip = Strip(place(choices(count), Rect { x, y: 8, width, height: 5 }, small))
        for index in 0..count {
          rect = strip.cells[index].rect
          expect small.encloses(rect)
          for edge in [rect.x, rect.right() - 1] {
            strip.select(edge)
            expect strip.choice() == "{index}"
          }
        }
      }
    }
  }
}
