import ./geometry { Rect }

// The keys cover x from 0 to 39, 45 to 84 and 90 to 129.
const keys: List<Key> = Key.row("ghj", Rect { x: 0, y: 0, width: 40, height: 60 }, gap: 5)

fn nearest(x: Int, y: Int) -> Size? { nearest_key(keys, Point { x, y }) }

test "a touch in a gap goes to the closer key, and a tie to the earlier" {
  expect nearest(each(39, 40, 41, 42), 30) == 0
  expect nearest(each(43, 44, 45), 30) == 1
}

test "a key reaches half of its shorter side beyond its edges" {
  expect nearest(-20, 30) == 0 and nearest(-21, 30) is none
  expect nearest(149, 30) == 2 and nearest(150, 30) is none
  expect nearest(60, -20) == 1 and nearest(60, -21) is none
  expect nearest(60, 79) == 1 and nearest(60, 80) is none
}

test "a small key keeps its pixels beside a large one" {
  small = Key { rect: Rect { x: 0, y: 0, width: 4, height: 4 }, action: :character(".") }
  large = Key { rect: Rect { x: 4, y: 0, width: 400, height: 100 }, action: :space }
  expect nearest_key([large, small], Point { x: 3, y: 3 }) == 1
}

expect nearest_key([], Point { x: 0, y: 0 }) is none
