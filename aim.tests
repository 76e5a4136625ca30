import ./geometry { Rect }

// The keys cover x from 0 to 39, 45 to 84 and 90 to 129.
const keys: List<Key> = Key.row("ghj", Rect { x: 0, y: 0, width: 40, height: 60 }, gap: 5)

fn nearest(x: Int, y: Int) -> Size? { nearest_key(keys, Point { x, y }) }

test "a touch in a gap goes to the closer key, and a tie to the earlier" {
  expect nearest(each(39, 40, 41, 42), 30) == 0
  expect nearest(each(43, 44, 45), 30) == 1
}

test "a key reaches half of its shorter side beyond its edges" {
  expect nearest(-20, 30) == 0 and nearest(-21, 30) is none
  expect nearest(149, 30) == 2 and nearest(150, 30) is none
  expect nearest(60, -20) == 1 and nearest(60, -21) is none
  expect nearest(60, 79) == 1 and nearest(60, 80) is none
}

test "a small key keeps its pixels beside a large one" {
  small = Key { rect: Rect { x: 0, y: 0, width: 4, height: 4 }, action: :character(".") }
  large = Key { rect: Rect { x: 4, y: 0, width: 400, height: 100 }, action: :space }
  expect nearest_key([large, small], Point { x: 3, y: 3 }) == 1
}

expect nearest_key([], Point { x: 0, y: 0 }) is none

// Returns the first x that types h and not g, after a t.
fn boundary(g_count: Size, h_count: Size) -> Int {
  pairs = Pairs(Map.of_pairs([("tg", g_count), ("th", h_count)]))
  var x = 0
  while guess_by_pairs(keys, Point { x, y: 30 }, pairs, 't', :plain) == 0 { x += 1 }
  x
}

// The central area of g ends at 29, and that of h starts at 55.
test "the boundary moves toward the less likely letter, and stops at its central area" {
  expect boundary(0, 0) == 43 and boundary(500, 500) == 43
  expect boundary(99, 399) == 38 and boundary(399, 99) == 47
  expect boundary(9, 999) == 32
  expect boundary(0, 1 << 56) == 30 and boundary(1 << 56, 0) == 55
}

test "equally likely letters in staggered rows keep their drawn edges" {
  rows = keys + Key.row("bn", Rect { x: 22, y: 60, width: 40, height: 60 }, gap: 5)
  pairs = Pairs(Map.of(["tg", "th", "tj", "tb", "tn"], pair => (Text(pair), Size(7))))
  for x in 0..130 {
    for y in 0..120 {
      point = Point { x, y }
      expect guess_by_pairs(rows, point, pairs, 't', :plain) == nearest_key(rows, point)
    }
  }
}

test "a likely letter takes touches from the row below, but not from beyond its reach" {
  rows = keys + Key.row("bnm", Rect { x: 0, y: 60, width: 40, height: 60 }, gap: 5)
  pairs = Pairs(Map.of_pairs([("tg", 1 << 56)]))
  expect guess_by_pairs(rows, Point { x: 20, y: 70 }, pairs, 't', :plain) == 0
  expect guess_by_pairs(rows, Point { x: 20, y: 115 }, pairs, 't', :plain) == 3
  expect guess_by_pairs(rows, Point { x: 82, y: 30 }, pairs, 't', :plain) == 1
}

test "a wide key reaches half of its height" {
  bar = Key { rect: Rect { x: 0, y: 0, width: 400, height: 60 }, action: :space }
  expect nearest_key([bar], Point { x: 200, y: -30 }) == 0
  expect nearest_key([bar], Point { x: 200, y: -31 }) is none
}
