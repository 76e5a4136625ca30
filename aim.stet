// Decides which key a finger meant.

import ./geometry { Point }
import ./layout { Key }
import ./pairs { Pairs }

// A touch can miss a key by up to half of the key's shorter side.
fn is_in_reach(key: Key, point: Point) -> Bool {
  key.rect.distance_to(point) <= key.rect.shorter_side() / 2
}

// Finds the key under a point, or else the closest one in reach. A tie goes to the earlier key.
pub fn nearest_key(keys: [Key], point: Point) -> Size? {
  var nearest: Size? = none, shortest = 0
  for index, key in keys {
    distance = key.rect.distance_to(point)
    if is_in_reach(key, point) and (nearest is none or distance < shortest) {
      nearest = index
      shortest = distance
    }
  }

  nearest
}

// Finds the key that a touch meant, given the character before the caret if that's known. It's the
// nearest key, unless the touch is at the edge of a letter and a likelier letter is close enough.
pub fn intended_key(keys: [Key], point: Point, pairs: Pairs, previous: Char?) -> Size? {
  nearest = try nearest_key(keys, point)
  if keys[nearest].rect.has_in_center(point) { return nearest }
  before = previous else return nearest
  nearest_count = likelihood(keys[nearest], pairs, before) else return nearest

  var best = nearest, lowest = cost(keys[nearest], point, nearest_count)
  for index, key in keys {
    if not is_in_reach(key, point) { continue }
    count = likelihood(key, pairs, before) else continue
    key_cost = cost(key, point, count)
    if count > nearest_count and key_cost < lowest {
      best = index
      lowest = key_cost
    }
  }

  best
}

// Returns none for a key that isn't a letter, which neither takes touches nor gives them up.
fn likelihood(key: Key, pairs: Pairs, before: Char) -> Int? {
  pairs.count(before, try key.letter())
}

// Two letters share the strip between their central areas in proportion to the square roots of
// their counts, so one that's 4 times as likely gets two thirds of it. Adding 1 leaves some of it
// to a pair that was never seen.
fn cost(key: Key, point: Point, count: Int) -> F64 {
  key.rect.remoteness(point) / (F64(count) + 1.0).sqrt()
}
