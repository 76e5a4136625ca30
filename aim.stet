// Decides which key a finger meant.

import ./geometry { Point }
import ./layout { Key }

// A touch can miss a key by up to half of the key's shorter side.
fn is_in_reach(key: Key, point: Point) -> Bool {
  key.rect.distance_to(point) <= key.rect.shorter_side() / 2
}

// Finds the key under a point, or else the closest one in reach. A tie goes to the earlier key.
pub fn nearest_key(keys: [Key], point: Point) -> Size? {
  var nearest: Size? = none, shortest = 0
  for index, key in keys {
    distance = key.rect.distance_to(point)
    if is_in_reach(key, point) and (nearest is none or distance < shortest) {
      nearest = index
      shortest = distance
    }
  }

  nearest
}
