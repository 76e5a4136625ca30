// Decides which key a finger meant, in one of three ways: by the keys' drawn edges alone, by pair
// counts, or by a field's entries. `Keyboard.guide` says which applies.

import ./casing { Casing }
import ./entries { Entries }
import ./geometry { Point }
import ./layout { Key, are_apart }
import ./pairs { Pairs }

// A touch can miss a key by up to half of the key's shorter side.
pub fn is_in_reach(key: Key, point: Point) -> Bool {
  key.rect.distance_to(point) <= key.rect.shorter_side() / 2
}

// Finds the key under a point, or else the closest one in reach. A tie goes to the earlier key.
pub fn nearest_key(keys: [Key], point: Point) -> Size? {
  claim (result is none) == every key in keys { not is_in_reach(key, point) }
  claim if result is some(found) {
    found < keys.size and is_in_reach(keys[found], point) and every key in keys {
      if is_in_reach(key, point) {
        keys[found].rect.distance_to(point) <= key.rect.distance_to(point)
      }
    }
  }

  claim if are_apart(keys) {
    every index, key in keys {
      if key.rect.has(point) { result == index }
    }
  }

  var nearest: Size? = none, shortest = 0
  for index, key in keys {
    invariant if nearest is some(found) {
      found < index
        and is_in_reach(keys[found], point)
        and shortest == keys[found].rect.distance_to(point)
    }

    invariant every earlier in keys[..index] {
      if is_in_reach(earlier, point) {
        nearest is not none and shortest <= earlier.rect.distance_to(point)
      }
    }

    distance = key.rect.distance_to(point)
    if is_in_reach(key, point) and (nearest is none or distance < shortest) {
      nearest = index
      shortest = distance
    }
  }

  nearest
}

// Finds the key that a touch meant, given the character before the caret. It's the nearest key,
// unless the touch is at the edge of a letter and a likelier letter is close enough.
pub fn guess_by_pairs(
  keys: [Key],
  point: Point,
  pairs: Pairs,
  previous: Char,
  casing: Casing,
) -> Size? {
  claim (result is none) == (nearest_key(keys, point) is none)
  claim if result is some(found) { found < keys.size and is_in_reach(keys[found], point) }

  // The counts never matter in a central area.
  claim if are_apart(keys) {
    every index, key in keys {
      if key.rect.has_in_center(point) { result == index }
    }
  }

  // A guess only swaps a letter for a likelier letter.
  claim if result is some(found)
      and nearest_key(keys, point) is some(closest)
      and found != closest {
    is_likelier(keys[found], keys[closest], pairs, previous, casing)
  }

  nearest = try nearest_key(keys, point)
  if keys[nearest].rect.has_in_center(point) { return nearest }
  nearest_count = likelihood(keys[nearest], pairs, previous, casing) else return nearest

  var best = nearest, lowest = cost(keys[nearest], point, nearest_count)
  for index, key in keys {
    if not is_in_reach(key, point) { continue }
    count = likelihood(key, pairs, previous, casing) else continue
    key_cost = cost(key, point, count)
    if count > nearest_count and key_cost < lowest {
      best = index
      lowest = key_cost
    }
  }

  best
}

// Both keys are letters, and the guess follows the previous character more often.
pub spec fn is_likelier(
  guess: Key,
  drawn: Key,
  pairs: Pairs,
  previous: Char,
  casing: Casing,
) -> Bool {
  casing.letter(guess) is some(guessed_letter)
    and casing.letter(drawn) is some(drawn_letter)
    and pairs.count(previous, guessed_letter) > pairs.count(previous, drawn_letter)
}

// Returns none for a key that isn't a letter, which neither takes touches nor gives them up.
fn likelihood(key: Key, pairs: Pairs, previous: Char, casing: Casing) -> Int? {
  pairs.count(previous, try casing.letter(key))
}

// Two letters share the strip between their central areas in proportion to the square roots of
// their counts, so one that's 4 times as likely gets two thirds of it. Adding 1 leaves some of it
// to a pair that was never seen.
fn cost(key: Key, point: Point, count: Int) -> F64 {
  key.rect.remoteness(point) / (F64(count) + 1.0).sqrt()
}

// Finds the key that a touch meant in a field with entries. It's the nearest key, unless the touch
// is at the edge of a dimmed letter. `waiting` is the text that an earlier finger has yet to type.
pub fn guess_by_entries(
  keys: [Key],
  point: Point,
  entries: Entries,
  waiting: Str,
  casing: Casing,
) -> Size? {
  claim (result is none) == (nearest_key(keys, point) is none)
  claim if result is some(found) { found < keys.size and is_in_reach(keys[found], point) }

  // Dimming never matters in a central area.
  claim if are_apart(keys) {
    every index, key in keys {
      if key.rect.has_in_center(point) { result == index }
    }
  }

  // A key that isn't dimmed keeps all of its touches.
  claim if result is some(found)
      and nearest_key(keys, point) is some(closest)
      and found != closest {
    is_brighter(keys[found], keys[closest], entries, casing)
  }

  nearest = try nearest_key(keys, point)
  drawn = keys[nearest]
  if drawn.rect.has_in_center(point) or not gives_way(drawn, entries, waiting, casing) {
    return nearest
  }

  var best = nearest, shortest: Int? = none
  for index, key in keys {
    if not is_in_reach(key, point) or not is_bright_letter(key, entries, casing) { continue }
    distance = key.rect.distance_to(point)
    if shortest is some(least) and least <= distance { continue }
    best = index
    shortest = distance
  }

  best
}

// Both keys are letters, and only the drawn one is dimmed.
pub spec fn is_brighter(guess: Key, drawn: Key, entries: Entries, casing: Casing) -> Bool {
  opaque
  casing.letter(guess) is not none
    and casing.letter(drawn) is not none
    and entries.dims(drawn, casing)
    and not entries.dims(guess, casing)
}

// A letter that would follow the waiting text is an entry's next one, though it's still dimmed.
fn gives_way(key: Key, entries: Entries, waiting: Str, casing: Casing) -> Bool {
  casing.letter(key) is not none
    and entries.dims(key, casing)
    and casing.text(key) is some(typed)
    and not entries.allows(waiting + typed)
}

fn is_bright_letter(key: Key, entries: Entries, casing: Casing) -> Bool {
  casing.letter(key) is not none and not entries.dims(key, casing)
}
