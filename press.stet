// Follows one finger, from when it lands on a key until it lifts.

import ./aim
import ./geometry { Point }
import ./layout { Edit, Key }

// What a press has turned into. Each starts as a tap.
pub type Gesture =
  | tap
  // The finger has slid from a layer key, and is over this key or over none that types.
  | layer_slide(Key?)

pub type Press {
  pub readonly finger: Int,
  pub readonly key: Key,
  pub readonly is_shifted: Bool,
  pub readonly gesture: Gesture = :tap,
  landed: Point,
}

pub fn Press.new(finger: Int, take key: Key, landed: Point, is_shifted: Bool) -> Press {
  Press { finger, key, is_shifted, landed }
}

// `keys` are those of the layer that's showing.
pub fn Press.move(edit self, to: Point, keys: [Key]) {
  if @key.action is :layer(_) { @slide_from_layer_key(to, keys) }
}

fn Press.slide_from_layer_key(edit self, to: Point, keys: [Key]) {
  target = typing_key_at(keys, to)
  has_left = not @key.rect.has(to) and @is_deliberate(@landed, to)
  if @gesture is :layer_slide(_) or (has_left and target is not none) {
    @gesture = :layer_slide(target)
  }
}

// A slide can't end on a command, or overshooting a symbol could submit a form.
fn typing_key_at(keys: [Key], point: Point) -> Key? {
  key = keys[try aim.nearest_key(keys, point)]
  if key.action is :character(_) | :space { key } else { none }
}

// A finger that means to stay still can wobble by a quarter of the key's shorter side.
fn Press.is_deliberate(self, from: Point, to: Point) -> Bool {
  4 * max((to.x - from.x).abs(), (to.y - from.y).abs()) > @key.rect.shorter_side()
}

// Returns what the finger would type if it lifted now.
pub fn Press.outcome(self) -> Edit? {
  match @gesture {
    :tap => {
      if @key.action is :command(command) { return command }
      :insert(try @key.text(@is_shifted))
    }
    :layer_slide(target) => :insert(try (try target).text(@is_shifted))
  }
}
