// A key only gives an accent that its finger has moved to.

part of keyboard

// What `touch` claims.

// A character key only types an accent if its finger has gone for one since the long press began.
spec fn Keyboard.needs_move_for_accent(
  self,
  before: Keyboard,
  touch: Touch,
  edits: [Edit],
) -> Bool {
  if before.press is some(pressed) and pressed.key.action is :character(own) {
    is_moved = touch.finger == pressed.finger and touch.phase is :move | :up
    if pressed.gesture is not :choosing(_)
        and not (is_moved and pressed.would_choose(touch.at, touch.time)) {
      @press?.gesture is not :choosing(_)
        and if touch.phase is :down or not before.is_slide_of(touch.finger) {
          every index, change in edits {
            (index == 0 and before.slide is some(sliding) and is_on_symbol(sliding))
              or (change is :insert(typed) and (typed == own or pressed.key.text(true) == typed))
          }
        }
    }
  }
}

// After such a move, it's the cell that's closest to the finger.
spec fn Keyboard.picks_closest_accent(self, before: Keyboard, touch: Touch, edits: [Edit]) -> Bool {
  if touch.phase is :move | :up
      and before.press is some(pressed)
      and pressed.finger == touch.finger
      and pressed.strip() is some(strip)
      and pressed.would_choose(touch.at, touch.time) {
    if touch.phase is :up {
      edits.size == 1 and edits[0] is :insert(typed) and strip.is_closest(typed, touch.at.x)
    } else {
      edits.is_empty()
        and @press?.gesture is :choosing(moved)
        and identical(moved.cells, strip.cells)
        and moved.follows(touch.at.x)
    }
  }
}

// What `tick` claims.

// A strip that's due opens, with the key's own character and all of its accents. A key that loses
// shift to a slide may be left with none.
spec fn Keyboard.opens_due_strip(self, before: Keyboard, now: Duration) -> Bool {
  if before.press is some(pressed)
      and pressed.key.action is :character(_)
      and pressed.gesture is :tap
      and now >= pressed.long_at {
    choices = @layout.choices(pressed.key, @press_casing().shifts(pressed.key))
    if pressed.deadline is not none and (choices.size > 1 or not before.would_use_up_shift()) {
      @press?.strip() is some(strip)
        and strip.cells.size == choices.size
        and every index, cell in strip.cells { cell.text == choices[index] }
    }
  }
}
