// A slide along the space bar only moves the caret.

part of keyboard

// What `touch` claims.

// A finger on the space bar starts to move the caret its way after half of the shorter side.
spec fn Keyboard.starts_moving_caret(self, before: Keyboard, touch: Touch, edits: [Edit]) -> Bool {
  if touch.phase is :move | :up
      and before.press is some(pressed)
      and pressed.finger == touch.finger
      and pressed.key.action is :space
      and pressed.gesture is :tap
      and is_far_along_bar(pressed.key, pressed.landed, touch.at) {
    edits.size == before.symbol_count() + 1
      and edits.last() is some(:move_caret(count))
      and count.sign() == (touch.at.x - pressed.landed.x).sign()
      and (@is_moving_caret() or @newest() is none)
  }
}

// Once a finger has started to move the caret, that's all that it does.
spec fn Keyboard.only_moves_caret(self, before: Keyboard, touch: Touch, edits: [Edit]) -> Bool {
  if touch.phase is not :down and before.is_moving_caret() {
    edits.all(change => change is :move_caret(_)) and (@is_moving_caret() or @newest() is none)
  }
}

// Terms.

// A finger that landed on the space bar has gone half of the bar's shorter side along it.
fn is_far_along_bar(bar: Key, landed: Point, at: Point) -> Bool {
  2 * (at.x - landed.x).abs() >= bar.rect.shorter_side()
}

internal spec fn Keyboard.is_moving_caret(self) -> Bool {
  @press is some(pressed)
    and pressed.key.action is :space
    and pressed.gesture is :caret_slide(_)
    and not @has_slide()
}
