// A slide along the space bar only moves the caret.

part of keyboard

// A finger that landed on the space bar has gone half of the bar's shorter side along it.
fn is_far_along_bar(bar: Key, landed: Point, at: Point) -> Bool {
  2 * (at.x - landed.x).abs() >= bar.rect.shorter_side()
}

internal spec fn Keyboard.is_moving_caret(self) -> Bool {
  @press is some(pressed)
    and pressed.key.action is :space
    and pressed.gesture is :caret_slide(_)
    and not @has_slide()
}
