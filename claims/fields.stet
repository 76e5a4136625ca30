// A field starts afresh, and keeps what it asked for until the next one.

part of keyboard

// No finger is on a key.
internal spec fn Keyboard.is_idle(self) -> Bool {
  @press is none and @slide is none and @shifter.is_released() and @switcher.is_released()
}

// Nothing is left of any earlier touch.
spec fn Keyboard.starts_with(self, state: Shift) -> Bool {
  @is_idle() and @chosen_shift() == state and @first_shift_tap() is none and @context is :after(' ')
}

internal spec fn Keyboard.has_capitals(self) -> Bool {
  @draft is some(followed) and followed.capitals is not :off
}

internal spec fn Keyboard.keeps_field(self, before: Keyboard) -> Bool {
  @has_capitals() == before.has_capitals() and @home == before.home
}
