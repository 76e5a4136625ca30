// The terms that the claims about a Keyboard use, here and in proved.stet and its parts.

part of keyboard

// A finger that has landed on a key. A quick one lifts before it's a long press.
internal data Contact { finger: Int, key: Key, at: Point, long_at: Duration, is_quick: Bool }

// Says whether the touch is still a tap if its finger goes to this point.
internal fn Contact.may_reach(self, point: Point) -> Bool {
  side = @key.rect.shorter_side()
  across = (point.x - @at.x).abs()
  distance = max(across, (point.y - @at.y).abs())
  match @key.action {
    :character(_) => @is_quick or 8 * distance <= side
    :space => 2 * across < side
    :layer(_) => @key.rect.has(point) or 4 * distance <= side
    :command(_) | :shift => true
  }
}

// Says whether it's still a tap after a touch at this time.
internal fn Contact.may_last(self, now: Duration) -> Bool { now < @long_at or not @is_quick }

// Says whether it is after a tick, which can also repeat its key.
internal fn Contact.may_wait(self, now: Duration) -> Bool {
  now < @long_at or not (@is_quick or @key.action is :command(:backspace | :move_caret(_)))
}

// The press is this finger's, and so far it's a tap.
internal spec fn Keyboard.is_in_tap(self, contact: Contact) -> Bool {
  pressed = @press else return false
  pressed.finger == contact.finger
    and pressed.key == contact.key
    and pressed.landed == contact.at
    and pressed.long_at == contact.long_at
    and contact.may_reach(pressed.latest)
    and (pressed.gesture is :tap
      or (pressed.gesture is :strip_opened(_, from)
        and contact.may_reach(from)
        and not contact.is_quick))
}

// When a touch that lands at this time becomes a long press.
internal fn Keyboard.long_at(self, landed: Duration) -> Duration { landed + @settings.long_press }

// These are the edits that finishing the press would make.
internal spec fn Keyboard.is_pending(self, edits: [Edit]) -> Bool {
  if @press is some(pressed) and pressed.outcome() is some(outcome) {
    edits.size == 1 and edits[0] == outcome
  } else {
    edits.is_empty()
  }
}

// These are the edits that it would make once this finger's tap had turned shift off.
spec fn Keyboard.is_pending_after_shift_tap(self, finger: Int, edits: [Edit]) -> Bool {
  @is_holding_shift(finger)
    and @press is some(pressed)
    and pressed.current_key() is some(key)
    and edits.size == 1
    and edits[0] is :insert(typed)
    and key.text(false) == typed
}

// No press has started or ended, and any that there is has only had time pass or its shift change.
spec fn Keyboard.keeps_press(self, before: Keyboard, now: Duration) -> Bool {
  earlier = before.press else return @press is none
  @press is some(pressed) and pressed.continues(earlier, now)
}

spec fn Keyboard.is_repeat_due(self, now: Duration) -> Bool {
  @press is some(pressed)
    and can_repeat(pressed.key)
    and pressed.deadline is some(deadline)
    and now >= deadline
}

// The press has the shift that it had, unless the last finger on shift has taken it away.
internal spec fn Keyboard.keeps_press_shift(self, before: Keyboard) -> Bool {
  @is_press_shifted() == before.is_press_shifted()
    or (not before.is_shift_released() and @is_shift_released() and not @is_press_shifted())
}

// The press hasn't gained shift. Shift and the layer are as they were, if no finger was on them.
internal spec fn Keyboard.is_undisturbed(self, before: Keyboard) -> Bool {
  (before.is_press_shifted() or not @is_press_shifted())
    and if before.is_shift_released() and before.is_layer_released() {
      @is_shift_released()
        and @is_layer_released()
        and @layer_index() == before.layer_index()
        and @shift_state() == before.shift_state()
        and @is_press_shifted() == before.is_press_shifted()
    }
}

// The press is one that this touch has just started.
internal spec fn Keyboard.has_fresh_press(self, touch: Touch) -> Bool {
  @press is some(pressed)
    and pressed.is_still(touch.finger, touch.at)
    and pressed.long_at == @long_at(touch.time)
    and pressed.key.action is not :shift
    and pressed.is_shifted == @is_shifted()
    and @shifter.first_tap_time() is none
}

// This is the keyboard just after a touch has landed on a key.
internal spec fn Keyboard.has_landed(self, before: Keyboard, touch: Touch, key: Key) -> Bool {
  if key.action is :shift { return @is_holding_shift(touch.finger) and @press is none }
  pressed = @press else return false
  if pressed.key != key or not @has_fresh_press(touch) { return false }
  if not before.is_shift_on() and (@is_shift_on() or pressed.is_shifted) { return false }
  if key.action is :layer(name) {
    return @layout.find_layer(name) == @layer_index()
      and @way_back() == before.layer_index()
      and (before.is_holding_layer(touch.finger) or @switcher.is_newest(touch.finger))
  }

  identical(@layer(), before.layer())
    and every holder: Int {
      if holder != touch.finger and before.is_holding_shift(holder) and @layer().has_shift_key() {
        pressed.is_shifted
      }
    }
    and @switcher.is_released() == before.switcher.is_released()
}

// A touch has landed on a letter in its reach, which is likelier than the closest one.
spec fn Keyboard.has_guessed(self, before: Keyboard, touch: Touch, closest: Key) -> Bool {
  pressed = @press else return false
  @favors_likely_letters
    and @has_landed(before, touch, pressed.key)
    and before.keys().has(pressed.key)
    and aim.is_in_reach(pressed.key, touch.at)
    and @context is :after(previous)
    and aim.is_likelier(pressed.key, closest, @pairs, previous, pressed.is_shifted)
}

// The character before the caret is the one that this edit leaves there, if it tells.
spec fn Keyboard.knows_of(self, change: Edit) -> Bool {
  match change {
    :insert(text) => @context == :after(last_character(text))
    :enter => @context is :after(' ')
    :backspace => @context is :correcting
    :move_caret(_) | :custom(_) => @context is :unknown
  }
}

internal spec fn Keyboard.is_tapping(
  self,
  finger: Int,
  at: Point,
  key: Key,
  may_be_shifted: Bool,
) -> Bool {
  @press is some(pressed)
    and pressed.key == key
    and pressed.is_still(finger, at)
    and if not may_be_shifted { not pressed.is_shifted }
}

internal spec fn Keyboard.is_moving_caret(self) -> Bool {
  @press is some(pressed) and pressed.key.action is :space and pressed.gesture is :caret_slide(_)
}

// This finger landed on a layer key, and no other has landed since.
internal spec fn Keyboard.is_sliding(self, finger: Int) -> Bool {
  @press is some(pressed)
    and pressed.finger == finger
    and pressed.key.action is :layer(_)
    and @switcher.is_newest(finger)
}

// It's still doing so, on the same layer.
internal spec fn Keyboard.keeps_sliding(self, before: Keyboard, finger: Int) -> Bool {
  @is_sliding(finger)
    and before.press is some(earlier)
    and @has_landed_at(earlier.key, earlier.landed)
    and @layer_index() == before.layer_index()
    and (earlier.is_shifted or @is_unshifted())
}

internal spec fn Keyboard.has_landed_at(self, key: Key, at: Point) -> Bool {
  @press is some(pressed) and pressed.key == key and pressed.landed == at
}

internal spec fn Keyboard.way_back(self) -> Size? { @switcher.way_back() }

internal spec fn Keyboard.has_key(self, layer_name: Str, key: Key) -> Bool {
  @layout.find_layer(layer_name) is some(index) and @layout.layers[index].keys.has(key)
}

internal spec fn Keyboard.is_unshifted(self) -> Bool {
  @press is some(pressed) and not pressed.is_shifted
}

internal spec fn Keyboard.is_press_shifted(self) -> Bool { @press?.is_shifted == true }
internal fn Keyboard.has_press(self) -> Bool { @press is not none }

// Returns the key that this finger has a press on.
internal fn Keyboard.key_under(self, finger: Int) -> Key? {
  if @is_pressing(finger) { @press?.key } else { none }
}

internal spec fn Keyboard.layer_index(self) -> Size { @switcher.current }

// No finger is on a key.
internal spec fn Keyboard.is_idle(self) -> Bool {
  @press is none and @shifter.is_released() and @switcher.is_released()
}

internal spec fn Keyboard.is_holding_layer(self, finger: Int) -> Bool {
  @switcher.is_held_by(finger)
}

internal spec fn Keyboard.leads_back(self, finger: Int, layer: Size) -> Bool {
  @switcher.leads_back(finger, layer)
}

internal spec fn Keyboard.is_layer_temporary(self) -> Bool { @switcher.is_temporary() }
internal spec fn Keyboard.is_layer_released(self) -> Bool { @switcher.is_released() }

internal spec fn Keyboard.is_holding_shift(self, finger: Int) -> Bool {
  @shifter.is_held_by(finger)
}

internal spec fn Keyboard.is_shift_on(self) -> Bool { @shifter.is_on() }
internal spec fn Keyboard.shift_state(self) -> Shift { @shifter.state() }
internal spec fn Keyboard.is_shift_released(self) -> Bool { @shifter.is_released() }
internal spec fn Keyboard.first_shift_tap(self) -> Duration? { @shifter.first_tap_time() }

// Nothing is left of any earlier touch.
spec fn Keyboard.starts_with(self, state: Shift) -> Bool {
  @is_idle() and @shift_state() == state and @first_shift_tap() is none and @context is :after(' ')
}

// Shift is as it was, except that shifted text has used up one-time shift.
internal spec fn Keyboard.keeps_shift(self, before: Keyboard, edits: [Edit]) -> Bool {
  if before.shift_state() is :once
      and before.is_press_shifted()
      and edits.first() is some(:insert(_)) {
    @shift_state() is :off
  } else {
    @shift_state() == before.shift_state()
  }
}

// Shift is as a tap that landed at this time should leave it.
internal spec fn Keyboard.has_tapped_shift(self, before: Keyboard, landed: Duration) -> Bool {
  if before.shift_state() is :locked {
    return @shift_state() is :off and @first_shift_tap() is none
  }

  if before.first_shift_tap() is some(first) and 0s <= landed - first <= @settings.double_tap {
    return @shift_state() is :locked
  }

  @first_shift_tap() == landed
    and @shift_state() == if before.shift_state() is :off { :once } else { :off }
}

internal proof fn Keyboard.has_shift_holder(self) {
  claim @is_shift_released() or any finger: Int { @is_holding_shift(finger) }

  @shifter.has_holder()
}
