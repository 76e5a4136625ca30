// A tap types its key.

part of keyboard

// What `touch` claims.

// A landing in a key's central area types the press before it, and starts a tap on that key.
spec fn Keyboard.starts_central_tap(self, before: Keyboard, touch: Touch, edits: [Edit]) -> Bool {
  if touch.phase is :down and not before.is_holding_layer(touch.finger) {
    every key in before.keys() {
      if key.rect.has_in_center(touch.at) {
        @has_made_way(before, touch.finger, edits) and @has_landed(before, touch, key)
      }
    }
  }
}

// A tap that stays still is typed when it lifts, even if its accents have opened.
spec fn Keyboard.types_still_tap(self, before: Keyboard, touch: Touch, edits: [Edit]) -> Bool {
  if touch.phase is :up
      and before.press is some(pressed)
      and pressed.is_still(touch.finger, touch.at) {
    before.is_pending(edits) and @newest() is none
  }
}

// One that wobbles is still a tap, and types the same.
spec fn Keyboard.types_wobbling_tap(self, before: Keyboard, touch: Touch, edits: [Edit]) -> Bool {
  every contact: Contact {
    if before.is_in_tap(contact)
        and touch.finger == contact.finger
        and contact.may_reach(touch.at)
        and contact.may_last(touch.time) {
      if touch.phase is :move {
        @has_only_slid(before, edits) and @is_in_tap(contact) and @follows_slide(before)
      } else if touch.phase is :up {
        before.is_pending(edits) and @newest() is none
      }
    }
  }
}

// A finger that only wobbles on a layer key is still a tap too, and types nothing.
spec fn Keyboard.lets_layer_tap_wobble(
  self,
  before: Keyboard,
  touch: Touch,
  edits: [Edit],
) -> Bool {
  if not before.has_slid() and not before.may_start_slide(touch) {
    not @has_slid()
      and if touch.phase is not :down and before.is_slide_of(touch.finger) { edits.is_empty() }
  }
}

// Terms.

internal fn Keyboard.has_press(self) -> Bool { @press is not none }

// Returns the key that this finger has a press on.
internal fn Keyboard.key_under(self, finger: Int) -> Key? {
  if @is_pressing(finger) { @press?.key } else { none }
}

spec fn Keyboard.newest(self) -> Press? { @press else @slide }

// No press has started or ended, and any that there is has only had time pass or its shift change.
spec fn Keyboard.keeps_press(self, before: Keyboard, now: Duration) -> Bool {
  earlier = before.press else return @press is none
  @press is some(pressed) and pressed.continues(earlier, now)
}

// The newest press is one that this touch has just started.
internal spec fn Keyboard.has_fresh_press(self, before: Keyboard, touch: Touch) -> Bool {
  @newest() is some(pressed)
    and pressed.is_still(touch.finger, touch.at)
    and pressed.long_at == @long_at(touch.time)
    and pressed.key.action is not :shift
    and (pressed.casing == @casing() or @has_gone_back(before))
    and @shifter.first_tap() is none
}

// This is the keyboard just after a touch has landed on a key.
internal spec fn Keyboard.has_landed(self, before: Keyboard, touch: Touch, key: Key) -> Bool {
  if key.action is :shift { return @is_holding_shift(touch.finger) and @newest() is none }
  pressed = @newest() else return false
  if pressed.key != key or not @has_fresh_press(before, touch) { return false }
  if not before.may_shift_next() and (@is_shift_on() or pressed.has_shift()) { return false }
  if key.action is :layer(name) {
    return @layout.find_layer(name) == @layer_index()
      and @way_back() == before.layer_index()
      and (before.is_holding_layer(touch.finger) or @switcher.is_newest(touch.finger))
  }

  (identical(@layer(), before.layer()) or @has_gone_back(before))
    and pressed.casing == (if before.layer().has_shift_key() { @shifter.casing() } else { :plain })
    and every holder: Int {
      if holder != touch.finger
          and before.is_holding_shift(holder)
          and before.layer().has_shift_key() {
        pressed.casing is :shifted
      }
    }
    and @switcher.is_released() == before.switcher.is_released()
}

// A finger that has landed on a key. A quick one lifts before it's a long press.
internal data Contact { finger: Int, key: Key, at: Point, long_at: Duration, is_quick: Bool }

// Returns the finger that this landing has put on a key.
internal fn Keyboard.contact(self, landing: Touch, key: Key, is_quick: Bool) -> Contact {
  Contact { finger: landing.finger, key, at: landing.at, long_at: @long_at(landing.time), is_quick }
}

// When a touch that lands at this time becomes a long press.
internal fn Keyboard.long_at(self, landed: Duration) -> Duration { landed + @settings.long_press }

// Says whether the touch is still a tap if its finger goes to this point.
internal fn Contact.may_reach(self, point: Point) -> Bool {
  side = @key.rect.shorter_side()
  distance = max((point.x - @at.x).abs(), (point.y - @at.y).abs())
  match @key.action {
    :character(_) => @is_quick or 8 * distance <= side
    :space => not is_far_along_bar(@key, @at, point)
    :layer(_) => @key.rect.has(point) or 4 * distance <= side
    :command(_) | :shift => true
  }
}

// Says whether it's still a tap after a touch at this time.
internal fn Contact.may_last(self, now: Duration) -> Bool { now < @long_at or not @is_quick }

// Says whether it is after a tick, which can also repeat its key.
internal fn Contact.may_wait(self, now: Duration) -> Bool {
  now < @long_at or not (@is_quick or @key.action is :command(:backspace | :move_caret(_)))
}

// The press is this finger's, and so far it's a tap. A finger on a layer key has a slide instead.
internal spec fn Keyboard.is_in_tap(self, contact: Contact) -> Bool {
  pressed = @press else return false
  pressed.finger == contact.finger
    and pressed.key == contact.key
    and pressed.landed == contact.at
    and pressed.long_at == contact.long_at
    and contact.may_reach(pressed.latest)
    and (pressed.gesture is :tap
      or (pressed.gesture is :strip_opened(_, from)
        and contact.may_reach(from)
        and not contact.is_quick))
}

// The press hasn't gained shift. Shift and the layer are as they were, if no finger was on them.
internal spec fn Keyboard.is_undisturbed(self, before: Keyboard) -> Bool {
  (before.is_press_shifted() or not @is_press_shifted())
    and @keeps_field(before)
    and if before.is_shift_released() and before.is_layer_released() and not before.has_slide() {
      @is_shift_released()
        and @is_layer_released()
        and @layer_index() == before.layer_index()
        and @chosen_shift() == before.chosen_shift()
        and @press_casing() == before.press_casing()
    }
}
