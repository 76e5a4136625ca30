// One tap on shift gives one capital, and held or locked shift stays on.

part of keyboard

// What `touch` claims.

// A tap on shift takes effect as it lands, and stays that way if no other key is pressed.
spec fn Keyboard.applies_shift_tap(self, before: Keyboard, touch: Touch) -> Bool {
  if before.newest() is none {
    if touch.phase is :down {
      if before.is_shift_released() and @is_holding_shift(touch.finger) {
        @has_tapped_shift(before, :down(touch.finger, touch.time))
          and @shift_state() == @chosen_shift()
      }
    } else if touch.phase is not :cancel or not before.is_holding_shift(touch.finger) {
      @has_shift_of(before)
        and @first_shift_tap()
          == if touch.phase is :up {
            before.shifter.first_tap_after(touch.finger)
          } else {
            before.first_shift_tap()
          }
    }
  }
}

// With no finger on shift, what was chosen only changes when text uses it up.
spec fn Keyboard.keeps_shift_for_text(self, before: Keyboard, touch: Touch, edits: [Edit]) -> Bool {
  if before.is_shift_released() and not @is_holding_shift(touch.finger) {
    @is_shift_released() and @keeps_shift(before, edits)
  }
}

// Then no key that's still down has it, so one tap on shift gives one capital.
spec fn Keyboard.gives_one_capital(self, before: Keyboard) -> Bool {
  if before.is_shift_released() and before.is_shift_on_by_choice() and not @is_shift_on() {
    not @is_press_shifted() and not @is_slide_shifted()
  }
}

// A finger stays on shift wherever it goes, and whatever the others do.
spec fn Keyboard.keeps_shift_held(self, before: Keyboard, touch: Touch) -> Bool {
  every holder: Int {
    if (holder != touch.finger or touch.phase is :move) and before.is_holding_shift(holder) {
      @is_holding_shift(holder)
    }
  }
}

// Only a landing puts a finger on shift, and a lift or a cancel takes it off.
spec fn Keyboard.adds_no_shift_hold(self, before: Keyboard, touch: Touch) -> Bool {
  every holder: Int {
    if @is_holding_shift(holder) {
      (before.is_holding_shift(holder) and (holder != touch.finger or touch.phase is :move))
        or (holder == touch.finger and touch.phase is :down)
    }
  }
}

// Only a landing or a cancel can unlock shift.
spec fn Keyboard.keeps_shift_locked(self, before: Keyboard, touch: Touch) -> Bool {
  if touch.phase is :move | :up and before.shift_state() is :locked { @shift_state() is :locked }
}

// What `tick` claims.

// A tick only changes shift when a slide types, or a strip opens and makes a hold of a finger on
// shift. A repeat can also turn an automatic capital on or off.
spec fn Keyboard.leaves_shift_alone(self, before: Keyboard, now: Duration) -> Bool {
  identical(@shifter, before.shifter)
    or (before.is_repeat_due(now) and @draft is not none and @shifter.keeps_choices(before.shifter))
    or (before.symbol_count() > 0 and not @has_slide())
    or (not before.is_shift_released()
      and before.press?.gesture is :tap
      and @press?.has_strip() == true)
}

// Terms.

internal spec fn Keyboard.shift_state(self) -> Shift { @shifter.state() }
internal spec fn Keyboard.chosen_shift(self) -> Shift { @shifter.chosen() }
internal spec fn Keyboard.is_shift_on(self) -> Bool { @shifter.is_on() }
internal spec fn Keyboard.is_shift_on_by_choice(self) -> Bool { @shifter.is_on_by_choice() }
internal spec fn Keyboard.is_shift_released(self) -> Bool { @shifter.is_released() }
internal spec fn Keyboard.first_shift_tap(self) -> FirstTap? { @shifter.first_tap() }

internal spec fn Keyboard.is_holding_shift(self, finger: Int) -> Bool {
  @shifter.is_held_by(finger)
}

internal proof fn Keyboard.has_shift_holder(self) {
  claim @is_shift_released() or any finger: Int { @is_holding_shift(finger) }

  @shifter.has_holder()
}

// Shift is on, or a key that's waiting to be typed could make a capital due.
internal spec fn Keyboard.may_shift_next(self) -> Bool {
  @is_shift_on() or (@has_capitals() and @newest() is not none)
}

internal spec fn Keyboard.has_shift_of(self, before: Keyboard) -> Bool {
  @chosen_shift() == before.chosen_shift() and @shift_state() == before.shift_state()
}

// The chosen shift is as it was, except that shifted text has used up one-time shift.
internal spec fn Keyboard.keeps_shift(self, before: Keyboard, edits: [Edit]) -> Bool {
  if before.chosen_shift() is :once
      and (before.is_press_shifted() or before.is_slide_shifted())
      and edits.first() is some(:insert(_)) {
    @chosen_shift() is :off
      or (@chosen_shift() is :once and (before.is_press_plain() or before.is_slide_plain()))
  } else {
    @chosen_shift() == before.chosen_shift()
  }
}

// The chosen shift is as this tap should leave it. Only one that has lifted can come before a lock.
internal spec fn Keyboard.has_tapped_shift(self, before: Keyboard, tap: FirstTap) -> Bool {
  landed = match tap {
    :down(_, time) | :lifted(time) => time
  }

  if before.shift_state() is :locked {
    return @chosen_shift() is :off and @first_shift_tap() is none
  }

  if before.first_shift_tap() is some(:lifted(first))
      and 0s <= landed - first <= @settings.double_tap {
    return @chosen_shift() is :locked
  }

  @first_shift_tap() == tap
    and @chosen_shift() == if before.shift_state() is :off { :once } else { :off }
}

internal spec fn Keyboard.press_casing(self) -> Casing { @press?.casing else :plain }

// A press or a slide that isn't there is neither shifted nor plain.
internal spec fn Keyboard.is_press_shifted(self) -> Bool { @press?.has_shift() == true }
internal spec fn Keyboard.is_press_plain(self) -> Bool { @press?.has_shift() == false }
spec fn Keyboard.is_slide_shifted(self) -> Bool { @slide?.has_shift() == true }
internal spec fn Keyboard.is_slide_plain(self) -> Bool { @slide?.has_shift() == false }

// Finishing the slide would use up one-time shift, with no finger on shift to keep it on.
internal spec fn Keyboard.would_use_up_shift(self) -> Bool {
  @symbol() is not none and @is_slide_shifted() and @shift_state() is :once and @is_shift_released()
}

// The press has the shift that it had, unless the slide has ended and used that up.
spec fn Keyboard.follows_slide(self, before: Keyboard) -> Bool {
  @press_casing()
    == if @has_slide() or not before.would_use_up_shift() { before.press_casing() } else { :plain }
}

// The press has the shift that it had, unless a slide or the last finger on shift has taken it
// away.
internal spec fn Keyboard.keeps_press_shift(self, before: Keyboard) -> Bool {
  @press_casing() == before.press_casing()
    or ((before.has_slide() or not before.is_shift_released())
      and @is_shift_released()
      and not @is_press_shifted())
}
