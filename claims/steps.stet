// Sums up the functions in steps/ for `touch` and `tick`, whose proofs are too long without that.
// Nothing here is a rule of its own.

part of keyboard

// The context goes by the last edit that's been added, if any has.
spec fn Keyboard.has_added(self, before: Keyboard, edits: [Edit], earlier: [Edit]) -> Bool {
  @keeps_field(before)
    and if edits.size > earlier.size {
      @knows_of(edits[edits.size - 1])
    } else {
      edits == earlier and @context == before.context
    }
}

// The same fingers are on shift and the layer keys, and any edit has made holds of the latter.
spec fn Keyboard.keeps_fingers(self, before: Keyboard, has_typed: Bool) -> Bool {
  @switcher.keeps_holds(before.switcher)
    and @switcher.keeps_oldest(before.switcher)
    and if has_typed {
      @is_layer_released() or (@is_layer_temporary() and @switcher.is_newest_temporary())
    }
    and @shifter.keeps_fingers(before.shifter)
}

// This is the same finger as before, in the same place and gesture, whatever its shift.
spec fn differs_only_in_shift(now: Press?, before: Press?) -> Bool {
  earlier = before else return now is none
  now is some(pressed)
    and pressed.has_stayed(earlier)
    and identical(pressed.gesture, earlier.gesture)
}

// Shift is as the slide's symbol leaves it, if no finger is on shift.
spec fn Keyboard.has_shift_after_slide(self, before: Keyboard) -> Bool {
  if before.is_shift_released() {
    @chosen_shift() == if before.would_use_up_shift() { :off } else { before.chosen_shift() }
  }
}

// This finger's tap has turned shift off, and taken it from the keys that are down.
spec fn Keyboard.has_tapped_off(self, before: Keyboard, finger: Int) -> Bool {
  before.is_holding_shift(finger)
    and not @is_shift_on_by_choice()
    and not @is_slide_shifted()
    and not @is_press_shifted()
    and identical(@symbol(), plain_outcome_of(before.slide))
    and identical(@next_edit(), plain_outcome_of(before.press))
}
