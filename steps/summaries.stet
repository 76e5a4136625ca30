// Sums up the functions in steps/ for `touch` and `tick`, whose proofs are too long without that.
// Nothing here is a rule of its own. `so_far` is the edits that the call had made before the step.

part of keyboard

// What `land` claims.

// The finger gets the closest key in reach, or a likelier letter.
spec fn Keyboard.lands_nearby(self, before: Keyboard, touch: Touch) -> Bool {
  if aim.nearest_key(before.keys(), touch.at) is some(index) {
    closest = before.keys()[index]
    @has_landed(before, touch, closest) or @has_guessed(before, touch, closest)
  }
}

// In a central area, it gets that key.
spec fn Keyboard.lands_centrally(self, before: Keyboard, touch: Touch) -> Bool {
  every key in before.keys() {
    if key.rect.has_in_center(touch.at) { @has_landed(before, touch, key) }
  }
}

// It types all that's waiting, unless that's only a slide and this key types.
spec fn Keyboard.lands_in_order(
  self,
  before: Keyboard,
  touch: Touch,
  edits: [Edit],
  so_far: [Edit],
) -> Bool {
  if aim.nearest_key(before.keys(), touch.at) is some(index) {
    (@has_fresh_press(before, touch) or (@is_holding_shift(touch.finger) and @newest() is none))
      and if before.has_press() or before.keys()[index].action is :shift | :layer(_) {
        edits == so_far + before.pending()
          and (not @has_slide() or (@is_slide_of(touch.finger) and not @has_press()))
      } else {
        edits == so_far
          and identical(@slide, before.slide)
          and identical(@switcher, before.switcher)
          and @has_press()
      }
  } else {
    edits == so_far and identical(self, before)
  }
}

// The same, told by what's down afterward, which is how `touch` asks.
spec fn Keyboard.lands_or_misses(
  self,
  before: Keyboard,
  touch: Touch,
  edits: [Edit],
  so_far: [Edit],
) -> Bool {
  if @has_press() and not @is_pressing(touch.finger) {
    return edits == so_far
      and identical(self, before)
      and aim.nearest_key(before.keys(), touch.at) is none
  }

  is_in_order = if @has_slide() and not @is_slide_of(touch.finger) {
    before.has_slide() and not before.has_press() and edits == so_far
  } else {
    edits == so_far + before.pending()
  }

  is_in_order and if @has_press() or @is_slide_of(touch.finger) { @has_fresh_press(before, touch) }
}

// The other fingers on layer keys keep their way back, and any edit makes holds of them.
spec fn Keyboard.lands_under_holds(
  self,
  before: Keyboard,
  touch: Touch,
  edits: [Edit],
  so_far: [Edit],
) -> Bool {
  @switcher.keeps_oldest(before.switcher)
    and if edits.size > so_far.size and not before.is_layer_released() { @is_layer_temporary() }
    and every holder: Int {
      if holder != touch.finger and @is_holding_layer(holder) { before.is_holding_layer(holder) }
    }
}

// Only text changes shift, unless the finger lands there. The others on shift stay.
spec fn Keyboard.lands_under_shift(
  self,
  before: Keyboard,
  touch: Touch,
  edits: [Edit],
  so_far: [Edit],
) -> Bool {
  keeps_others = every holder: Int {
    if holder != touch.finger { @is_holding_shift(holder) == before.is_holding_shift(holder) }
  }

  keeps_others
    and if before.is_shift_released() {
      if not @is_holding_shift(touch.finger) {
        @is_shift_released() and @keeps_shift(before, edits[so_far.size..])
      } else if before.newest() is none {
        @has_tapped_shift(before, :down(touch.finger, touch.time))
          and @shift_state() == @chosen_shift()
      }
    }
}

// What `move` claims.

// It only changes its own finger's state, unless it moves the caret, which ends a slide first.
spec fn Keyboard.moves_one_finger(
  self,
  before: Keyboard,
  touch: Touch,
  edits: [Edit],
  so_far: [Edit],
) -> Bool {
  if before.is_slide_of(touch.finger) {
    edits == so_far
      and identical(self, Keyboard { ..before, slide: @slide, switcher: @switcher })
      and before.slide is some(earlier)
      and @slide is some(sliding)
      and sliding.finger == earlier.finger
      and sliding.key == earlier.key
      and sliding.landed == earlier.landed
      and sliding.casing == earlier.casing
  } else if not before.is_pressing(touch.finger) {
    edits == so_far and identical(self, before)
  } else if edits.size == so_far.size {
    identical(self, Keyboard { ..before, press: @press })
      and @is_pressing(touch.finger)
      and @press_casing() == before.press_casing()
  } else {
    edits.last() is some(:move_caret(count))
      and edits == so_far + as_list(before.symbol()) + [:move_caret(count)]
      and @is_pressing(touch.finger)
      and @is_moving_caret()
      and @follows_slide(before)
      and @has_shift_after_slide(before)
  }
}

// A press keeps its gesture, unless it goes for an accent or along the space bar.
spec fn Keyboard.moves_press(
  self,
  before: Keyboard,
  touch: Touch,
  edits: [Edit],
  so_far: [Edit],
) -> Bool {
  if before.press is some(pressed) and pressed.finger == touch.finger {
    across = touch.at.x - pressed.landed.x
    @press is some(moved)
      and moved.key == pressed.key
      and moved.landed == pressed.landed
      and moved.long_at == pressed.long_at
      and moved.latest == touch.at
      and if pressed.strip() is some(strip) and pressed.would_choose(touch.at, touch.time) {
        edits == so_far
          and moved.gesture is :choosing(chosen)
          and identical(chosen.cells, strip.cells)
          and chosen.follows(touch.at.x)
      } else if pressed.gesture is :caret_slide(_) {
        moved.gesture is :caret_slide(_)
      } else if pressed.key.action is :space
          and is_far_along_bar(pressed.key, pressed.landed, touch.at) {
            edits.size > so_far.size
              and edits.last() is some(:move_caret(count))
              and count.sign() == across.sign()
          } else {
            edits == so_far
              and identical(moved.gesture, pressed.gesture)
              and identical(@next_edit(), before.next_edit())
          }
  }
}

// A slide starts once its finger has gone far enough, and is then on the character beneath it.
spec fn Keyboard.moves_slide(self, before: Keyboard, touch: Touch) -> Bool {
  if before.slide is some(earlier) and earlier.finger == touch.finger {
    (before.has_slid() or before.may_start_slide(touch) or not @has_slid())
      and if earlier.key.rect.has_in_center(earlier.landed) and not earlier.key.rect.has(touch.at) {
        every symbol in before.keys() {
          if symbol.action is :character(_) and symbol.rect.has(touch.at) {
            @slide?.gesture is :layer_slide(some(target)) and target == symbol
          }
        }
      }
  }
}

// What `lift` claims.

// Nothing that was waiting is lost.
spec fn Keyboard.loses_nothing(
  self,
  before: Keyboard,
  finger: Int,
  edits: [Edit],
  so_far: [Edit],
) -> Bool {
  (edits + @pending() == so_far + before.pending()
      or ((before.shifter.is_tapped() or before.has_slide())
        and edits == so_far
        and before.is_pending_after_shift_tap(finger, @pending())))
    and if before.is_pressing(finger) { edits == so_far + before.pending() }
}

// A press types after the slide, and a slide by itself. Another finger can only take shift away.
spec fn Keyboard.lifts_in_order(
  self,
  before: Keyboard,
  finger: Int,
  edits: [Edit],
  so_far: [Edit],
) -> Bool {
  if before.is_pressing(finger) {
    edits == so_far + as_list(before.symbol()) + as_list(before.next_edit()) and @newest() is none
  } else if before.is_slide_of(finger) {
    edits == so_far + as_list(before.symbol())
      and not @has_slide()
      and differs_only_in_shift(@press, before.press)
      and @has_shift_after_slide(before)
      and @follows_slide(before)
      and identical(@next_edit(), before.next_edit())
  } else {
    edits == so_far
      and @has_shift_of(before)
      and @first_shift_tap() == before.shifter.first_tap_after(finger)
      and differs_only_in_shift(@slide, before.slide)
      and differs_only_in_shift(@press, before.press)
      and ((identical(@slide, before.slide)
          and identical(@press, before.press)
          and (before.is_holding_shift(finger) or identical(@next_edit(), before.next_edit())))
        or @has_tapped_off(before, finger))
  }
}

// The finger leaves shift, and the others stay. If none was there, only text changes shift.
spec fn Keyboard.lifts_from_shift(
  self,
  before: Keyboard,
  finger: Int,
  edits: [Edit],
  so_far: [Edit],
) -> Bool {
  (if before.is_shift_released() {
    @is_shift_released() and @keeps_shift(before, edits[so_far.size..])
  })
    and every holder: Int {
      @is_holding_shift(holder) == (holder != finger and before.is_holding_shift(holder))
    }
}

// The newest finger on a layer key keeps its layer. If it's this one and a hold, it goes back.
spec fn Keyboard.lifts_under_newest(
  self,
  before: Keyboard,
  finger: Int,
  edits: [Edit],
  so_far: [Edit],
) -> Bool {
  every other: Int {
    (before.is_holding_layer(other) or not @is_holding_layer(other))
      and if before.switcher.is_newest(other) {
        if other != finger {
          @switcher.is_newest(other) and @layer_index() == before.layer_index()
        } else if edits.size > so_far.size or before.switcher.is_newest_temporary() {
          @layer_index() == before.way_back()
        }
      }
  }
}

// The oldest keeps its way back. If it's this one and a hold, that's the layer that will be left.
spec fn Keyboard.lifts_under_oldest(
  self,
  before: Keyboard,
  finger: Int,
  edits: [Edit],
  so_far: [Edit],
) -> Bool {
  every holder: Int {
    every layer: Size {
      if before.leads_back(holder, layer) {
        is_hold = before.is_layer_temporary() or edits.size > so_far.size
        if holder != finger {
          @leads_back(holder, layer) and if is_hold { @is_layer_temporary() }
        } else if is_hold {
          @switcher.final_layer() == layer
        }
      }
    }
  }
}

// The one step in the proof of `touch`.

// A late strip and a lost lift have dropped nothing that was waiting, and kept its order.
spec fn Keyboard.is_ready_to_land(self, before: Keyboard, finger: Int, edits: [Edit]) -> Bool {
  owed = edits + @pending()
  (before.is_pending(owed) or before.is_pending_after_shift_tap(finger, owed))
    and (@has_only_slid(before, edits) or @newest() is none)
    and if @has_slide() {
      before.has_slide() and edits.is_empty() and @has_press() == before.has_press()
    }
}

// Terms.

// The context goes by the last edit that's been added, if any has.
spec fn Keyboard.has_added(self, before: Keyboard, edits: [Edit], so_far: [Edit]) -> Bool {
  @keeps_field(before)
    and if edits.size > so_far.size {
      @knows_of(edits[edits.size - 1])
    } else {
      edits == so_far and @context == before.context
    }
}

// The same fingers are on shift and the layer keys, and any edit has made holds of the latter.
spec fn Keyboard.keeps_fingers(self, before: Keyboard, has_typed: Bool) -> Bool {
  @switcher.keeps_holds(before.switcher)
    and @switcher.keeps_oldest(before.switcher)
    and if has_typed {
      @is_layer_released() or (@is_layer_temporary() and @switcher.is_newest_temporary())
    }
    and @shifter.keeps_fingers(before.shifter)
}

// This is the same finger as before, in the same place and gesture, whatever its shift.
spec fn differs_only_in_shift(now: Press?, before: Press?) -> Bool {
  earlier = before else return now is none
  now is some(pressed)
    and pressed.has_stayed(earlier)
    and identical(pressed.gesture, earlier.gesture)
}

// Shift is as the slide's symbol leaves it, if no finger is on shift.
spec fn Keyboard.has_shift_after_slide(self, before: Keyboard) -> Bool {
  if before.is_shift_released() {
    @chosen_shift() == if before.would_use_up_shift() { :off } else { before.chosen_shift() }
  }
}

// This finger's tap has turned shift off, and taken it from the keys that are down.
spec fn Keyboard.has_tapped_off(self, before: Keyboard, finger: Int) -> Bool {
  before.is_holding_shift(finger)
    and not @is_shift_on_by_choice()
    and not @is_slide_shifted()
    and not @is_press_shifted()
    and identical(@symbol(), plain_outcome_of(before.slide))
    and identical(@next_edit(), plain_outcome_of(before.press))
}
