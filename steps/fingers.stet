// What a finger does to the keyboard as it lands, stays, moves, lifts or is canceled.

part of keyboard

// Puts a finger on its key. Returns whether that typed an earlier tap on the space bar.
fn Keyboard.land(edit self, touch: Touch, edit edits: List<Edit>) -> Bool {
  proved require not @is_slide_of(touch.finger) and not @is_holding_shift(touch.finger)
  proved require not @is_holding_layer(touch.finger)

  spec before = old self
  claim if aim.nearest_key(before.keys(), touch.at) is some(index) {
    closest = before.keys()[index]
    @has_landed(before, touch, closest) or @has_guessed(before, touch, closest)
  }

  claim every key in before.keys() {
    if key.rect.has_in_center(touch.at) { @has_landed(before, touch, key) }
  }

  claim @has_added(before, edits, old edits)

  // It types all that's waiting, unless that's only a slide and this key types.
  claim if aim.nearest_key(before.keys(), touch.at) is some(index) {
    (@has_fresh_press(before, touch) or (@is_holding_shift(touch.finger) and @newest() is none))
      and if before.has_press() or before.keys()[index].action is :shift | :layer(_) {
        edits == old edits + before.pending()
          and (not @has_slide() or (@is_slide_of(touch.finger) and not @has_press()))
      } else {
        edits == old edits
          and identical(@slide, before.slide)
          and identical(@switcher, before.switcher)
          and @has_press()
      }
  } else {
    edits == old edits and identical(self, before)
  }

  claim before.has_layer_key_at(touch.at) or @switcher.keeps_holds(before.switcher)
  claim @switcher.keeps_oldest(before.switcher)
    and if edits.size > (old edits).size and not before.is_layer_released() {
      @is_layer_temporary()
    }

  claim if before.is_shift_released() and not @is_holding_shift(touch.finger) {
    @is_shift_released() and @keeps_shift(before, edits[(old edits).size..])
  }

  claim every holder: Int {
    if holder != touch.finger and @is_holding_layer(holder) { before.is_holding_layer(holder) }
  }

  claim every holder: Int {
    if holder != touch.finger { @is_holding_shift(holder) == before.is_holding_shift(holder) }
  }

  claim if before.newest() is none
      and before.is_shift_released()
      and @is_holding_shift(touch.finger) {
    @has_tapped_shift(before, :down(touch.finger, touch.time)) and @shift_state() == @chosen_shift()
  }

  claim result
    == (before.is_tapping_space() and aim.nearest_key(before.keys(), touch.at) is not none)

  if aim.nearest_key(@keys(), touch.at) is none { return false }

  // The earlier press is typed first, since it decides shift and the likely letters.
  has_tapped_space = @finish_press(edit edits)
  index = @choose_key(touch.at) else panic("a key is in reach")
  key = @keys()[index]

  // Only a key that types lets a slide go on, since the others would change what it gives.
  if key.action is :shift | :layer(_) { @finish_slide(edit edits) }
  @press_key(touch, key)
  has_tapped_space
}

// Starts a hold on shift, a slide from a layer key, or a press on any other key.
fn Keyboard.press_key(edit self, touch: Touch, take key: Key) {
  proved require @press is none and @layout.screen.encloses(key.rect)
  proved require not @is_slide_of(touch.finger) and not @is_holding_shift(touch.finger)
  proved require not @is_holding_layer(touch.finger)

  if key.action is :shift {
    @shifter.press(touch.finger, key.rect, touch.time, @settings.double_tap)
    return
  }

  @shifter.interrupt()
  if key.action is :layer(name) {
    layer = @layout.find_layer(name) else panic("the layout's layer keys were checked")
    @switcher.press(touch.finger, key.rect, layer)
  }

  var pressed = Press(touch.finger, key, touch.at, @casing(), touch.time + @settings.long_press)
  pressed.start_timer(@layout)
  if key.action is :layer(_) { @slide = pressed } else { @press = pressed }
}

fn Keyboard.open_strip_if_due(edit self, now: Duration, edit edits: List<Edit>) {
  proved require edits.is_empty()

  spec before = old self
  claim @has_added(before, edits, []) and @keeps_fingers(before, not edits.is_empty())
  claim @keeps_press(before, now)
    and @follows_slide(before)
    and identical(@next_edit(), before.next_edit())
  claim if before.is_slide_over(now) {
    edits == listed(before.symbol()) and not @has_slide() and before.has_symbol_first(edits)
  } else {
    edits.is_empty() and identical(@slide, before.slide) and identical(@switcher, before.switcher)
  }

  claim edits + @pending() == before.pending()
  claim if before.press?.is_strip_due(now) != true {
    identical(self, before)
  } else {
    not @shifter.is_tapped() and not @has_slide()
  }

  claim if before.is_slide_over(now) {
    @has_shift_after_slide(before)
  } else if before.is_shift_released() {
    identical(@shifter, before.shifter)
  }

  // The slide comes first, since it can take shift from the accents.
  if @press?.is_strip_due(now) == true { @finish_slide(edit edits) }
  edit pressed = @press else return
  if pressed.open_strip_if_due(now, @layout) { @shifter.make_held() }
}

// Follows a finger, which may slide to a symbol, choose an accent or move the caret.
fn Keyboard.move(edit self, touch: Touch, edit edits: List<Edit>) {
  proved require touch.phase is :move | :up

  spec before = old self
  claim @has_added(before, edits, old edits)
    and @keeps_fingers(before, edits.size > (old edits).size)

  // It only changes its own finger's state, unless it moves the caret, which ends a slide first.
  claim if before.is_slide_of(touch.finger) {
    edits == old edits
      and identical(self, Keyboard { ..before, slide: @slide, switcher: @switcher })
      and before.slide is some(earlier)
      and @slide is some(sliding)
      and sliding.finger == earlier.finger
      and sliding.key == earlier.key
      and sliding.landed == earlier.landed
      and sliding.casing == earlier.casing
  } else if not before.is_pressing(touch.finger) {
    edits == old edits and identical(self, before)
  } else if edits.size == (old edits).size {
    identical(self, Keyboard { ..before, press: @press })
      and @is_pressing(touch.finger)
      and @press_casing() == before.press_casing()
  } else {
    edits.last() is some(:move_caret(count))
      and edits == old edits + listed(before.symbol()) + [:move_caret(count)]
      and @is_pressing(touch.finger)
      and @is_moving_caret()
      and @follows_slide(before)
      and @has_shift_after_slide(before)
  }

  // A press keeps its gesture, unless it goes for an accent or along the space bar.
  claim if before.press is some(pressed) and pressed.finger == touch.finger {
    across = touch.at.x - pressed.landed.x
    @press is some(moved)
      and moved.key == pressed.key
      and moved.landed == pressed.landed
      and moved.long_at == pressed.long_at
      and moved.latest == touch.at
      and if pressed.strip() is some(strip) and pressed.would_choose(touch.at, touch.time) {
        edits == old edits
          and moved.gesture is :choosing(chosen)
          and identical(chosen.cells, strip.cells)
          and chosen.follows(touch.at.x)
      } else if pressed.gesture is :caret_slide(_) {
        moved.gesture is :caret_slide(_)
      } else if pressed.key.action is :space
          and is_far_along_bar(pressed.key, pressed.landed, touch.at) {
            edits.size > (old edits).size
              and edits.last() is some(:move_caret(count))
              and count.sign() == across.sign()
          } else {
            edits == old edits
              and identical(moved.gesture, pressed.gesture)
              and identical(@next_edit(), before.next_edit())
          }
  }

  // A slide starts once its finger has gone far enough, and is then on the character beneath it.
  claim if before.slide is some(earlier) and earlier.finger == touch.finger {
    (before.has_slid() or before.may_start_slide(touch) or not @has_slid())
      and if earlier.key.rect.has_in_center(earlier.landed) and not earlier.key.rect.has(touch.at) {
        every symbol in before.keys() {
          if symbol.action is :character(_) and symbol.rect.has(touch.at) {
            @slide?.gesture is :layer_slide(some(target)) and target == symbol
          }
        }
      }
  }

  if edit @slide is some(sliding) and sliding.finger == touch.finger {
    sliding.slide_from_layer_key(touch.at, @layout.layers[@switcher.current].keys)
    if sliding.gesture is :layer_slide(_) { @switcher.make_temporary(touch.finger) }
  } else if edit @press is some(pressed) and pressed.finger == touch.finger {
    count = pressed.move(touch.at)
    if count == 0 { return }
    @finish_slide(edit edits)
    @emit(:move_caret(count), edit edits)
  }
}

// Takes a finger off its key. Returns whether that typed a tap on the space bar.
fn Keyboard.lift(edit self, finger: Int, edit edits: List<Edit>) -> Bool {
  spec before = old self
  claim result == (before.is_tapping_space() and before.is_pressing(finger))
  claim if before.shift_state() is :locked { @shift_state() is :locked }
  claim @has_added(before, edits, old edits)

  // Nothing that was waiting is lost.
  claim edits + @pending() == old edits + before.pending()
    or ((before.shifter.is_tapped() or before.has_slide())
      and edits == old edits
      and before.is_pending_after_shift_tap(finger, @pending()))
  claim if before.is_pressing(finger) { edits == old edits + before.pending() }

  // A press types after the slide, and a slide by itself. Another finger can only take shift away.
  claim if before.is_pressing(finger) {
    edits == old edits + listed(before.symbol()) + listed(before.next_edit()) and @newest() is none
  } else if before.is_slide_of(finger) {
    edits == old edits + listed(before.symbol())
      and not @has_slide()
      and differs_only_in_shift(@press, before.press)
      and @has_shift_after_slide(before)
      and @follows_slide(before)
      and identical(@next_edit(), before.next_edit())
  } else {
    edits == old edits
      and @has_shift_of(before)
      and @first_shift_tap() == before.shifter.first_tap_after(finger)
      and differs_only_in_shift(@slide, before.slide)
      and differs_only_in_shift(@press, before.press)
      and ((identical(@slide, before.slide)
          and identical(@press, before.press)
          and (before.is_holding_shift(finger) or identical(@next_edit(), before.next_edit())))
        or @has_tapped_off(before, finger))
  }

  claim if before.is_shift_released() {
    @is_shift_released() and @keeps_shift(before, edits[(old edits).size..])
  }

  claim every holder: Int {
    @is_holding_shift(holder) == (holder != finger and before.is_holding_shift(holder))
  }

  // Newer and older fingers keep their layers, and a hold goes back.
  claim not @is_holding_layer(finger)
  claim if not before.is_holding_layer(finger) { @switcher.keeps_holds(before.switcher) }
  claim every other: Int {
    (before.is_holding_layer(other) or not @is_holding_layer(other))
      and if before.switcher.is_newest(other) {
        if other != finger {
          @switcher.is_newest(other) and @layer_index() == before.layer_index()
        } else if edits.size > (old edits).size or before.switcher.is_newest_temporary() {
          @layer_index() == before.way_back()
        }
      }
  }

  claim every holder: Int {
    every layer: Size {
      if before.leads_back(holder, layer) {
        is_hold = before.is_layer_temporary() or edits.size > (old edits).size
        if holder != finger {
          @leads_back(holder, layer) and if is_hold { @is_layer_temporary() }
        } else if is_hold {
          @switcher.final_layer() == layer
        }
      }
    }
  }

  if @slide?.finger == finger { @finish_slide(edit edits) }
  has_tapped_space = if @is_pressing(finger) { @finish_press(edit edits) } else { false }
  @switcher.lift(finger)

  // A key that's still down follows a tap that turned shift off.
  was_tap = @shifter.lift(finger)
  if was_tap and not @shifter.is_on_by_choice() { @unshift() }
  has_tapped_space
}

// Takes a finger off its key, and types nothing.
fn Keyboard.cancel(edit self, finger: Int) {
  spec before = old self
  claim if before.is_slide_of(finger) { not @has_slide() } else { identical(@slide, before.slide) }
  claim if before.is_pressing(finger) { not @has_press() } else { identical(@press, before.press) }
  claim before.is_holding_shift(finger) or identical(@shifter, before.shifter)

  if @slide?.finger == finger { @slide = none }
  if @is_pressing(finger) { @press = none }
  @shifter.cancel(finger)
  @switcher.cancel(finger, @home)
}

// Ends a touch that has typed a tap on the space bar.
fn Keyboard.go_back(edit self) {
  if @home is some(layer) { @switcher.go_back(layer) }
}

fn Keyboard.is_pressing(self, finger: Int) -> Bool { @press?.finger == finger }

// The claims from here on sum up each step for `touch`, whose proof is too long without them.
