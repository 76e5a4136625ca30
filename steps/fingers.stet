// What a finger does to the keyboard as it lands, stays, moves, lifts or is canceled. The claims
// here only sum up each step for its callers. summaries.stet has the long ones, and says why.

part of keyboard

// Puts a finger on its key. Returns whether that typed an earlier tap on the space bar.
fn Keyboard.land(edit self, touch: Touch, edit edits: List<Edit>) -> Bool {
  proved require not @is_slide_of(touch.finger) and not @is_holding_shift(touch.finger)
  proved require not @is_pressing(touch.finger) and not @is_holding_layer(touch.finger)

  spec before = old self
  claim result
    == (before.is_tapping_space() and aim.nearest_key(before.keys(), touch.at) is not none)
  claim @has_added(before, edits, old edits)
  claim @lands_nearby(before, touch)
  claim @lands_centrally(before, touch)
  claim @lands_in_order(before, touch, edits, old edits)
  claim @lands_or_misses(before, touch, edits, old edits)
  claim before.has_layer_key_at(touch.at)
    or (@switcher.keeps_holds(before.switcher) and not @is_holding_layer(touch.finger))
  claim @lands_under_holds(before, touch, edits, old edits)
  claim @lands_under_shift(before, touch, edits, old edits)

  if aim.nearest_key(@keys(), touch.at) is none { return false }

  // The earlier press is typed first, since it decides shift and the likely letters.
  has_tapped_space = @finish_press(edit edits)
  index = @choose_key(touch.at) else panic("a key is in reach")
  key = @keys()[index]

  // Only a key that types lets a slide go on, since the others would change what it gives.
  if key.action is :shift | :layer(_) { @finish_slide(edit edits) }
  @press_key(touch, key)
  has_tapped_space
}

// Starts a hold on shift, a slide from a layer key, or a press on any other key.
fn Keyboard.press_key(edit self, touch: Touch, take key: Key) {
  proved require @press is none and @layout.screen.encloses(key.rect)
  proved require not @is_slide_of(touch.finger) and not @is_holding_shift(touch.finger)
  proved require not @is_holding_layer(touch.finger)

  if key.action is :shift {
    @shifter.press(touch.finger, key.rect, touch.time, @settings.double_tap)
    return
  }

  @shifter.interrupt()
  if key.action is :layer(name) {
    layer = @layout.find_layer(name) else panic("the layout's layer keys were checked")
    @switcher.press(touch.finger, key.rect, layer)
  }

  var pressed = Press(touch.finger, key, touch.at, @casing(), touch.time + @settings.long_press)
  pressed.start_timer(@layout)
  if key.action is :layer(_) { @slide = pressed } else { @press = pressed }
}

// Opens the accents of a key that has been down for long enough.
fn Keyboard.open_strip_if_due(edit self, now: Duration, edit edits: List<Edit>) {
  proved require edits.is_empty()

  spec before = old self
  claim @has_added(before, edits, []) and @keeps_fingers(before, not edits.is_empty())
  claim @keeps_press(before, now)
    and @follows_slide(before)
    and identical(@next_edit(), before.next_edit())
  claim if before.is_slide_over(now) {
    edits == as_list(before.symbol()) and not @has_slide() and before.has_symbol_first(edits)
  } else {
    edits.is_empty() and identical(@slide, before.slide) and identical(@switcher, before.switcher)
  }

  claim edits + @pending() == before.pending()
  claim if before.press?.is_strip_due(now) != true {
    identical(self, before)
  } else {
    not @shifter.is_tapped() and not @has_slide()
  }

  claim if before.is_slide_over(now) {
    @has_shift_after_slide(before)
  } else if before.is_shift_released() {
    identical(@shifter, before.shifter)
  }

  // The slide comes first, since it can take shift from the accents.
  if @press?.is_strip_due(now) == true { @finish_slide(edit edits) }
  edit pressed = @press else return
  if pressed.open_strip_if_due(now, @layout) { @shifter.make_held() }
}

// Follows a finger, which may slide to a symbol, choose an accent or move the caret.
fn Keyboard.move(edit self, touch: Touch, edit edits: List<Edit>) {
  proved require touch.phase is :move | :up

  spec before = old self
  claim @has_added(before, edits, old edits)
    and @keeps_fingers(before, edits.size > (old edits).size)
  claim @moves_one_finger(before, touch, edits, old edits)
  claim @moves_press(before, touch, edits, old edits)
  claim @moves_slide(before, touch)

  if edit @slide is some(sliding) and sliding.finger == touch.finger {
    sliding.slide_from_layer_key(touch.at, @layout.layers[@switcher.current].keys)
    if sliding.gesture is :layer_slide(_) { @switcher.make_temporary(touch.finger) }
  } else if edit @press is some(pressed) and pressed.finger == touch.finger {
    count = pressed.move(touch.at)
    if count == 0 { return }
    @finish_slide(edit edits)
    @emit(:move_caret(count), edit edits)
  }
}

// Takes a finger off its key. Returns whether that typed a tap on the space bar.
fn Keyboard.lift(edit self, finger: Int, edit edits: List<Edit>) -> Bool {
  spec before = old self
  claim result == (before.is_tapping_space() and before.is_pressing(finger))
  claim not @is_pressing(finger) and not @is_slide_of(finger) and not @is_holding_layer(finger)
  claim @has_added(before, edits, old edits)
  claim @loses_nothing(before, finger, edits, old edits)
  claim @lifts_in_order(before, finger, edits, old edits)
  claim if before.shift_state() is :locked { @shift_state() is :locked }
  claim @lifts_from_shift(before, finger, edits, old edits)
  claim if not before.is_holding_layer(finger) { @switcher.keeps_holds(before.switcher) }
  claim @lifts_under_newest(before, finger, edits, old edits)
  claim @lifts_under_oldest(before, finger, edits, old edits)

  if @slide?.finger == finger { @finish_slide(edit edits) }
  has_tapped_space = if @is_pressing(finger) { @finish_press(edit edits) } else { false }
  @switcher.lift(finger)

  // A key that's still down follows a tap that turned shift off.
  was_tap = @shifter.lift(finger)
  if was_tap and not @shifter.is_on_by_choice() { @unshift() }
  has_tapped_space
}

// Takes a finger off its key, and types nothing.
fn Keyboard.cancel(edit self, finger: Int) {
  spec before = old self
  claim if before.is_slide_of(finger) { not @has_slide() } else { identical(@slide, before.slide) }
  claim if before.is_pressing(finger) { not @has_press() } else { identical(@press, before.press) }
  claim before.is_holding_shift(finger) or identical(@shifter, before.shifter)

  if @slide?.finger == finger { @slide = none }
  if @is_pressing(finger) { @press = none }
  @shifter.cancel(finger)
  @switcher.cancel(finger, @home)
}

// Brings back the home layer after a tap on the space bar, in a field that asks for that.
fn Keyboard.go_back(edit self) {
  spec before = old self
  claim @is_layer_released() == before.is_layer_released()
  claim @switcher.keeps_oldest(before.switcher)
  claim if @is_layer_released() and @home is some(layer) {
    @layer_index() == layer
  } else {
    @switcher.keeps_holds(before.switcher) and @casing() == before.casing()
  }

  if @home is some(layer) { @switcher.go_back(layer) }
}

fn Keyboard.is_pressing(self, finger: Int) -> Bool { @press?.finger == finger }
