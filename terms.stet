// The terms that the claims about a Keyboard use, here and in proved.stet and its parts.

part of keyboard

// A finger that has landed on a key. A quick one lifts before it's a long press.
internal data Contact { finger: Int, key: Key, at: Point, long_at: Duration, is_quick: Bool }

// Returns the finger that this landing has put on a key.
internal fn Keyboard.contact(self, landing: Touch, key: Key, is_quick: Bool) -> Contact {
  Contact { finger: landing.finger, key, at: landing.at, long_at: @long_at(landing.time), is_quick }
}

// Says whether the touch is still a tap if its finger goes to this point.
internal fn Contact.may_reach(self, point: Point) -> Bool {
  side = @key.rect.shorter_side()
  distance = max((point.x - @at.x).abs(), (point.y - @at.y).abs())
  match @key.action {
    :character(_) => @is_quick or 8 * distance <= side
    :space => not is_far_along_bar(@key, @at, point)
    :layer(_) => @key.rect.has(point) or 4 * distance <= side
    :command(_) | :shift => true
  }
}

// Says whether it's still a tap after a touch at this time.
internal fn Contact.may_last(self, now: Duration) -> Bool { now < @long_at or not @is_quick }

// Says whether it is after a tick, which can also repeat its key.
internal fn Contact.may_wait(self, now: Duration) -> Bool {
  now < @long_at or not (@is_quick or @key.action is :command(:backspace | :move_caret(_)))
}

// The press is this finger's, and so far it's a tap. A finger on a layer key has a slide instead.
internal spec fn Keyboard.is_in_tap(self, contact: Contact) -> Bool {
  pressed = @press else return false
  pressed.finger == contact.finger
    and pressed.key == contact.key
    and pressed.landed == contact.at
    and pressed.long_at == contact.long_at
    and contact.may_reach(pressed.latest)
    and (pressed.gesture is :tap
      or (pressed.gesture is :strip_opened(_, from)
        and contact.may_reach(from)
        and not contact.is_quick))
}

// When a touch that lands at this time becomes a long press.
internal fn Keyboard.long_at(self, landed: Duration) -> Duration { landed + @settings.long_press }

spec fn listed(change: Edit?) -> [Edit] {
  if change is some(made) { [made] } else { [] }
}

// Returns what the slide and the press would each type by themselves. A proof calls it because
// the prover only knows the results of calls that it has seen return.
internal fn Keyboard.outcomes(self) -> (Edit?, Edit?) { (@slide?.outcome(), @press?.outcome()) }

// What a finger would type if it lifted now.
spec fn outcome_of(finger: Press?) -> Edit? {
  pressed = finger else return none
  pressed.outcome()
}

// What it would type if it lost its shift first.
spec fn plain_outcome_of(finger: Press?) -> Edit? {
  opaque
  pressed = finger else return none
  key = pressed.current_key() else return none
  match key.action {
    _ if pressed.gesture is :caret_slide(_) | :repeating => none
    :character(text) => :insert(text)
    :space => :insert(" ")
    :command(command) if pressed.gesture is :tap => command
    else => none
  }
}

// The edit that finishing the slide would make.
spec fn Keyboard.symbol(self) -> Edit? { outcome_of(@slide) }

internal spec fn Keyboard.symbol_count(self) -> Int {
  if @symbol() is none { 0 } else { 1 }
}

// The edit that finishing the press would then make.
spec fn Keyboard.next_edit(self) -> Edit? {
  if @would_use_up_shift() { plain_outcome_of(@press) } else { outcome_of(@press) }
}

// Finishing the slide would use up one-time shift, with no finger on shift to keep it on.
internal spec fn Keyboard.would_use_up_shift(self) -> Bool {
  @symbol() is not none and @is_slide_shifted() and @shift_state() is :once and @is_shift_released()
}

// These edits begin with the slide's symbol, if it's on one.
internal spec fn Keyboard.has_symbol_first(self, edits: [Edit]) -> Bool {
  if @symbol() is some(symbol) {
    edits.size > 0 and edits[0] == symbol and symbol is :insert(_)
  }
}

// The edits that finishing the slide and then the press would make.
spec fn Keyboard.pending(self) -> [Edit] { listed(@symbol()) + listed(@next_edit()) }

internal spec fn Keyboard.is_pending(self, edits: [Edit]) -> Bool { edits == @pending() }

// These are the edits that they would make once this finger had left shift off, or left one-time
// shift for the slide to use up.
internal spec fn Keyboard.is_pending_after_shift_tap(self, finger: Int, edits: [Edit]) -> Bool {
  @is_holding_shift(finger)
    and (edits == listed(plain_outcome_of(@slide)) + listed(plain_outcome_of(@press))
      or (@symbol() is some(symbol) and edits == [symbol] + listed(plain_outcome_of(@press))))
}

// This finger's landing has typed all that was waiting, or else only a slide was, which goes on.
spec fn Keyboard.has_made_way(self, before: Keyboard, finger: Int, edits: [Edit]) -> Bool {
  if @has_slide() and not @is_slide_of(finger) {
    before.has_slide() and not before.has_press() and edits.is_empty()
  } else {
    before.is_pending(edits) or before.is_pending_after_shift_tap(finger, edits)
  }
}

// Nothing has been typed but the symbol that a slide was on, and that only if the slide has ended.
spec fn Keyboard.has_only_slid(self, before: Keyboard, edits: [Edit]) -> Bool {
  if @has_slide() {
    before.has_slide() and edits.is_empty()
  } else {
    edits == listed(before.symbol())
  }
}

// The same goes, but the slide may have moved first, or been canceled.
internal spec fn Keyboard.has_at_most_slid(self, before: Keyboard, edits: [Edit]) -> Bool {
  (before.has_slide() or not @has_slide())
    and (edits.is_empty()
      or (before.has_slide() and not @has_slide() and edits.size == 1 and edits[0] is :insert(_)))
}

// This is the same finger as before, in the same place and gesture, whatever its shift.
spec fn differs_only_in_shift(now: Press?, before: Press?) -> Bool {
  earlier = before else return now is none
  now is some(pressed)
    and pressed.has_stayed(earlier)
    and identical(pressed.gesture, earlier.gesture)
}

// This finger's tap has turned shift off, and taken it from the keys that are down.
spec fn Keyboard.has_tapped_off(self, before: Keyboard, finger: Int) -> Bool {
  before.is_holding_shift(finger)
    and not @is_shift_on_by_choice()
    and not @is_slide_shifted()
    and not @is_press_shifted()
    and identical(@symbol(), plain_outcome_of(before.slide))
    and identical(@next_edit(), plain_outcome_of(before.press))
}

// The context goes by the last edit that's been added, if any has.
spec fn Keyboard.has_added(self, before: Keyboard, edits: [Edit], earlier: [Edit]) -> Bool {
  @keeps_field(before)
    and if edits.size > earlier.size {
      @knows_of(edits[edits.size - 1])
    } else {
      edits == earlier and @context == before.context
    }
}

// The same fingers are on shift and the layer keys, and any edit has made holds of the latter.
spec fn Keyboard.keeps_fingers(self, before: Keyboard, has_typed: Bool) -> Bool {
  @switcher.keeps_holds(before.switcher)
    and @switcher.keeps_oldest(before.switcher)
    and if has_typed {
      @is_layer_released() or (@is_layer_temporary() and @switcher.is_newest_temporary())
    }
    and @shifter.keeps_fingers(before.shifter)
}

// The press has the shift that it had, unless the slide has ended and used that up.
spec fn Keyboard.follows_slide(self, before: Keyboard) -> Bool {
  @press_casing()
    == if @has_slide() or not before.would_use_up_shift() { before.press_casing() } else { :plain }
}

// Shift is as the slide's symbol leaves it, if no finger is on shift.
spec fn Keyboard.has_shift_after_slide(self, before: Keyboard) -> Bool {
  if before.is_shift_released() {
    @chosen_shift() == if before.would_use_up_shift() { :off } else { before.chosen_shift() }
  }
}

// No press has started or ended, and any that there is has only had time pass or its shift change.
spec fn Keyboard.keeps_press(self, before: Keyboard, now: Duration) -> Bool {
  earlier = before.press else return @press is none
  @press is some(pressed) and pressed.continues(earlier, now)
}

spec fn Keyboard.is_repeat_due(self, now: Duration) -> Bool {
  @press is some(pressed)
    and can_repeat(pressed.key)
    and pressed.deadline is some(deadline)
    and now >= deadline
}

// The press has the shift that it had, unless a slide or the last finger on shift has taken it
// away.
internal spec fn Keyboard.keeps_press_shift(self, before: Keyboard) -> Bool {
  @press_casing() == before.press_casing()
    or ((before.has_slide() or not before.is_shift_released())
      and @is_shift_released()
      and not @is_press_shifted())
}

// The press hasn't gained shift. Shift and the layer are as they were, if no finger was on them.
internal spec fn Keyboard.is_undisturbed(self, before: Keyboard) -> Bool {
  (before.is_press_shifted() or not @is_press_shifted())
    and @keeps_field(before)
    and if before.is_shift_released() and before.is_layer_released() and not before.has_slide() {
      @is_shift_released()
        and @is_layer_released()
        and @layer_index() == before.layer_index()
        and @chosen_shift() == before.chosen_shift()
        and @press_casing() == before.press_casing()
    }
}

spec fn Keyboard.newest(self) -> Press? { @press else @slide }

// The newest press is one that this touch has just started.
internal spec fn Keyboard.has_fresh_press(self, before: Keyboard, touch: Touch) -> Bool {
  @newest() is some(pressed)
    and pressed.is_still(touch.finger, touch.at)
    and pressed.long_at == @long_at(touch.time)
    and pressed.key.action is not :shift
    and (pressed.casing == @casing() or @has_gone_back(before))
    and @shifter.first_tap() is none
}

// This is the keyboard just after a touch has landed on a key.
internal spec fn Keyboard.has_landed(self, before: Keyboard, touch: Touch, key: Key) -> Bool {
  if key.action is :shift { return @is_holding_shift(touch.finger) and @newest() is none }
  pressed = @newest() else return false
  if pressed.key != key or not @has_fresh_press(before, touch) { return false }
  if not before.may_shift_next() and (@is_shift_on() or pressed.has_shift()) { return false }
  if key.action is :layer(name) {
    return @layout.find_layer(name) == @layer_index()
      and @way_back() == before.layer_index()
      and (before.is_holding_layer(touch.finger) or @switcher.is_newest(touch.finger))
  }

  (identical(@layer(), before.layer()) or @has_gone_back(before))
    and pressed.casing == (if before.layer().has_shift_key() { @shifter.casing() } else { :plain })
    and every holder: Int {
      if holder != touch.finger
          and before.is_holding_shift(holder)
          and before.layer().has_shift_key() {
        pressed.casing is :shifted
      }
    }
    and @switcher.is_released() == before.switcher.is_released()
}

// A touch has landed on a letter in its reach, which is likelier than the closest one.
spec fn Keyboard.has_guessed(self, before: Keyboard, touch: Touch, closest: Key) -> Bool {
  pressed = @press else return false
  @favors_likely_letters
    and @has_landed(before, touch, pressed.key)
    and before.keys().has(pressed.key)
    and aim.is_in_reach(pressed.key, touch.at)
    and @context is :after(previous)
    and prefers(pressed.key, closest, @draft, @pairs, previous, pressed.casing)
}

// In a field with entries, it's those that say which letter is likelier.
spec fn prefers(
  guess: Key,
  drawn: Key,
  text: Draft?,
  counts: Pairs,
  previous: Char,
  current: Casing,
) -> Bool {
  opaque
  if text is some(followed) and followed.entries is some(list) {
    followed.text is not none and aim.is_brighter(guess, drawn, list, current)
  } else {
    aim.is_likelier(guess, drawn, counts, previous, current)
  }
}

// The character before the caret is the one that this edit leaves there, if it tells.
spec fn Keyboard.knows_of(self, change: Edit) -> Bool {
  match change {
    :insert(text) => @context == :after(last_character(text))
    :enter => @context is :after(' ')
    :backspace => @context is :correcting
    :move_caret(_) | :custom(_) => @context is :unknown
  }
}

// A finger that landed on the space bar has gone half of the bar's shorter side along it.
fn is_far_along_bar(bar: Key, landed: Point, at: Point) -> Bool {
  2 * (at.x - landed.x).abs() >= bar.rect.shorter_side()
}

internal spec fn Keyboard.is_moving_caret(self) -> Bool {
  @press is some(pressed)
    and pressed.key.action is :space
    and pressed.gesture is :caret_slide(_)
    and not @has_slide()
}

internal spec fn Keyboard.has_slide(self) -> Bool { @slide is not none }
internal spec fn Keyboard.is_slide_of(self, finger: Int) -> Bool { @slide?.finger == finger }
spec fn Keyboard.is_slide_shifted(self) -> Bool { @slide?.has_shift() == true }

// The finger on a layer key is past being a tap.
internal spec fn Keyboard.has_slid(self) -> Bool { @slide?.gesture is :layer_slide(_) }

// This touch takes that finger further than a tap goes.
internal fn Keyboard.may_start_slide(self, touch: Touch) -> Bool {
  sliding = @slide else return false
  contact = Contact {
    finger: sliding.finger,
    key: sliding.key,
    at: sliding.landed,
    long_at: sliding.long_at,
    is_quick: false,
  }

  touch.finger == contact.finger and touch.phase is :move | :up and not contact.may_reach(touch.at)
}

// A newer finger's strip is due, which ends the slide.
internal spec fn Keyboard.is_slide_over(self, now: Duration) -> Bool {
  @has_slide() and @press is some(pressed) and pressed.is_strip_due(now)
}

// This touch isn't a landing or the end of the slide's finger, and the newer finger makes no edit.
spec fn Keyboard.spares_slide(self, touch: Touch) -> Bool {
  not @is_slide_over(touch.time) and match touch.phase {
    :down => false
    :move => if @press is some(pressed)
        and pressed.finger == touch.finger
        and pressed.key.action is :space {
      pressed.gesture is :tap and not is_far_along_bar(pressed.key, pressed.landed, touch.at)
    }
    :up => not @is_slide_of(touch.finger) and not @is_pressing(touch.finger)
    :cancel => not @is_slide_of(touch.finger)
  }
}

// This finger was the last to land on a layer key, and can still slide.
internal spec fn Keyboard.is_sliding(self, finger: Int) -> Bool {
  @is_slide_of(finger) and @switcher.is_newest(finger)
}

// It still can, on the same layer.
internal spec fn Keyboard.keeps_sliding(self, before: Keyboard, finger: Int) -> Bool {
  @is_sliding(finger)
    and before.slide is some(earlier)
    and @is_sliding_from(earlier.key, earlier.landed)
    and @layer_index() == before.layer_index()
    and (earlier.has_shift() or @is_slide_plain())
}

internal spec fn Keyboard.is_sliding_from(self, key: Key, at: Point) -> Bool {
  @slide is some(sliding) and sliding.key == key and sliding.landed == at
}

internal spec fn Keyboard.is_slide_plain(self) -> Bool { @slide?.has_shift() == false }

internal spec fn Keyboard.way_back(self) -> Size? { @switcher.way_back() }

internal spec fn Keyboard.layer_named(self, name: Str) -> Layer? {
  if @layout.find_layer(name) is some(index) { @layout.layers[index] } else { none }
}

internal spec fn Keyboard.is_press_plain(self) -> Bool { @press?.has_shift() == false }

internal spec fn Keyboard.press_casing(self) -> Casing { @press?.casing else :plain }
internal spec fn Keyboard.is_press_shifted(self) -> Bool { @press?.has_shift() == true }
internal fn Keyboard.has_press(self) -> Bool { @press is not none }

// Returns the key that this finger has a press on.
internal fn Keyboard.key_under(self, finger: Int) -> Key? {
  if @is_pressing(finger) { @press?.key } else { none }
}

internal spec fn Keyboard.layer_index(self) -> Size { @switcher.current }

spec fn Keyboard.is_tapping_space(self) -> Bool {
  @press is some(pressed) and pressed.key.action is :space and pressed.gesture is :tap
}

// The layer that a tap on the space bar would leave.
internal spec fn Keyboard.layer_after_space(self) -> Size {
  if @is_layer_released() and @home is some(layer) { layer } else { @layer_index() }
}

// A tap on the space bar was waiting, in a field that goes back, and its first layer is showing.
internal spec fn Keyboard.has_gone_back(self, before: Keyboard) -> Bool {
  before.is_tapping_space() and before.home == @layer_index() and @is_layer_released()
}

// This touch ends a tap on the space bar, by its lift or by the next landing.
spec fn Keyboard.ends_space_tap(self, touch: Touch) -> Bool {
  pressed = @press else return false
  is_own = touch.finger == pressed.finger
  pressed.key.action is :space and pressed.gesture is :tap and match touch.phase {
    :up => is_own and not is_far_along_bar(pressed.key, pressed.landed, touch.at)
    :down => is_own or aim.nearest_key(@keys(), touch.at) is not none
    :move | :cancel => false
  }
}

spec fn Keyboard.has_layer_key_at(self, at: Point) -> Bool {
  aim.nearest_key(@keys(), at) is some(index) and @keys()[index].action is :layer(_)
}

// No finger is on a key.
internal spec fn Keyboard.is_idle(self) -> Bool {
  @press is none and @slide is none and @shifter.is_released() and @switcher.is_released()
}

internal spec fn Keyboard.is_holding_layer(self, finger: Int) -> Bool {
  @switcher.is_held_by(finger)
}

internal spec fn Keyboard.leads_back(self, finger: Int, layer: Size) -> Bool {
  @switcher.leads_back(finger, layer)
}

internal spec fn Keyboard.is_layer_temporary(self) -> Bool { @switcher.is_temporary() }
internal spec fn Keyboard.is_layer_released(self) -> Bool { @switcher.is_released() }

internal spec fn Keyboard.is_holding_shift(self, finger: Int) -> Bool {
  @shifter.is_held_by(finger)
}

internal spec fn Keyboard.is_shift_on(self) -> Bool { @shifter.is_on() }
internal spec fn Keyboard.shift_state(self) -> Shift { @shifter.state() }
internal spec fn Keyboard.is_shift_on_by_choice(self) -> Bool { @shifter.is_on_by_choice() }
internal spec fn Keyboard.chosen_shift(self) -> Shift { @shifter.chosen() }
internal spec fn Keyboard.is_shift_released(self) -> Bool { @shifter.is_released() }
internal spec fn Keyboard.first_shift_tap(self) -> FirstTap? { @shifter.first_tap() }

internal spec fn Keyboard.has_capitals(self) -> Bool {
  @draft is some(followed) and followed.capitals is not :off
}

internal spec fn Keyboard.keeps_field(self, before: Keyboard) -> Bool {
  @has_capitals() == before.has_capitals() and @home == before.home
}

// Shift is on, or a key that's waiting to be typed could make a capital due.
internal spec fn Keyboard.may_shift_next(self) -> Bool {
  @is_shift_on() or (@has_capitals() and @newest() is not none)
}

internal spec fn Keyboard.has_shift_of(self, before: Keyboard) -> Bool {
  @chosen_shift() == before.chosen_shift() and @shift_state() == before.shift_state()
}

// Nothing is left of any earlier touch.
spec fn Keyboard.starts_with(self, state: Shift) -> Bool {
  @is_idle() and @chosen_shift() == state and @first_shift_tap() is none and @context is :after(' ')
}

// The chosen shift is as it was, except that shifted text has used up one-time shift.
internal spec fn Keyboard.keeps_shift(self, before: Keyboard, edits: [Edit]) -> Bool {
  if before.chosen_shift() is :once
      and (before.is_press_shifted() or before.is_slide_shifted())
      and edits.first() is some(:insert(_)) {
    @chosen_shift() is :off
      or (@chosen_shift() is :once and (before.is_press_plain() or before.is_slide_plain()))
  } else {
    @chosen_shift() == before.chosen_shift()
  }
}

// The chosen shift is as this tap should leave it. Only one that has lifted can come before a lock.
internal spec fn Keyboard.has_tapped_shift(self, before: Keyboard, tap: FirstTap) -> Bool {
  landed = match tap {
    :down(_, time) | :lifted(time) => time
  }

  if before.shift_state() is :locked {
    return @chosen_shift() is :off and @first_shift_tap() is none
  }

  if before.first_shift_tap() is some(:lifted(first))
      and 0s <= landed - first <= @settings.double_tap {
    return @chosen_shift() is :locked
  }

  @first_shift_tap() == tap
    and @chosen_shift() == if before.shift_state() is :off { :once } else { :off }
}

internal proof fn Keyboard.has_shift_holder(self) {
  claim @is_shift_released() or any finger: Int { @is_holding_shift(finger) }

  @shifter.has_holder()
}
