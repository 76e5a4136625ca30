// Edits come out once each, and in order: a slide's symbol, and then the press's.

part of keyboard

// What `touch` claims.

// Any landing either types the press before it, or misses and leaves that press for later.
spec fn Keyboard.makes_way_for_landing(
  self,
  before: Keyboard,
  touch: Touch,
  edits: [Edit],
) -> Bool {
  if touch.phase is :down {
    if @is_pressing(touch.finger) or @press is none {
      @has_made_way(before, touch.finger, edits)
        and if @has_press() or @is_slide_of(touch.finger) { @has_fresh_press(before, touch) }
    } else {
      @has_only_slid(before, edits) and @keeps_press(before, touch.time)
    }
  }
}

// A finger that has no press can only end a slide, and leaves the newer press alone. A slide or a
// finger on shift can open that press's strip, or unshift it by leaving shift off.
spec fn Keyboard.spares_newer_press(self, before: Keyboard, touch: Touch, edits: [Edit]) -> Bool {
  if touch.phase is not :down and not before.is_pressing(touch.finger) {
    @has_at_most_slid(before, edits)
      and if not before.is_slide_of(touch.finger) { @has_only_slid(before, edits) }
      and if before.is_holding_shift(touch.finger) or before.has_slide() {
        @keeps_press(before, touch.time)
          and (@press?.casing == before.press?.casing
            or ((touch.phase is :up or before.is_slide_over(touch.time))
              and not @is_shift_on_by_choice()
              and @is_press_plain()))
      } else {
        identical(@press, before.press)
      }
  }
}

// Other fingers can't move a slide, or type before it. If one ends it, its symbol comes first.
spec fn Keyboard.types_slide_first(self, before: Keyboard, touch: Touch, edits: [Edit]) -> Bool {
  if before.slide is some(earlier) and earlier.finger != touch.finger {
    if @slide is some(sliding) and sliding.finger == earlier.finger {
      edits.is_empty()
        and sliding.continues(earlier, touch.time)
        and if not before.is_holding_shift(touch.finger) { sliding.casing == earlier.casing }
    } else {
      before.has_symbol_first(edits)
        or (touch.phase is :down and before.is_pending_after_shift_tap(touch.finger, edits))
    }
  }
}

// What `tick` claims.

// A key that's due to repeat does so once, after any slide's symbol. Any other press is kept, and
// only a slide that its strip ends can type.
spec fn Keyboard.types_only_when_due(self, before: Keyboard, now: Duration, edits: [Edit]) -> Bool {
  if before.is_repeat_due(now) {
    before.press?.key.action is :command(command)
      and before.has_symbol_first(edits)
      and edits.size == before.symbol_count() + 1
      and edits.last() == command
      and not @has_slide()
      and @press?.finger == before.press?.finger
      and @press?.key == before.press?.key
      and @press?.gesture is :repeating
  } else {
    @has_only_slid(before, edits)
      and @keeps_press(before, now)
      and @follows_slide(before)
      and if before.is_slide_over(now) { not @has_slide() } else { identical(@slide, before.slide) }
  }
}

// Terms.

spec fn as_list(change: Edit?) -> [Edit] {
  if change is some(made) { [made] } else { [] }
}

// Returns what the slide and the press would each type by themselves. A proof calls it because
// the prover only knows the results of calls that it has seen return.
internal fn Keyboard.outcomes(self) -> (Edit?, Edit?) { (@slide?.outcome(), @press?.outcome()) }

// What a finger would type if it lifted now. Most proofs only pass this along, and that of `touch`
// takes several times as long if it isn't opaque.
spec fn outcome_of(finger: Press?) -> Edit? {
  opaque

  claim if result is some(change) { finger is some(pressed) and could_type(pressed, change) }

  pressed = finger else return none
  pressed.outcome()
}

// This edit suits the finger's key and gesture.
spec fn could_type(pressed: Press, change: Edit) -> Bool {
  match pressed.gesture {
    :caret_slide(_) | :repeating => false
    :layer_slide(_) => change is :insert(_) and is_on_symbol(pressed)
    :choosing(strip) => change is :insert(typed) and typed == strip.choice()
    :tap | :strip_opened(_, _) => match pressed.key.action {
      :character(_) | :space => change is :insert(typed)
        and (pressed.key.text(false) == typed or pressed.key.text(true) == typed)
      :command(command) => change == command
      :shift | :layer(_) => false
    }
  }
}

// What it would type if it lost its shift first.
spec fn plain_outcome_of(finger: Press?) -> Edit? {
  opaque

  claim if result is some(change) and finger is some(pressed) {
    match pressed.key.action {
      :character(own) => change is :insert(typed) and typed == own
      :layer(_) => change is :insert(_) and is_on_symbol(pressed)
      :space | :command(_) | :shift => true
    }
  }

  pressed = finger else return none
  key = pressed.current_key() else return none
  match key.action {
    _ if pressed.gesture is :caret_slide(_) | :repeating => none
    :character(text) => :insert(text)
    :space => :insert(" ")
    :command(command) if pressed.gesture is :tap => command
    else => none
  }
}

// The edit that finishing the slide would make.
spec fn Keyboard.symbol(self) -> Edit? { outcome_of(@slide) }

internal spec fn Keyboard.symbol_count(self) -> Int {
  if @symbol() is none { 0 } else { 1 }
}

// The edit that finishing the press would then make.
spec fn Keyboard.next_edit(self) -> Edit? {
  if @would_use_up_shift() { plain_outcome_of(@press) } else { outcome_of(@press) }
}

// The edits that finishing the slide and then the press would make.
spec fn Keyboard.pending(self) -> [Edit] { as_list(@symbol()) + as_list(@next_edit()) }

internal spec fn Keyboard.is_pending(self, edits: [Edit]) -> Bool { edits == @pending() }

// These are the edits that they would make once this finger had left shift off, or left one-time
// shift for the slide to use up.
internal spec fn Keyboard.is_pending_after_shift_tap(self, finger: Int, edits: [Edit]) -> Bool {
  @is_holding_shift(finger)
    and (edits == as_list(plain_outcome_of(@slide)) + as_list(plain_outcome_of(@press))
      or (@symbol() is some(symbol) and edits == [symbol] + as_list(plain_outcome_of(@press))))
}

// This finger's landing has typed all that was waiting, or else only a slide was, which goes on.
spec fn Keyboard.has_made_way(self, before: Keyboard, finger: Int, edits: [Edit]) -> Bool {
  if @has_slide() and not @is_slide_of(finger) {
    before.has_slide() and not before.has_press() and edits.is_empty()
  } else {
    before.is_pending(edits) or before.is_pending_after_shift_tap(finger, edits)
  }
}

// These edits begin with the slide's symbol, if it's on one.
internal spec fn Keyboard.has_symbol_first(self, edits: [Edit]) -> Bool {
  if @symbol() is some(symbol) {
    edits.size > 0 and edits[0] == symbol and symbol is :insert(_)
  }
}

// Nothing has been typed but the symbol that a slide was on, and that only if the slide has ended.
spec fn Keyboard.has_only_slid(self, before: Keyboard, edits: [Edit]) -> Bool {
  if @has_slide() {
    before.has_slide() and edits.is_empty()
  } else {
    edits == as_list(before.symbol())
  }
}

// The same goes, but the slide may have moved first, or been canceled.
internal spec fn Keyboard.has_at_most_slid(self, before: Keyboard, edits: [Edit]) -> Bool {
  (before.has_slide() or not @has_slide())
    and (edits.is_empty()
      or (before.has_slide() and not @has_slide() and edits.size == 1 and edits[0] is :insert(_)))
}

spec fn Keyboard.is_repeat_due(self, now: Duration) -> Bool {
  @press is some(pressed)
    and can_repeat(pressed.key)
    and pressed.deadline is some(deadline)
    and now >= deadline
}
