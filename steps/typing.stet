// Turns a finger that has finished into edits, a slide first and then a press. Like those in
// fingers.stet, the claims here sum up each step for its callers.

part of keyboard

// Types the press, after any slide. Returns whether it was a tap on the space bar.
fn Keyboard.finish_press(edit self, edit edits: List<Edit>) -> Bool {
  spec before = old self
  claim result == before.is_tapping_space()
  claim @has_added(before, edits, old edits)
    and @keeps_fingers(before, edits.size > (old edits).size)
  claim if before.has_press() {
    edits == old edits + as_list(before.symbol()) + as_list(before.next_edit())
      and @newest() is none
  } else {
    edits == old edits and identical(self, before)
  }

  claim if before.is_shift_released() { @keeps_shift(before, edits[(old edits).size..]) }

  if @press is not none { @finish_slide(edit edits) }
  finished = @press.take() else return false
  @type_outcome(finished, edit edits)
  finished.key.action is :space and finished.gesture is :tap
}

// Ends any slide from a layer key, and types the symbol that it's on.
fn Keyboard.finish_slide(edit self, edit edits: List<Edit>) {
  spec before = old self
  claim edits == old edits + as_list(before.symbol()) and not @has_slide()
  claim @has_added(before, edits, old edits) and @keeps_fingers(before, before.symbol() is not none)
  claim differs_only_in_shift(@press, before.press)
    and @follows_slide(before)
    and identical(@next_edit(), before.next_edit())
  claim if not before.would_use_up_shift() { identical(@press, before.press) }
  claim if before.symbol() is some(symbol) {
    symbol is :insert(_) and not @shifter.is_tapped() and @has_shift_after_slide(before)
  } else {
    identical(self, Keyboard { ..before, slide: none })
  }

  finished = @slide.take() else return
  uses_up_shift = finished.has_shift()
    and @shifter.state() is :once
    and @shifter.is_released()
    and finished.outcome() is not none
  @type_outcome(finished, edit edits)

  // One-time shift gives one capital, though the next key has already landed.
  if uses_up_shift { @unshift() }
}

// Takes shift from the keys that are still down.
fn Keyboard.unshift(edit self) {
  proved require @press?.has_strip() != true

  spec before = old self
  claim differs_only_in_shift(@slide, before.slide) and differs_only_in_shift(@press, before.press)
  claim not @is_slide_shifted() and not @is_press_shifted()
  claim identical(@symbol(), plain_outcome_of(before.slide))
    and identical(@next_edit(), plain_outcome_of(before.press))

  if edit @slide is some(sliding) { sliding.unshift(@layout) }
  if edit @press is some(pressed) { pressed.unshift(@layout) }
}

fn Keyboard.type_outcome(edit self, finished: Press, edit edits: List<Edit>) {
  spec before = old self
  claim edits == old edits + as_list(finished.outcome())
  claim @has_added(before, edits, old edits)
    and @keeps_fingers(before, finished.outcome() is not none)
  claim if finished.outcome() is some(:insert(_)) {
    if before.is_shift_released() {
      @chosen_shift()
        == if before.shift_state() is :once and finished.has_shift() {
          :off
        } else {
          before.chosen_shift()
        }
    }
  } else {
    @shifter.keeps_choices(before.shifter)
      and (@draft is not none or identical(@shifter, before.shifter))
  }

  claim if finished.outcome() is none { identical(self, before) }

  outcome = finished.outcome() else return
  if outcome is :insert(_) { @shifter.use_up(finished.has_shift()) }
  @emit(outcome, edit edits)
}

// Every edit goes out through here, so that the keyboard can follow it.
fn Keyboard.emit(edit self, take change: Edit, edit edits: List<Edit>) {
  // An automatic capital never overrules what the user did with shift.
  claim @shifter.keeps_choices(old @shifter)

  @context = Context.left_by(change)
  if edit @draft is some(followed) and followed.apply(change) { @update_capital() }
  @switcher.make_held()
  edits.push(change)
}

// Turns an automatic capital on or off. Call it only when the draft is new or has changed, or it
// would bring back a capital that the user has turned off.
fn Keyboard.update_capital(edit self) {
  if @draft is some(followed) { @shifter.offer_capital(followed.is_capital_due()) }
}
