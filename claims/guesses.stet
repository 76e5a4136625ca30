// A guess only swaps a letter for a likelier one.

part of keyboard

// What `touch` claims.

// A near miss types the press before it, and starts a tap on the closest key or a likelier letter.
// A far one starts nothing.
spec fn Keyboard.takes_near_miss(self, before: Keyboard, touch: Touch, edits: [Edit]) -> Bool {
  if touch.phase is :down and not before.is_holding_layer(touch.finger) {
    if aim.nearest_key(before.keys(), touch.at) is some(index) {
      closest = before.keys()[index]
      @has_made_way(before, touch.finger, edits)
        and (@has_landed(before, touch, closest) or @has_guessed(before, touch, closest))
    } else {
      not @is_pressing(touch.finger)
        and not @is_slide_of(touch.finger)
        and not @is_holding_shift(touch.finger)
    }
  }
}

// Guesses go by the last edit.
spec fn Keyboard.guesses_by_last_edit(self, before: Keyboard, edits: [Edit]) -> Bool {
  if edits.last() is some(change) { @knows_of(change) } else { @context == before.context }
}

// What `tick` claims.

// Guesses go by a tick's last edit, and any edit makes a hold of a finger on a layer key.
spec fn Keyboard.follows_ticked_edits(self, before: Keyboard, edits: [Edit]) -> Bool {
  if edits.last() is some(change) {
    @knows_of(change) and (@is_layer_released() or @is_layer_temporary())
  } else {
    identical(@switcher, before.switcher) and @context == before.context
  }
}

// Terms.

// A touch has landed on a letter in its reach, which is likelier than the closest one.
spec fn Keyboard.has_guessed(self, before: Keyboard, touch: Touch, closest: Key) -> Bool {
  pressed = @press else return false
  @favors_likely_letters
    and @has_landed(before, touch, pressed.key)
    and before.keys().has(pressed.key)
    and aim.is_in_reach(pressed.key, touch.at)
    and @context is :after(previous)
    and prefers(pressed.key, closest, @draft, @pairs, previous, pressed.casing)
}

// In a field with entries, it's those that say which letter is likelier.
spec fn prefers(
  guess: Key,
  drawn: Key,
  text: Draft?,
  counts: Pairs,
  previous: Char,
  current: Casing,
) -> Bool {
  opaque
  if text is some(followed) and followed.entries is some(list) {
    followed.text is not none and aim.is_brighter(guess, drawn, list, current)
  } else {
    aim.is_likelier(guess, drawn, counts, previous, current)
  }
}

// The character before the caret is the one that this edit leaves there, if it tells.
spec fn Keyboard.knows_of(self, change: Edit) -> Bool {
  match change {
    :insert(text) => @context == :after(last_character(text))
    :enter => @context is :after(' ')
    :backspace => @context is :correcting
    :move_caret(_) | :custom(_) => @context is :unknown
  }
}
