// A tap in a key's central area types that key.

part of proved

// What happens while a finger is down, and where it lifts.
pub data Course { events: List<Event>, end: Point, is_quick: Bool }

// The finger only wobbles until it lifts, and no other one lands.
spec fn Tap.is_steady(self, course: Course, board: Keyboard) -> Bool {
  if not @types(board.layer()) or board.is_holding_layer(@finger) { return false }
  contact = @contact(board, course.is_quick)
  contact.may_reach(course.end)
    and contact.may_last(@lifted)
    and every event in course.events { event.prolongs(contact) }
}

// A tap in a key's central area types that key, whatever came before and whatever happens
// meanwhile. If another finger could still slide from a layer key, its symbol may come first.
pub fn central_tap(edit board: Keyboard, tap: Tap, course: Course) -> List<Edit> {
  proved require tap.is_steady(course, board)

  spec before = old board
  spec key = before.layer().keys[tap.key]
  claim board.keeps_field(before)
  claim result.size == 1 or (result.size == 2 and before.has_slide())
  claim result.last() is some(change) and is_from(change, key, before.may_shift_next())

  // It's shifted if another finger stays on shift, whichever state shift is in.
  claim every holder: Int {
    if holder != tap.finger
        and before.is_holding_shift(holder)
        and before.layer().has_shift_key()
        and every event in course.events { not event.ends(holder) } {
      result.last() is some(change) and is_exactly(change, key, true)
    }
  }

  // With no other finger down, shift decides its text, and text uses up one-time shift. Only the
  // space bar can change the layer, and in a field that asks, it goes back.
  spec is_shifted =
    before.chosen_shift() is not :off or (before.shift_state() is :once and has_capital(key))
  claim if before.is_idle() {
    board.is_idle()
      and board.layer_index() == layer_after(key, before)
      and if key.action is :character(_) and before.layer().has_shift_key() {
        is_exactly(result[0], key, is_shifted)
          and board.chosen_shift() == if before.shift_state() is :locked { :locked } else { :off }
      }
  }

  contact = tap.contact(board, course.is_quick)
  _earlier_edits = board.touch(tap.down())

  // Without this, the proof that shift is unchanged needs the longer search.
  prove if before.is_idle() {
    _earlier_edits.is_empty() and not board.is_holding_shift(tap.finger)
  }

  prove board.has_landed(before, tap.down(), key)
  prove board.is_in_tap(contact) and (before.has_slide() or not board.has_slide())

  prove if before.is_idle() {
    board.is_shift_released()
      and board.is_layer_released()
      and board.layer_index() == before.layer_index()
      and board.has_shift_of(before)
      and board.is_press_shifted()
        == (before.shift_state() is not :off and before.layer().has_shift_key())
      and board.press_casing().shifts(key) == (is_shifted and before.layer().has_shift_key())
  }

  edits = stay_down(edit board, contact, course.events)
  edits + lift(edit board, contact, Touch { ..tap.up(), at: course.end })
}

spec fn layer_after(key: Key, board: Keyboard) -> Size {
  if key.action is :space { board.layer_after_space() } else { board.layer_index() }
}

// The part of a tap between its landing and its lift.
fn stay_down(edit board: Keyboard, contact: Contact, events: [Event]) -> List<Edit> {
  proved require board.is_in_tap(contact) and every event in events { event.prolongs(contact) }

  spec before = old board
  claim board.has_at_most_slid(before, result)
    and board.is_in_tap(contact)
    and board.is_undisturbed(before)
  claim every holder: Int {
    if before.is_holding_shift(holder) and every event in events { not event.ends(holder) } {
      board.is_holding_shift(holder) and board.press_casing() == before.press_casing()
    }
  }

  var edits = List<Edit>()
  for event in events {
    invariant board.has_at_most_slid(before, edits)
      and board.is_in_tap(contact)
      and board.is_undisturbed(before)

    edits += send(edit board, event)
  }

  edits
}

fn lift(edit board: Keyboard, contact: Contact, touch: Touch) -> List<Edit> {
  proved require board.is_in_tap(contact) and types_something(contact.key)
  proved require touch.finger == contact.finger and touch.phase is :up
  proved require contact.may_reach(touch.at) and contact.may_last(touch.time)

  spec before = old board
  spec count = before.symbol_count()
  claim result.size == count + 1
    and is_exactly(
      result[result.size - 1],
      contact.key,
      before.press_casing().shifts(contact.key) and not before.would_use_up_shift(),
    )
  claim not board.has_press() and not board.has_slide() and board.keeps_field(before)
  claim if before.is_shift_released() and before.is_layer_released() {
    board.is_idle()
      and board.layer_index() == layer_after(contact.key, before)
      and board.keeps_shift(before, result)
  }

  edits = board.touch(touch)

  // Without these, the search for the first claim takes several times as long.
  prove before.is_pending(edits) and edits.size == count + 1
  prove if before.would_use_up_shift() { is_exactly(edits[count], contact.key, false) }
  prove if not before.would_use_up_shift() {
    is_exactly(edits[count], contact.key, before.press_casing().shifts(contact.key))
  }

  edits
}
