// Taps come out once each, and in order.

part of proved

// The keys that fingers landed on, apart from shift and layer keys, and the edits that came out.
pub data Run { keys: List<Key> = [], edits: List<Edit> = [] }

// Any number of taps come out once each, in the order that they landed, however they overlap and
// whatever is held. `quick` has the positions of the landings that start quick taps. It returns
// none if some touch isn't a tap, or the last one that types is still down.
pub fn taps_in_order(edit board: Keyboard, events: [Event], quick: Set<Size>) -> Run? {
  proved require not board.has_press() and not board.has_slid()

  claim if result is some(run) {
    run.edits.size == run.keys.size
      and every i, change in run.edits { is_from(change, run.keys[i], true) }
  }

  var run = Run {}, newest: Contact? = none
  for position, event in events {
    invariant if newest is some(contact) { board.is_in_tap(contact) } else { not board.has_press() }
    invariant not board.has_slid()
    invariant if newest is some(contact) {
      run.keys.size == run.edits.size + 1 and run.keys[run.edits.size] == contact.key
    } else {
      run.keys.size == run.edits.size
    }

    // So only the newest key can be waiting, and the ones before it have come out in order.
    invariant every i, change in run.edits { is_from(change, run.keys[i], true) }

    if newest is some(contact) and not event.suits(contact) { return none }
    if event.may_start_slide(board) { return none }
    run.edits += send(edit board, event)
    if event is :touch(touch)
        and touch.phase is :down
        and board.key_under(touch.finger) is some(key) {
      newest = board.contact(touch, key, quick.has(position))
      run.keys.push(key)
    } else if not board.has_press() {
      newest = none
    }
  }

  if newest is none { run } else { none }
}

// Two overlapping taps come out once each, in the order that they landed, whichever lifts first.
pub fn overlapping_taps(
  edit board: Keyboard,
  first: Tap,
  second: Tap,
  is_nested: Bool,
) -> List<Edit> {
  proved require board.is_idle() and first.finger != second.finger
  proved require first.types(board.layer()) and second.types(board.layer())

  spec keys = (old board).layer().keys
  spec may_shift_second = (old board).is_shift_on() or (old board).has_capitals()
  claim result.size == 2
  claim is_from(result[0], keys[first.key], (old board).is_shift_on())
    and is_from(result[1], keys[second.key], may_shift_second)

  spec earlier = first.contact(board)
  later = second.contact(board)
  var edits = board.touch(first.down())
  prove edits.is_empty() and board.is_layer_released() and identical(board.layer().keys, keys)
  prove board.is_in_tap(earlier) and not board.has_slide()
  prove if not (old board).is_shift_on() {
    not board.is_shift_on() and not board.is_press_shifted()
  }

  spec waiting = board
  _ = board.outcomes()
  edits += board.touch(second.down())
  proof tap_is_pending(waiting, earlier, second.finger, edits)
  prove edits.size == 1 and is_from(edits[0], keys[first.key], (old board).is_shift_on())
  prove board.is_in_tap(later) and not board.has_slide()
  prove if not may_shift_second { not board.is_press_shifted() }
  if not is_nested { edits += send(edit board, :touch(first.up())) }
  prove edits.size == 1 and is_from(edits[0], keys[first.key], (old board).is_shift_on())
  prove board.is_in_tap(later) and not board.has_slide()
  prove if not may_shift_second { not board.is_press_shifted() }
  edits += lift(edit board, later, second.up())
  if is_nested { edits += send(edit board, :touch(first.up())) }
  edits
}
