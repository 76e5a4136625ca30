// One tap on shift gives one capital, and locked shift stays on.

part of proved

// A tap on shift turns it on for one text, or off, or locks it if it's the second of a double tap.
pub fn tap_shift(edit board: Keyboard, tap: Tap, events: [Event], end: Point) -> List<Edit> {
  proved require board.is_idle() and tap.is_central(board.layer())
  proved require board.layer().keys[tap.key].action is :shift
  proved require every event in events { not event.is_landing() and not event.ends(tap.finger) }

  spec before = old board
  claim result.is_empty() and board.is_idle() and board.layer_index() == before.layer_index()
  claim board.has_tapped_shift(before, :lifted(tap.landed)) and board.keeps_field(before)

  var edits = board.touch(tap.down())
  for event in events {
    invariant edits.is_empty()
      and not board.has_press()
      and not board.has_slide()
      and board.is_layer_released()
    invariant board.layer_index() == before.layer_index()
    invariant board.has_tapped_shift(before, :down(tap.finger, tap.landed))
      and board.keeps_field(before)
    invariant every holder: Int { board.is_holding_shift(holder) == (holder == tap.finger) }

    edits += send(edit board, event)
  }

  edits += board.touch(Touch { ..tap.up(), at: end })
  proof board.has_shift_holder()
  edits
}

// A tap, and what happens before its finger lands.
pub data Stroke { pause: List<Event>, tap: Tap, course: Course }

// Of any number of taps on characters, one-time shift shifts the first, and locked shift all.
pub fn type_characters(edit board: Keyboard, strokes: [Stroke]) -> List<Edit> {
  proved require board.is_idle() and board.layer().has_shift_key()
  proved require board.shift_state() is :locked or not board.has_capitals()
  proved require every stroke in strokes {
    stroke.tap.is_steady(stroke.course, board)
      and board.layer().keys[stroke.tap.key].action is :character(_)
      and every event in stroke.pause { not event.is_landing() }
  }

  spec before = old board
  claim result.size == strokes.size
    and every i, change in result { is_typed_at(i, change, strokes[i].tap, before) }

  var edits = List<Edit>()
  for done, stroke in strokes {
    invariant board.is_idle() and board.layer_index() == before.layer_index()
    invariant board.keeps_field(before)
    invariant board.shift_state()
      == if before.shift_state() is :once and done > 0 { :off } else { before.shift_state() }
    invariant edits.size == done
      and every i, change in edits { is_typed_at(i, change, strokes[i].tap, before) }

    edits += pause(edit board, stroke.pause)
    edits += central_tap(edit board, stroke.tap, stroke.course)
  }

  edits
}

// This is the edit for a tap that has this many before it, starting from this keyboard.
spec fn is_typed_at(earlier: Int, change: Edit, tap: Tap, start: Keyboard) -> Bool {
  is_shifted = start.shift_state() is :locked or (start.shift_state() is :once and earlier == 0)
  start.layer().keys.get(tap.key) is some(key) and is_exactly(change, key, is_shifted)
}

// Until a finger lands, nothing is typed, and the chosen shift and the layer stay as they are.
pub fn pause(edit board: Keyboard, events: [Event]) -> List<Edit> {
  proved require board.is_idle() and every event in events { not event.is_landing() }

  spec before = old board
  claim result.is_empty() and board.is_idle() and board.layer_index() == before.layer_index()
  claim board.chosen_shift() == before.chosen_shift()
    and board.keeps_field(before)
    and board.first_shift_tap() == before.first_shift_tap()

  var edits = List<Edit>()
  for event in events {
    invariant edits.is_empty() and board.is_idle() and board.layer_index() == before.layer_index()
    invariant board.chosen_shift() == before.chosen_shift()
      and board.keeps_field(before)
      and board.first_shift_tap() == before.first_shift_tap()

    edits += send(edit board, event)
  }

  edits
}
