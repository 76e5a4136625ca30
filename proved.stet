// Rules about several touches. Each is a function that makes the touches, with a claim about what
// comes out. Nothing calls them, and the package's users can't import them.

import ./keyboard { Contact, Edit, Key, Keyboard, Layer, Point, Touch }

// A call that can come between any two touches.
pub type Event = touch(Touch) | tick(Duration) | context(Text)

fn send(edit board: Keyboard, event: Event) -> List<Edit> {
  spec before = old board

  // A tap is typed when it ends, and not before.
  claim every contact: Contact {
    if before.is_in_tap(contact) and event.suits(contact) {
      if board.has_press() and not event.has_started(board) {
        result.is_empty() and board.is_in_tap(contact)
      } else if types_something(contact.key) {
        result.size == 1 and is_from(result[0], contact.key, before.is_press_shifted())
      } else {
        result.is_empty()
      }
    }
  }

  // Only its own finger or a landing can end it.
  claim every contact: Contact {
    if before.is_in_tap(contact) and event.prolongs(contact) {
      board.has_press() and board.keeps_press_shift(before)
    }
  }

  // A finger stays on shift until it leaves.
  claim every holder: Int {
    if before.is_holding_shift(holder) and not event.ends(holder) { board.is_holding_shift(holder) }
  }

  // Nothing is typed between presses.
  claim if not before.has_press() {
    result.is_empty() and (event.has_started(board) or not board.has_press())
  }

  claim if event.has_started(board) and event is :touch(landing) { board.has_fresh_press(landing) }

  // A slide along the space bar only moves the caret, however it ends.
  claim if before.is_moving_caret() {
    result.all(change => change is :move_caret(_))
      and (board.is_moving_caret() or not board.has_press() or event.has_started(board))
  }

  // A slide from a layer key goes on until its finger leaves or another lands.
  claim every finger: Int {
    if before.is_sliding(finger) and not event.is_landing() and not event.ends(finger) {
      result.is_empty() and board.keeps_sliding(before, finger)
    }
  }

  claim event.is_landing()
    or event.leaves_layer_key(before)
    or board.way_back() == before.way_back()
  claim if not event.is_landing() and before.is_layer_released() {
    board.is_layer_released() and board.layer_index() == before.layer_index()
  }

  claim every holder: Int {
    if not event.is_landing() and board.is_holding_layer(holder) { before.is_holding_layer(holder) }
  }

  // While no finger lands on shift, only text can change it, and only if it's one-time shift.
  claim if before.is_shift_released() and (board.is_shift_released() or not event.is_landing()) {
    board.is_shift_released() and board.keeps_shift(before, result)
  }

  match event {
    :touch(touch) => board.touch(touch)
    :tick(now) => board.tick(now)
    :context(text) => {
      board.set_context(text)
      []
    }
  }
}

spec fn Event.is_landing(self) -> Bool { self is :touch(touch) and touch.phase is :down }

// This event has just started a press on the keyboard.
spec fn Event.has_started(self, board: Keyboard) -> Bool {
  self is :touch(touch) and touch.phase is :down and board.key_under(touch.finger) is not none
}

// This finger lifts, is canceled, or lands again.
spec fn Event.ends(self, finger: Int) -> Bool {
  self is :touch(touch) and touch.finger == finger and touch.phase is not :move
}

// It ends the touch of a finger that's on one of this keyboard's layer keys.
spec fn Event.leaves_layer_key(self, board: Keyboard) -> Bool {
  self is :touch(touch) and touch.phase is not :move and board.is_holding_layer(touch.finger)
}

// Says whether a touch is still a tap after this event, or ends as one.
fn Event.suits(self, contact: Contact) -> Bool {
  match self {
    :touch(touch) if touch.finger == contact.finger and touch.phase is not :down =>
      touch.phase is not :cancel and contact.may_reach(touch.at) and contact.may_last(touch.time)
    :touch(touch) => contact.may_last(touch.time)
    :tick(now) => contact.may_wait(now)
    :context(_) => true
  }
}

// It's still a tap, and still down.
spec fn Event.prolongs(self, contact: Contact) -> Bool {
  @suits(contact) and not @is_landing() and not @ends(contact.finger)
}

// A landing in the central area of the key at this position in its layer, and the lift's time.
pub data Tap { finger: Int, key: Size, at: Point, landed: Duration, lifted: Duration }

fn Tap.down(self) -> Touch {
  Touch { finger: @finger, phase: :down, at: @at, time: @landed }
}

fn Tap.up(self) -> Touch {
  Touch { finger: @finger, phase: :up, at: @at, time: @lifted }
}

spec fn Tap.is_central(self, layer: Layer) -> Bool {
  @key < layer.keys.size and layer.keys[@key].rect.has_in_center(@at)
}

spec fn Tap.types(self, layer: Layer) -> Bool {
  @is_central(layer) and types_something(layer.keys[@key])
}

fn types_something(key: Key) -> Bool { key.action is :character(_) | :space | :command(_) }

// Says whether an edit is this key's, with or without shift.
spec fn is_exactly(change: Edit, key: Key, is_shifted: Bool) -> Bool {
  match key.action {
    :character(text) => change is :insert(typed)
      and if is_shifted { key.text(true) == typed } else { typed == text }
    :space => change is :insert(" ")
    :command(command) => change == command
    :shift | :layer(_) => false
  }
}

spec fn is_from(change: Edit, key: Key, may_be_shifted: Bool) -> Bool {
  is_exactly(change, key, false) or (may_be_shifted and is_exactly(change, key, true))
}

// What happens while a finger is down, and where it lifts.
pub data Course { events: List<Event>, end: Point, is_quick: Bool }

// The finger only wobbles until it lifts, and no other one lands.
spec fn Tap.is_steady(self, course: Course, board: Keyboard) -> Bool {
  if not @types(board.layer()) or board.is_holding_layer(@finger) { return false }
  contact = Contact {
    finger: @finger,
    key: board.layer().keys[@key],
    at: @at,
    long_at: board.long_at(@landed),
    is_quick: course.is_quick,
  }

  contact.may_reach(course.end)
    and contact.may_last(@lifted)
    and every event in course.events { event.prolongs(contact) }
}

// A tap in a key's central area types that key, whatever came before and whatever happens
// meanwhile.
pub fn central_tap(edit board: Keyboard, tap: Tap, course: Course) -> List<Edit> {
  proved require tap.is_steady(course, board)

  spec before = old board
  spec key = before.layer().keys[tap.key]
  claim result.size == 1 and is_from(result[0], key, before.is_shift_on())

  // It's shifted if another finger stays on shift, whichever state shift is in.
  claim every holder: Int {
    if holder != tap.finger
        and before.is_holding_shift(holder)
        and before.layer().has_shift_key()
        and every event in course.events { not event.ends(holder) } {
      is_exactly(result[0], key, true)
    }
  }

  // With no other finger down, shift decides its text, and text uses up one-time shift.
  claim if before.is_idle() {
    board.is_idle()
      and board.layer_index() == before.layer_index()
      and if key.action is :character(_) and before.layer().has_shift_key() {
        is_exactly(result[0], key, before.shift_state() is not :off)
          and board.shift_state() == if before.shift_state() is :locked { :locked } else { :off }
      }
  }

  contact = Contact {
    finger: tap.finger,
    key: board.layer().keys[tap.key],
    at: tap.at,
    long_at: board.long_at(tap.landed),
    is_quick: course.is_quick,
  }

  _ = board.touch(tap.down())
  prove board.has_landed(before, tap.down(), key)
  prove board.is_in_tap(contact)
  prove every holder: Int {
    if holder != tap.finger and before.is_holding_shift(holder) { board.is_holding_shift(holder) }
  }

  prove if before.is_idle() {
    board.is_shift_released()
      and board.is_layer_released()
      and board.layer_index() == before.layer_index()
      and board.shift_state() == before.shift_state()
      and board.is_press_shifted()
        == (before.shift_state() is not :off and before.layer().has_shift_key())
  }

  edits = stay_down(edit board, contact, course.events)
  edits + lift(edit board, contact, Touch { ..tap.up(), at: course.end })
}

// The part of a tap between its landing and its lift.
fn stay_down(edit board: Keyboard, contact: Contact, events: [Event]) -> List<Edit> {
  proved require board.is_in_tap(contact) and every event in events { event.prolongs(contact) }

  spec before = old board
  claim result.is_empty() and board.is_in_tap(contact) and board.is_undisturbed(before)
  claim every holder: Int {
    if before.is_holding_shift(holder) and every event in events { not event.ends(holder) } {
      board.is_press_shifted() == before.is_press_shifted()
    }
  }

  var edits = List<Edit>()
  for done, event in events {
    invariant edits.is_empty() and board.is_in_tap(contact) and board.is_undisturbed(before)
    invariant every holder: Int {
      if before.is_holding_shift(holder)
          and every earlier in events[..done] { not earlier.ends(holder) } {
        board.is_holding_shift(holder) and board.is_press_shifted() == before.is_press_shifted()
      }
    }

    edits += send(edit board, event)
  }

  edits
}

fn lift(edit board: Keyboard, contact: Contact, touch: Touch) -> List<Edit> {
  proved require board.is_in_tap(contact) and types_something(contact.key)
  proved require touch.finger == contact.finger and touch.phase is :up
  proved require contact.may_reach(touch.at) and contact.may_last(touch.time)

  spec before = old board
  claim result.size == 1 and is_exactly(result[0], contact.key, before.is_press_shifted())
  claim not board.has_press()
  claim if before.is_shift_released() and before.is_layer_released() {
    board.is_idle()
      and board.layer_index() == before.layer_index()
      and board.keeps_shift(before, result)
  }

  board.touch(touch)
}

// A tap on shift turns it on for one text, or off, or locks it if it's the second of a double tap.
pub fn tap_shift(edit board: Keyboard, tap: Tap, events: [Event], end: Point) -> List<Edit> {
  proved require board.is_idle() and tap.is_central(board.layer())
  proved require board.layer().keys[tap.key].action is :shift
  proved require every event in events { not event.is_landing() and not event.ends(tap.finger) }

  spec before = old board
  claim result.is_empty() and board.is_idle() and board.layer_index() == before.layer_index()
  claim board.has_tapped_shift(before, tap.landed)

  var edits = board.touch(tap.down())
  for event in events {
    invariant edits.is_empty() and not board.has_press() and board.is_layer_released()
    invariant board.layer_index() == before.layer_index()
    invariant board.has_tapped_shift(before, tap.landed)
    invariant every holder: Int { board.is_holding_shift(holder) == (holder == tap.finger) }

    edits += send(edit board, event)
  }

  edits += board.touch(Touch { ..tap.up(), at: end })
  proof board.has_shift_holder()
  edits
}

// A tap, and what happens before its finger lands.
pub data Stroke { pause: List<Event>, tap: Tap, course: Course }

// Of any number of taps on characters, one-time shift shifts the first, and locked shift all.
pub fn type_characters(edit board: Keyboard, strokes: [Stroke]) -> List<Edit> {
  proved require board.is_idle() and board.layer().has_shift_key()
  proved require every stroke in strokes {
    stroke.tap.is_steady(stroke.course, board)
      and board.layer().keys[stroke.tap.key].action is :character(_)
      and every event in stroke.pause { not event.is_landing() }
  }

  spec before = old board
  claim result.size == strokes.size
    and every i, change in result { is_typed_at(i, change, strokes[i].tap, before) }

  var edits = List<Edit>()
  for done, stroke in strokes {
    invariant board.is_idle() and board.layer_index() == before.layer_index()
    invariant board.shift_state()
      == if before.shift_state() is :once and done > 0 { :off } else { before.shift_state() }
    invariant edits.size == done
      and every i, change in edits { is_typed_at(i, change, strokes[i].tap, before) }

    edits += pause(edit board, stroke.pause)
    edits += central_tap(edit board, stroke.tap, stroke.course)
  }

  edits
}

// This is the edit for a tap that has this many before it, starting from this keyboard.
spec fn is_typed_at(earlier: Int, change: Edit, tap: Tap, start: Keyboard) -> Bool {
  is_shifted = start.shift_state() is :locked or (start.shift_state() is :once and earlier == 0)
  start.layer().keys.get(tap.key) is some(key) and is_exactly(change, key, is_shifted)
}

// Until a finger lands, nothing is typed, and shift and the layer stay as they are.
pub fn pause(edit board: Keyboard, events: [Event]) -> List<Edit> {
  proved require board.is_idle() and every event in events { not event.is_landing() }

  spec before = old board
  claim result.is_empty() and board.is_idle() and board.layer_index() == before.layer_index()
  claim board.shift_state() == before.shift_state()
    and board.first_shift_tap() == before.first_shift_tap()

  var edits = List<Edit>()
  for event in events {
    invariant edits.is_empty() and board.is_idle() and board.layer_index() == before.layer_index()
    invariant board.shift_state() == before.shift_state()
      and board.first_shift_tap() == before.first_shift_tap()

    edits += send(edit board, event)
  }

  edits
}

// The keys that fingers landed on, apart from shift and layer keys, and the edits that came out.
pub data Run { keys: List<Key> = [], edits: List<Edit> = [] }

// Any number of taps come out once each, in the order that they landed, however they overlap and
// whatever is held. `quick` has the positions of the landings that start quick taps. It returns
// none if some touch isn't a tap, or the last one is still down.
pub fn taps_in_order(edit board: Keyboard, events: [Event], quick: Set<Size>) -> Run? {
  proved require not board.has_press()

  claim if result is some(run) {
    run.edits.size == run.keys.size
      and every i, change in run.edits { is_from(change, run.keys[i], true) }
  }

  var run = Run {}, newest: Contact? = none
  for position, event in events {
    invariant if newest is some(contact) { board.is_in_tap(contact) } else { not board.has_press() }
    invariant if newest is some(contact) and types_something(contact.key) {
      run.keys.size == run.edits.size + 1 and run.keys[run.edits.size] == contact.key
    } else {
      run.keys.size == run.edits.size
    }

    invariant every i, change in run.edits { is_from(change, run.keys[i], true) }

    if newest is some(contact) and not event.suits(contact) { return none }
    run.edits += send(edit board, event)
    if event is :touch(touch)
        and touch.phase is :down
        and board.key_under(touch.finger) is some(key) {
      newest = Contact {
        finger: touch.finger,
        key,
        at: touch.at,
        long_at: board.long_at(touch.time),
        is_quick: quick.has(position),
      }

      if types_something(key) { run.keys.push(key) }
    } else if not board.has_press() {
      newest = none
    }
  }

  if newest is none { run } else { none }
}

// Two overlapping taps come out once each, in the order that they landed, whichever lifts first.
pub fn overlapping_taps(
  edit board: Keyboard,
  first: Tap,
  second: Tap,
  is_nested: Bool,
) -> List<Edit> {
  proved require board.is_idle() and first.finger != second.finger
  proved require first.types(board.layer()) and second.types(board.layer())

  spec keys = (old board).layer().keys
  claim result.size == 2
  claim is_from(result[0], keys[first.key], (old board).is_shift_on())
    and is_from(result[1], keys[second.key], (old board).is_shift_on())

  var edits = board.touch(first.down())
  prove edits.is_empty() and board.is_layer_released() and identical(board.layer().keys, keys)
  prove board.is_tapping(first.finger, first.at, keys[first.key], (old board).is_shift_on())
  prove if not (old board).is_shift_on() { not board.is_shift_on() }
  prove not board.is_holding_shift(first.finger)
  edits += board.touch(second.down())
  prove not board.is_holding_shift(first.finger)
  prove edits.size == 1 and is_from(edits[0], keys[first.key], (old board).is_shift_on())
  prove board.is_tapping(second.finger, second.at, keys[second.key], (old board).is_shift_on())
  if not is_nested { edits += board.touch(first.up()) }
  prove edits.size == 1 and is_from(edits[0], keys[first.key], (old board).is_shift_on())
  prove board.is_tapping(second.finger, second.at, keys[second.key], (old board).is_shift_on())
  edits += board.touch(second.up())
  prove edits.size == 2 and not board.has_press()
  if is_nested { edits += board.touch(first.up()) }
  edits
}

// A slide from a layer key to a symbol types it once, whatever path it takes and whatever the
// fingers that were already down do. It restores the layer unless one of those leaves a layer key.
pub fn slide_to_symbol(
  edit board: Keyboard,
  start: Tap,
  events: [Event],
  symbol: Key,
  end: Point,
) -> List<Edit> {
  proved require start.is_central(board.layer()) and not board.is_holding_layer(start.finger)
  proved require board.layer().keys[start.key].action is :layer(name)
    and board.has_key(name, symbol)
  proved require symbol.action is :character(_) and symbol.rect.has(end)
  proved require not board.layer().keys[start.key].rect.has(end)
  proved require every event in events { not event.is_landing() and not event.ends(start.finger) }

  spec before = old board
  claim result.size == 1 and is_from(result[0], symbol, before.is_shift_on())
  claim if every event in events { not event.leaves_layer_key(before) } {
    board.layer_index() == before.layer_index()
  }

  spec layer_key = board.layer().keys[start.key]
  _ = board.touch(start.down())
  var edits = List<Edit>()
  for done, event in events {
    invariant edits.is_empty() and board.layer().keys.has(symbol)
    invariant board.is_sliding(start.finger) and board.has_landed_at(layer_key, start.at)
    invariant if not before.is_shift_on() { board.is_unshifted() }
    invariant every holder: Int {
      if holder != start.finger and board.is_holding_layer(holder) {
        before.is_holding_layer(holder)
      }
    }

    invariant if every earlier in events[..done] { not earlier.leaves_layer_key(before) } {
      board.way_back() == before.layer_index()
    }

    edits += send(edit board, event)
  }

  edits + board.touch(Touch { ..start.up(), at: end })
}

// Once anything has been typed under a layer key, its lift restores the layer, wherever its finger
// went and whatever the others did. If one of them is still on a layer key, that has to lift too.
pub fn hold_layer_key(edit board: Keyboard, hold: Tap, events: [Event], end: Point) -> List<Edit> {
  proved require board.is_layer_released() and hold.is_central(board.layer())
  proved require board.layer().keys[hold.key].action is :layer(_)
  proved require every event in events { not event.ends(hold.finger) }

  claim if not result.is_empty() and board.is_layer_released() {
    board.layer_index() == (old board).layer_index()
  }

  _ = board.touch(hold.down())
  var edits = List<Edit>()
  for event in events {
    invariant board.leads_back(hold.finger, (old board).layer_index())
    invariant edits.is_empty() or board.is_layer_temporary()

    edits += send(edit board, event)
  }

  _ = board.touch(Touch { ..hold.up(), at: end })
  edits
}
