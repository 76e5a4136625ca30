// Rules about several touches. Each is a function that makes the touches, with a claim about what
// comes out. Nothing calls them, and the package's users can't import them. This file has
// what they share, and the rules are in its parts.

part proofs/layers, proofs/order, proofs/shift, proofs/taps

import ./casing { has_capital }
import ./keyboard { Contact, Edit, Key, Keyboard, Layer, Point, Touch }

// A call that can come between any two touches.
pub type Event = touch(Touch) | tick(Duration) | context(Text)

// Makes one call. Its claims hold whichever call that is.
fn send(edit board: Keyboard, event: Event) -> List<Edit> {
  spec before = old board

  // A tap is typed when it ends, and not before. Only a slide's symbol can come ahead of it.
  claim every contact: Contact {
    if before.is_in_tap(contact) and event.suits(contact) {
      if board.has_press() and not event.has_started(board) {
        board.has_at_most_slid(before, result)
          and board.is_in_tap(contact)
          and if not before.has_slid() and not event.may_start_slide(before) { result.is_empty() }
      } else {
        ends_with_tap(result, contact, before)
      }
    }
  }

  // Only its own finger or a landing can end it.
  claim every contact: Contact {
    if before.is_in_tap(contact) and event.prolongs(contact) {
      board.has_press() and board.keeps_press_shift(before)
    }
  }

  // A finger stays on shift until it leaves.
  claim every holder: Int {
    if before.is_holding_shift(holder) and not event.ends(holder) { board.is_holding_shift(holder) }
  }

  // Nothing but a slide is typed between presses.
  claim if not before.has_press() {
    (event.has_started(board) or not board.has_press())
      and if not before.has_slid() and not event.may_start_slide(before) { result.is_empty() }
  }

  // A finger on a layer key stays a tap until it goes too far, and only a landing puts one there.
  claim if not before.has_slid() and not event.may_start_slide(before) { not board.has_slid() }
  claim event.is_landing() or before.has_slide() or not board.has_slide()

  claim if event.has_started(board) and event is :touch(landing) {
    board.has_fresh_press(before, landing)
  }

  // A slide along the space bar only moves the caret, however it ends.
  claim if before.is_moving_caret() {
    result.all(change => change is :move_caret(_))
      and (board.is_moving_caret() or not board.has_press() or event.has_started(board))
  }

  // A slide from a layer key goes on until its finger leaves or another lands.
  claim every finger: Int {
    if before.is_sliding(finger)
        and not before.has_press()
        and not event.is_landing()
        and not event.ends(finger) {
      result.is_empty() and board.keeps_sliding(before, finger)
    }
  }

  // It also goes on while a newer finger is still a quick tap.
  claim every finger: Int {
    every contact: Contact {
      if before.is_sliding(finger)
          and before.is_in_tap(contact)
          and contact.is_quick
          and event.prolongs(contact)
          and not event.ends(finger) {
        result.is_empty() and board.keeps_sliding(before, finger)
      }
    }
  }

  claim event.is_landing()
    or event.leaves_layer_key(before)
    or board.way_back() == before.way_back()
  claim if not event.is_landing() and before.is_layer_released() {
    board.is_layer_released()
      and (board.layer_index() == before.layer_index()
        or (board.has_gone_back(before) and not board.has_press()))
  }

  claim every holder: Int {
    if not event.is_landing() and board.is_holding_layer(holder) { before.is_holding_layer(holder) }
  }

  // While no finger lands on shift, only text can change it, and only if it's one-time shift.
  claim if before.is_shift_released() and (board.is_shift_released() or not event.is_landing()) {
    board.is_shift_released() and board.keeps_shift(before, result)
  }

  claim board.keeps_field(before)

  match event {
    :touch(touch) => {
      _ = board.outcomes()
      edits = board.touch(touch)
      prove every contact: Contact {
        if before.is_in_tap(contact)
            and event.suits(contact)
            and (not board.has_press() or event.has_started(board)) {
          before.is_pending(edits) or before.is_pending_after_shift_tap(touch.finger, edits)
        }
      }

      edits
    }
    :tick(now) => board.tick(now)
    :context(text) => {
      board.set_context(text)
      []
    }
  }
}

// These edits are any slide's symbol, and then this tap's key.
spec fn ends_with_tap(edits: [Edit], contact: Contact, before: Keyboard) -> Bool {
  count = before.symbol_count()
  edits.size == count + 1 and is_from(edits[count], contact.key, before.is_press_shifted())
}

proof fn tap_is_pending(board: Keyboard, contact: Contact, finger: Int, edits: [Edit]) {
  require board.outcomes() returns _

  claim if board.is_in_tap(contact)
      and (board.is_pending(edits) or board.is_pending_after_shift_tap(finger, edits)) {
    ends_with_tap(edits, contact, board)
  }
}

spec fn Event.is_landing(self) -> Bool { self is :touch(touch) and touch.phase is :down }

// This event has just started a press on the keyboard.
spec fn Event.has_started(self, board: Keyboard) -> Bool {
  self is :touch(touch) and touch.phase is :down and board.key_under(touch.finger) is not none
}

fn Event.may_start_slide(self, board: Keyboard) -> Bool {
  self is :touch(touch) and board.may_start_slide(touch)
}

// This finger lifts, is canceled, or lands again.
spec fn Event.ends(self, finger: Int) -> Bool {
  self is :touch(touch) and touch.finger == finger and touch.phase is not :move
}

// It ends the touch of a finger that's on one of this keyboard's layer keys.
spec fn Event.leaves_layer_key(self, board: Keyboard) -> Bool {
  self is :touch(touch) and touch.phase is not :move and board.is_holding_layer(touch.finger)
}

// Says whether a touch is still a tap after this event, or ends as one.
fn Event.suits(self, contact: Contact) -> Bool {
  match self {
    :touch(touch) if touch.finger == contact.finger and touch.phase is not :down =>
      touch.phase is not :cancel and contact.may_reach(touch.at) and contact.may_last(touch.time)
    :touch(touch) => contact.may_last(touch.time)
    :tick(now) => contact.may_wait(now)
    :context(_) => true
  }
}

// It's still a tap, and still down.
spec fn Event.prolongs(self, contact: Contact) -> Bool {
  @suits(contact) and not @is_landing() and not @ends(contact.finger)
}

// A landing in the central area of the key at this position in its layer, and the lift's time.
pub data Tap { finger: Int, key: Size, at: Point, landed: Duration, lifted: Duration }

fn Tap.down(self) -> Touch {
  Touch { finger: @finger, phase: :down, at: @at, time: @landed }
}

fn Tap.up(self) -> Touch {
  Touch { finger: @finger, phase: :up, at: @at, time: @lifted }
}

// Its finger. Unless it's quick, that may stay down for any time.
fn Tap.contact(self, board: Keyboard, is_quick: Bool = false) -> Contact {
  proved require @is_central(board.layer())

  board.contact(@down(), board.layer().keys[@key], is_quick)
}

spec fn Tap.is_central(self, layer: Layer) -> Bool {
  @key < layer.keys.size and layer.keys[@key].rect.has_in_center(@at)
}

spec fn Tap.types(self, layer: Layer) -> Bool {
  @is_central(layer) and types_something(layer.keys[@key])
}

fn types_something(key: Key) -> Bool { key.action is :character(_) | :space | :command(_) }

// Says whether an edit is this key's, with or without shift.
spec fn is_exactly(change: Edit, key: Key, is_shifted: Bool) -> Bool {
  match key.action {
    :character(text) => change is :insert(typed)
      and if is_shifted { key.text(true) == typed } else { typed == text }
    :space => change is :insert(" ")
    :command(command) => change == command
    :shift | :layer(_) => false
  }
}

spec fn is_from(change: Edit, key: Key, may_be_shifted: Bool) -> Bool {
  is_exactly(change, key, false) or (may_be_shifted and is_exactly(change, key, true))
}
