// A slide or a hold on a layer key restores the layer.

part of proved

// A palm lands anywhere on a key, and is canceled at the tap's `lifted`, after the events.
pub data Palm { tap: Tap, events: List<Event> }

// What happens during a slide: some events, and then perhaps a palm.
pub data Leg { events: List<Event>, palm: Palm? }

// It's on a key of this layer that types, and is gone before a long press or a caret move.
spec fn Palm.brushes(self, layer: Layer, board: Keyboard, slider: Int) -> Bool {
  key = layer.keys.get(@tap.key) else return false
  contact = board.contact(@tap.down(), key, is_quick: true)
  types_something(key)
    and key.rect.has(@tap.at)
    and @tap.finger != slider
    and not board.is_holding_layer(@tap.finger)
    and contact.may_last(@tap.lifted)
    and every event in @events { event.prolongs(contact) and not event.ends(slider) }
}

// No finger leaves one of this keyboard's layer keys.
spec fn keeps_layer_keys(events: [Event], board: Keyboard) -> Bool {
  every event in events { not event.leaves_layer_key(board) }
}

spec fn Leg.keeps_layer_keys(self, board: Keyboard) -> Bool {
  keeps_layer_keys(@events, board)
    and if @palm is some(palm) { keeps_layer_keys(palm.events, board) }
}

// A slide from a layer key to a symbol types it once, whatever path it takes, whatever the fingers
// that were already down do, and however many palms brush the keys in turn. It restores the layer
// unless one of those fingers leaves a layer key.
pub fn slide_to_symbol(
  edit board: Keyboard,
  start: Tap,
  legs: [Leg],
  symbol: Key,
  end: Point,
) -> List<Edit> {
  proved require start.is_central(board.layer()) and not board.is_holding_layer(start.finger)
  proved require board.layer().keys[start.key].action is :layer(name)
    and board.layer_named(name) is some(symbols)
    and symbols.keys.has(symbol)
    and every leg in legs {
      (every event in leg.events { not event.is_landing() and not event.ends(start.finger) })
        and if leg.palm is some(palm) { palm.brushes(symbols, board, start.finger) }
    }

  proved require symbol.action is :character(_) and symbol.rect.has(end)
  proved require not board.layer().keys[start.key].rect.has(end)

  spec before = old board
  claim result.size == 1 and is_from(result[0], symbol, before.may_shift_next())
  claim if every leg in legs { leg.keeps_layer_keys(before) } {
    board.layer_index() == before.layer_index()
  }

  _ = board.touch(start.down())
  spec landed = board
  prove board.layer().keys.has(symbol) and goes_on_sliding(board, landed, start.finger)

  var edits = List<Edit>()
  for done, leg in legs {
    invariant edits.is_empty()
      and not board.has_press()
      and goes_on_sliding(board, landed, start.finger)
    invariant if every earlier in legs[..done] { earlier.keeps_layer_keys(before) } {
      board.way_back() == before.layer_index()
    }

    edits += slide_on(edit board, start.finger, leg.events)
    if leg.palm is some(palm) { edits += brush(edit board, start.finger, palm) }
  }

  edits + board.touch(Touch { ..start.up(), at: end })
}

// The slide goes on, and no other finger has come onto a layer key.
spec fn goes_on_sliding(board: Keyboard, before: Keyboard, slider: Int) -> Bool {
  board.keeps_sliding(before, slider) and every holder: Int {
    if board.is_holding_layer(holder) { before.is_holding_layer(holder) }
  }
}

// The part of a slide in which no finger lands.
fn slide_on(edit board: Keyboard, slider: Int, events: [Event]) -> List<Edit> {
  proved require board.is_sliding(slider) and not board.has_press()
  proved require every event in events { not event.is_landing() and not event.ends(slider) }

  spec before = old board
  claim result.is_empty() and not board.has_press() and goes_on_sliding(board, before, slider)
  claim if keeps_layer_keys(events, before) { board.way_back() == before.way_back() }

  var edits = List<Edit>()
  for event in events {
    invariant edits.is_empty() and not board.has_press() and goes_on_sliding(board, before, slider)

    edits += send(edit board, event)
  }

  edits
}

// A palm types nothing, and the slide goes on.
fn brush(edit board: Keyboard, slider: Int, palm: Palm) -> List<Edit> {
  proved require board.is_sliding(slider) and not board.has_press()
  proved require palm.brushes(board.layer(), board, slider)

  spec before = old board
  claim result.is_empty() and not board.has_press() and goes_on_sliding(board, before, slider)
  claim if keeps_layer_keys(palm.events, before) { board.way_back() == before.way_back() }

  tap = palm.tap
  var edits = board.touch(tap.down())

  // At the edge of a letter, it may have pressed a likelier one.
  spec key = board.key_under(tap.finger) else before.layer().keys[tap.key]
  spec contact = board.contact(tap.down(), key, is_quick: true)
  prove every event in palm.events { event.prolongs(contact) }
  for done, event in palm.events {
    invariant edits.is_empty()
      and board.is_in_tap(contact)
      and goes_on_sliding(board, before, slider)
    invariant if keeps_layer_keys(palm.events[..done], before) {
      board.way_back() == before.way_back()
    }

    edits += send(edit board, event)
  }

  edits + board.touch(Touch { ..tap.up(), phase: :cancel })
}

// Once anything has been typed under a layer key, its lift restores the layer, wherever its finger
// went and whatever the others did. If one of them is still on a layer key, that has to lift too.
pub fn hold_layer_key(edit board: Keyboard, hold: Tap, events: [Event], end: Point) -> List<Edit> {
  proved require board.is_layer_released() and hold.is_central(board.layer())
  proved require board.layer().keys[hold.key].action is :layer(_)
  proved require every event in events { not event.ends(hold.finger) }

  claim if not result.is_empty() and board.is_layer_released() {
    board.layer_index() == (old board).layer_index()
  }

  _ = board.touch(hold.down())
  var edits = List<Edit>()
  for event in events {
    invariant board.leads_back(hold.finger, (old board).layer_index())
    invariant edits.is_empty() or board.is_layer_temporary()

    edits += send(edit board, event)
  }

  _ = board.touch(Touch { ..hold.up(), at: end })
  edits
}
