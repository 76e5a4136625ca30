// A slide or a hold on a layer key restores the layer.

part of proved

// A slide from a layer key to a symbol types it once, whatever path it takes and whatever the
// fingers that were already down do. It restores the layer unless one of those leaves a layer key.
pub fn slide_to_symbol(
  edit board: Keyboard,
  start: Tap,
  events: [Event],
  symbol: Key,
  end: Point,
) -> List<Edit> {
  proved require start.is_central(board.layer()) and not board.is_holding_layer(start.finger)
  proved require board.layer().keys[start.key].action is :layer(name)
    and board.has_key(name, symbol)
  proved require symbol.action is :character(_) and symbol.rect.has(end)
  proved require not board.layer().keys[start.key].rect.has(end)
  proved require every event in events { not event.is_landing() and not event.ends(start.finger) }

  spec before = old board
  claim result.size == 1 and is_from(result[0], symbol, before.is_shift_on())
  claim if every event in events { not event.leaves_layer_key(before) } {
    board.layer_index() == before.layer_index()
  }

  spec layer_key = board.layer().keys[start.key]
  _ = board.touch(start.down())
  var edits = List<Edit>()
  for done, event in events {
    invariant edits.is_empty() and board.layer().keys.has(symbol)
    invariant board.is_sliding(start.finger) and board.has_landed_at(layer_key, start.at)
    invariant if not before.is_shift_on() { board.is_unshifted() }
    invariant every holder: Int {
      if holder != start.finger and board.is_holding_layer(holder) {
        before.is_holding_layer(holder)
      }
    }

    invariant if every earlier in events[..done] { not earlier.leaves_layer_key(before) } {
      board.way_back() == before.layer_index()
    }

    edits += send(edit board, event)
  }

  edits + board.touch(Touch { ..start.up(), at: end })
}

// Once anything has been typed under a layer key, its lift restores the layer, wherever its finger
// went and whatever the others did. If one of them is still on a layer key, that has to lift too.
pub fn hold_layer_key(edit board: Keyboard, hold: Tap, events: [Event], end: Point) -> List<Edit> {
  proved require board.is_layer_released() and hold.is_central(board.layer())
  proved require board.layer().keys[hold.key].action is :layer(_)
  proved require every event in events { not event.ends(hold.finger) }

  claim if not result.is_empty() and board.is_layer_released() {
    board.layer_index() == (old board).layer_index()
  }

  _ = board.touch(hold.down())
  var edits = List<Edit>()
  for event in events {
    invariant board.leads_back(hold.finger, (old board).layer_index())
    invariant edits.is_empty() or board.is_layer_temporary()

    edits += send(edit board, event)
  }

  _ = board.touch(Touch { ..hold.up(), at: end })
  edits
}
