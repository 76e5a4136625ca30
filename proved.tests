// The proofs that can give up would hold if they always did, so these show that they don't.

import ./tests/typist { backspace, beside, e, h, layer_key, nowhere, shift, small_layout, t }

fn touch(finger: Int, phase: keyboard.Phase, at: Point, ms: Int) -> Event {
  :touch(Touch { finger, phase, at, time: ms * 1ms })
}

test "the proof of order covers a session with wobbles, skids, holds, misses and a lost lift" {
  var board = Keyboard(small_layout())
  events: List<Event> = [
    touch(1, :down, shift, 0),
    touch(2, :down, t, 10),
    touch(2, :move, h, 20),
    :context("at"),
    touch(3, :down, e, 30),
    touch(4, :down, nowhere, 40),
    :tick(5s),
    touch(3, :move, beside(e, 5, -5), 5010),
    touch(1, :up, shift, 5020),
    touch(1, :down, layer_key, 5030),
    touch(2, :down, t, 5040),
    touch(3, :down, backspace, 5050),
    touch(1, :up, layer_key, 5060),
    touch(3, :up, backspace, 5070),
  ]

  run = taps_in_order(edit board, events, Set.of<Size>([1]))
  expect run?.edits == [:insert("T"), :insert("E"), :insert("2"), :backspace]
}
