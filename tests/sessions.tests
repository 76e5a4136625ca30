// Generated sessions, in which several fingers act at once.

import unicode

import keyboard { Field, Phase, Point, Rect, Shift }

import ./inputs { Column, Finger, Spot }
import ./typist { Typist, beside, layer_key, shift, small_layout }

// A tap on shift lifts at once, since one that stays down is a hold.
type TapStep = land(Finger, Spot) | lift(Finger) | tap_shift | pause

// What README.md says that taps on central areas type. It knows nothing of lifts.
data Model { typed: Text = "", shift: Shift = :off, first_shift_tap: Duration? = none }

fn Model.tap(edit self, column: Column) {
  @first_shift_tap = none
  if column == 6 {
    @typed.add("<backspace>")
    return
  }

  row = if @shift is :off { "etgho7" } else { "ETGHO7" }
  @typed.add(row[column..column + 1])
  if @shift is :once { @shift = :off }
}

fn Model.tap_shift(edit self, now: Duration) {
  first = @first_shift_tap.take()
  if @shift is :locked {
    @shift = :off
  } else if first is some(time) and now - time <= 350ms {
    @shift = :locked
  } else {
    @shift = if @shift is :off { :once } else { :off }
    @first_shift_tap = now
  }
}

test "central taps type what a model does, however they overlap" (steps: List<TapStep>) {
  var typist = Typist(), model = Model {}, fingers = Map<Finger, Point>()
  for step in steps {
    match step {
      :land(finger, spot) => {
        fingers[finger] = spot.central_point()
        typist.down(finger, spot.central_point())
        model.tap(spot.column)
      }
      :lift(finger) => if fingers.swap_remove(finger) is some(point) { typist.up(finger, point) }
      :tap_shift => {
        model.tap_shift(typist.now)
        typist.tap([shift])
      }
      :pause => typist.now += 300ms
    }
  }

  for finger, point in fingers { typist.up(finger, point) }
  expect typist.typed == model.typed
}

test "near misses type the same whether or not they overlap" (taps: List<(Finger, Spot)>) {
  var overlapping = Typist(), one_by_one = Typist(), fingers = Map<Finger, Point>()
  for (finger, spot) in taps {
    if fingers.get(finger) is some(point) { overlapping.up(finger, point) }
    fingers[finger] = spot.point()
    overlapping.down(finger, spot.point())
    one_by_one.tap([spot.point()])
  }

  for finger, point in fingers { overlapping.up(finger, point) }
  expect overlapping.typed == one_by_one.typed
}

type Row = Int where -1 <= it <= 2
type Jump = Int where -1000 <= it <= 1000

// Anything at all, including lifts with no landing and a clock that runs backward.
type Step =
  | near(Finger, Phase, Spot, Row)
  | land(Finger, Spot, Bool)
  | anywhere(Finger, Phase, Point)
  | wait(Jump)

fn Typist.act(edit self, step: Step) {
  match step {
    :near(finger, phase, spot, row) => @touch(finger, phase, beside(spot.point(), 0, 60 * row))
    :land(finger, spot, is_top) => @down(finger, spot.point(is_top))
    :anywhere(finger, phase, point) => @touch(finger, phase, point)
    :wait(jump) => @wait(jump * 1ms)
  }
}

// A count of milliseconds outgrows 32 bits within 50 days.
table Uptime | time: Duration {
  minutes    | 2m
  weeks      | 50 * 24h
  years      | 3650 * 24h
}

// Returns a typist who has taken the steps, with nothing typed yet.
fn after(steps: [Step], field: Field = Field {}) -> Typist {
  var typist = Typist()
  typist.keyboard.reset(field)
  for step in steps { typist.act(step) }
  typist.typed.clear()
  typist
}

// Says whether a finger may be on a layer key. The last layer draws none where its key was.
fn Typist.may_slide(self) -> Bool {
  view = @keyboard.view()
  view.layer == "more" or view.keys.any(key => key.is_pressed and key.action is :layer(_))
}

test "popups stay on the screen, and exactly one of each finger's is selected" (steps: List<Step>) {
  screen = small_layout().screen
  var typist = Typist()
  for step in steps {
    typist.act(step)
    popups = typist.keyboard.view().popups
    expect popups.all(popup => screen.encloses(popup.rect))

    // Two popups are a slide's and a newer finger's, since these strips have more cells.
    fingers = if popups.size == 2 and typist.may_slide() { 2 } else { min(popups.size, 1) }
    expect popups.count(popup => popup.is_selected) == fingers
  }
}

test "the selected popups are what gets typed" (
  start: Shift,
  is_on_symbols: Bool,
  steps: List<Step>,
) {
  var typist =
    after(steps, Field { layer: if is_on_symbols { "symbols" } else { none }, shift: start })
  view = typist.keyboard.view()
  selected = view.popups.filter(popup => popup.is_selected).map(popup => popup.text)
  has_no_popup = view.keys.any(key => key.is_pressed and key.action is :space | :command(_))
  typist.down(99, layer_key)
  if selected.is_empty() { return }
  var typed = typist.typed, shown = selected.join("")
  if has_no_popup {
    typed = typed.replace("<backspace>", "").replace("<enter>", "").replace(" ", "")
  }

  // If two keys are down, the first can take one-time shift from the second.
  if view.shift is :once and (has_no_popup or selected.size == 2) {
    typed = unicode.lower(typed)
    shown = unicode.lower(shown)
  }

  expect typed == shown
}

test "nothing sticks once every finger has gone" (steps: List<Step>, is_canceled: Bool) {
  var typist = after(steps)
  slide_ends_at = if typist.may_slide() { typist.keyboard.next_deadline() } else { none }
  for finger in 0..4 {
    typist.touch(finger, if is_canceled { :cancel } else { :up }, shift)
  }

  view = typist.keyboard.view()
  expect view.popups.is_empty() and not view.keys.any(key => key.is_pressed)
  expect typist.keyboard.next_deadline() is none

  // A strip that comes due before the cancels ends a slide, as a tick would have.
  if slide_ends_at is some(time) and time <= typist.now { return }
  if is_canceled { expect typist.typed == "" }
}

test "after anything, a slide types one symbol and restores the layer" (steps: List<Step>) {
  var typist = after(steps)
  for finger in 0..4 { typist.cancel(finger) }
  earlier = typist.layer()
  typist.down(1, layer_key)
  symbol = typist.keyboard.view().keys[1]
  typist.up(1, symbol.rect.middle())
  expect typist.typed == symbol.label and typist.layer() == earlier
}

test "without guessing, the context never matters, whenever it's set" (steps: List<(Step, Text)>) {
  var plain = Typist()
  plain.keyboard.reset(Field { favors_likely_letters: false })
  var told = copy plain
  for (step, context) in steps {
    plain.act(step)
    told.act(step)
    told.keyboard.set_context(context)
    expect told.typed == plain.typed and told.keyboard.view() == plain.keyboard.view()
  }
}

test "reporting the text after each touch changes nothing that's typed" (
  taps: List<(Finger, Spot, Bool)>,
) {
  var plain = Typist(), told = Typist(), field = ""
  for (finger, spot, is_lifted) in taps {
    for phase in if is_lifted { [Phase.down, :up] } else { [Phase.down, :move] } {
      plain.touch(finger, phase, spot.point())
      seen = told.typed.size
      told.touch(finger, phase, spot.point())
      if told.typed[seen..] == "<backspace>" {
        _ = field.pop()
      } else {
        field.add(told.typed[seen..])
      }

      told.keyboard.set_context(field)
      expect told.typed == plain.typed
    }
  }
}

test "a session goes the same way however long the clock has run" (
  uptime: Uptime,
  steps: List<Step>,
) {
  var fresh = Typist(), running = Typist()
  running.wait(uptime.time)
  for step in steps {
    fresh.act(step)
    running.act(step)
    expect running.typed == fresh.typed and running.keyboard.view() == fresh.keyboard.view()
  }
}
