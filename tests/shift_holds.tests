// Held shift shifts all that's typed, whatever state it was in.

import unicode

import keyboard { Field, Phase, Point, Shift }

import ./inputs { OtherFinger }
import ./kiosk { start }
import ./typist { Typist, backspace, beside, e, g, h, layer_key, seven, shift, space, t }

test "held shift shifts all that's typed in a field that starts with one-time shift" {
  var typist = start(Field { shift: :once })
  (held, after, expected) = each(("j", "o", "Jo"), ("u s a", "x", "USAx"))
  typist.down(1, typist.key("⇧"))
  typist.spell(held)
  typist.lift(1)
  typist.spell(after)
  expect typist.typed == expected and typist.shift() == :off
}

test "locked shift stays on during a hold, and after it" {
  var typist = start(Field {})
  typist.spell("⇧ ⇧")
  typist.wait(1s)
  typist.down(1, typist.key("⇧"))
  typist.spell("u")
  typist.lift(1)
  typist.spell("s")
  expect typist.typed == "US" and typist.shift() == :locked
}

test "held shift lasts until its finger lifts" {
  var typist = Typist()
  typist.down(1, shift)
  typist.tap([t, h])
  typist.down(2, e)
  typist.up(1, shift)
  typist.up(2, e)
  typist.tap([t])
  expect typist.typed == "THEt"
}

test "held shift outlasts another finger's tap on shift" {
  var typist = Typist()
  typist.down(1, shift)
  typist.now += 1s
  typist.tap([shift, t, h])
  typist.up(1, shift)
  typist.tap([e])
  expect typist.typed == "THe"
}

test "locked shift outlasts a hold by two fingers" {
  var typist = Typist()
  typist.tap([shift, shift])
  typist.down(1, shift)
  typist.down(2, shift)
  typist.tap([t])
  for finger in each([1, 2], [2, 1]) { typist.up(finger, shift) }
  typist.tap([h, e])
  expect typist.typed == "THE"
}

test "a hold is drawn as one-time shift, unless shift is locked" {
  var typist = Typist()
  (before, shown) = each<(Shift, Shift)>((:off, :once), (:once, :once), (:locked, :locked))
  typist.keyboard.reset(Field { shift: before })
  typist.down(1, shift)
  typist.tap([t])
  expect typist.shift() == shown
}

test "a hold that opened a strip is still drawn after another finger's tap on shift" {
  var typist = Typist()
  typist.down(1, shift)
  typist.down(2, e)
  typist.wait(400ms)
  typist.cancel(2)
  typist.tap([shift])
  expect typist.shift() == :once
}

test "text on a layer with no shift key isn't shifted, but does make a hold" {
  var typist = Typist()
  (before, expected) = each<(Shift, Str)>((:off, "πt"), (:once, "πt"), (:locked, "πT"))
  typist.keyboard.reset(Field { shift: before })
  typist.down(1, shift)
  typist.tap([layer_key, seven, layer_key])
  typist.up(1, shift)
  typist.tap([t])
  expect typist.typed == expected
}

test "a hold that opened a strip gives a capital accent after it lifts, and no more" {
  var typist = Typist()
  (before, expected) = each<(Shift, Str)>((:off, "Ét"), (:once, "Ét"), (:locked, "ÉT"))
  typist.keyboard.reset(Field { shift: before })
  typist.down(1, shift)
  typist.down(2, e)
  if each(true, false) { typist.wait(400ms) } else { typist.now += 400ms }
  typist.up(1, shift)
  typist.up(2, t)
  typist.tap([t])
  expect typist.typed == expected
}

test "a hold whose accent is canceled leaves one-time shift, unless shift is locked" {
  var typist = Typist()
  (before, expected) = each<(Shift, Str)>((:off, "Th"), (:once, "Th"), (:locked, "TH"))
  typist.keyboard.reset(Field { shift: before })
  typist.down(1, shift)
  typist.down(2, e)
  typist.wait(400ms)
  typist.up(1, shift)
  typist.cancel(2)
  typist.tap([t, h])
  expect typist.typed == expected
}

// Of these, only e has accents.
table Target | point: Point | small: Str    | shifted: Str {
  letter_e   | e            | "e"           | "E"
  letter_t   | t            | "t"           | "T"
  erase      | backspace    | "<backspace>" | "<backspace>"
}

type Step = land(OtherFinger, Target) | lift(OtherFinger) | long_pause(Bool)

// Follows the fingers that type, apart from the keyboard.
data Fingers {
  down: Map<OtherFinger, Point> = Map(),
  // The newest finger and its key, until that's typed.
  pending: (OtherFinger, Target)? = none,
  typed: List<Target> = [],
  has_opened_strip: Bool = false,
}

fn Fingers.act(edit self, step: Step, edit typist: Typist) {
  match step {
    :land(finger, target) => {
      if @pending is some((_, earlier)) { @typed.push(earlier) }
      @pending = (finger, target)
      @down[finger] = target.point
      typist.down(finger, target.point)
    }
    :lift(finger) => {
      if @pending is some((newest, target)) and newest == finger {
        @typed.push(target)
        @pending = none
      }

      if @down.swap_remove(finger) is some(point) { typist.up(finger, point) }
    }
    // A tick would repeat a backspace, so one is only ever on time for a strip.
    :long_pause(is_ticked) => {
      is_on_e = @pending is some((_, :letter_e))
      if is_on_e { @has_opened_strip = true }
      if is_on_e and is_ticked { typist.wait(400ms) } else { typist.now += 400ms }
    }
  }
}

// A touch on shift, by the state that it meets and the one that it would leave as a tap.
table Start   | before: Shift | after_tap: Shift {
  from_off    | :off          | :once
  from_once   | :once         | :off
  from_locked | :locked       | :off
  second_tap  | :once         | :locked
}

test "a touch on shift is a hold or a tap, by what's done under it" (
  start: Start,
  steps: List<Step>,
) {
  var typist = Typist { ..Typist(), pace: 0s }, fingers = Fingers {}
  if start is :second_tap {
    typist.tap([shift])
  } else {
    typist.keyboard.reset(Field { shift: start.before })
  }

  typist.down(0, shift)
  for step in steps { fingers.act(step, edit typist) }
  typist.up(0, shift)
  var expected = fingers.typed.map(target => target.shifted).join("")
  expect typist.typed == expected

  has_typed_text = fingers.typed.any(target => target is not :erase)
  is_hold = has_typed_text or fingers.has_opened_strip
  state: Shift = if not is_hold {
    start.after_tap
  } else if start is :from_locked | :second_tap {
    :locked
  } else if has_typed_text {
    :off
  } else {
    :once
  }

  expect typist.shift() == state
  (finger, target) = fingers.pending else return
  expected.add(if is_hold or state is not :off { target.shifted } else { target.small })
  typist.up(finger, target.point)
  expect typist.typed == expected
}

table Place | point: Point {
  on_shift  | shift
  on_e      | e
  on_h      | h
}

type AnyStep = land(OtherFinger, Place) | lift(OtherFinger) | cancel(OtherFinger) | pause

test "nothing is typed or drawn small while any finger is on shift" (
  start: Shift,
  steps: List<AnyStep>,
) {
  var typist = Typist(), down = Map<OtherFinger, Point>()
  typist.keyboard.reset(Field { shift: start })
  for step in steps {
    holders = down.keys().filter(finger => down[finger] == shift)
    typist.typed.clear()
    match step {
      :land(finger, place) => {
        down[finger] = place.point
        typist.down(finger, place.point)
      }
      :lift(finger) => if down.swap_remove(finger) is some(point) { typist.up(finger, point) }
      :cancel(finger) => if down.swap_remove(finger) is not none { typist.cancel(finger) }
      :pause => typist.wait(400ms)
    }

    // A finger that lands again has lifted first.
    if holders.any(holder => not (step is :land(finger, _) and finger == holder)) {
      expect typist.typed is "" | "E" | "H"
    }

    if down.values().has(shift) {
      view = typist.keyboard.view()
      expect view.keys[..5].map(key => key.label) == ["E", "T", "G", "H", "O"]
      expect view.popups.all(popup => popup.text is "E" | "É" | "È" | "H")
    }
  }
}

test "shift is never drawn as off during a hold, whatever other fingers do" (
  start: Shift,
  has_typed: Bool,
  steps: List<AnyStep>,
) {
  var typist = Typist()
  typist.keyboard.reset(Field { shift: start })
  typist.down(0, shift)
  typist.down(1, e)
  typist.wait(400ms)
  typist.touch(1, if has_typed { :up } else { :cancel }, e)
  for step in steps {
    match step {
      :land(finger, place) => typist.down(finger, place.point)
      :lift(finger) => typist.up(finger, shift)
      :cancel(finger) => typist.cancel(finger)
      :pause => typist.wait(400ms)
    }

    expect typist.shift() != :off
  }
}

// Finger 1 lands on a key, stays long enough to repeat or open a strip, moves, and lifts.
table Gesture | from: Point | to: Point         | typed: Str {
  skid        | t           | g                 | "t"
  accent      | e           | t                 | "é"
  caret_slide | space       | beside(space, 30) | "<1>"
  repeat      | backspace   | backspace         | "<backspace>"
  layer_slide | layer_key   | g                 | "3"
}

test "a finger on shift doesn't end or restart another's gesture, whenever it acts" {
  var typist = Typist()
  gesture = each(Gesture.all)
  phase = each<Phase>(:move, :up, :cancel)
  moment = each(0..3)
  typist.keyboard.reset(Field { shift: each(Shift.all) })
  typist.down(0, shift)
  typist.down(1, gesture.from)
  if moment == 0 { typist.touch(0, phase, shift) }
  typist.wait(400ms)
  if moment == 1 { typist.touch(0, phase, shift) }
  typist.move(1, gesture.to)
  if moment == 2 { typist.touch(0, phase, shift) }
  typist.up(1, gesture.to)
  expect unicode.lower(typist.typed) == gesture.typed
}
