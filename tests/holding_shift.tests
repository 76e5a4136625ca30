// Generated sessions in which shift is held, whatever state it was in.

import random
import unicode

import keyboard { Field, Phase, Point, Shift }

import ./inputs { OtherFinger }
import ./typist { Typist, backspace, beside, e, g, h, layer_key, shift, space, t }

// Of these, only e has accents.
table Target | point: Point | small: Str    | shifted: Str {
  letter_e   | e            | "e"           | "E"
  letter_t   | t            | "t"           | "T"
  erase      | backspace    | "<backspace>" | "<backspace>"
}

type Step = land(OtherFinger, Target) | lift(OtherFinger) | long_pause(Bool)

// Follows the fingers that type, apart from the keyboard.
data Fingers {
  down: Map<OtherFinger, Point> = Map(),
  // The newest finger and its key, until that's typed.
  pending: (OtherFinger, Target)? = none,
  typed: List<Target> = [],
  has_opened_strip: Bool = false,
}

fn Fingers.act(edit self, step: Step, edit typist: Typist) {
  match step {
    :land(finger, target) => {
      if @pending is some((_, earlier)) { @typed.push(earlier) }
      @pending = (finger, target)
      @down[finger] = target.point
      typist.down(finger, target.point)
    }
    :lift(finger) => {
      if @pending is some((newest, target)) and newest == finger {
        @typed.push(target)
        @pending = none
      }

      if @down.swap_remove(finger) is some(point) { typist.up(finger, point) }
    }
    // A tick would repeat a backspace, so one is only ever on time for a strip.
    :long_pause(is_ticked) => {
      is_on_e = @pending is some((_, :letter_e))
      if is_on_e { @has_opened_strip = true }
      if is_on_e and is_ticked { typist.wait(400ms) } else { typist.now += 400ms }
    }
  }
}

// A touch on shift, by the state that it meets and the one that it would leave as a tap.
table Start   | before: Shift | after_tap: Shift {
  from_off    | :off          | :once
  from_once   | :once         | :off
  from_locked | :locked       | :off
  second_tap  | :once         | :locked
}

test "a touch on shift is a hold or a tap, by what's done under it" (
  start: Start,
  steps: List<Step>,
) {
  var typist = Typist { ..Typist(), pace: 0s }, fingers = Fingers {}
  if start is :second_tap {
    typist.tap([shift])
  } else {
    typist.keyboard.reset(Field { shift: start.before })
  }

  typist.down(0, shift)
  for step in steps { fingers.act(step, edit typist) }
  typist.up(0, shift)
  var expected = fingers.typed.map(target => target.shifted).join("")
  expect typist.typed == expected

  has_typed_text = fingers.typed.any(target => target is not :erase)
  is_hold = has_typed_text or fingers.has_opened_strip
  state: Shift = if not is_hold {
    start.after_tap
  } else if start is :from_locked | :second_tap {
    :locked
  } else if has_typed_text {
    :off
  } else {
    :once
  }

  expect typist.shift() == state
  (finger, target) = fingers.pending else return
  expected.add(if is_hold or state is not :off { target.shifted } else { target.small })
  typist.up(finger, target.point)
  expect typist.typed == expected
}

table Place | point: Point {
  on_shift  | shift
  on_e      | e
  on_h      | h
}

type AnyStep = land(OtherFinger, Place) | lift(OtherFinger) | cancel(OtherFinger) | pause

test "nothing is typed or drawn small while any finger is on shift" (
  start: Shift,
  steps: List<AnyStep>,
) {
  var typist = Typist(), down = Map<OtherFinger, Point>()
  typist.keyboard.reset(Field { shift: start })
  for step in steps {
    holders = down.keys().filter(finger => down[finger] == shift)
    typist.typed.clear()
    match step {
      :land(finger, place) => {
        down[finger] = place.point
        typist.down(finger, place.point)
      }
      :lift(finger) => if down.swap_remove(finger) is some(point) { typist.up(finger, point) }
      :cancel(finger) => if down.swap_remove(finger) is not none { typist.cancel(finger) }
      :pause => typist.wait(400ms)
    }

    // A finger that lands again has lifted first.
    if holders.any(holder => not (step is :land(finger, _) and finger == holder)) {
      expect typist.typed is "" | "E" | "H"
    }

    if down.values().has(shift) {
      view = typist.keyboard.view()
      expect view.keys[..5].map(key => key.label) == ["E", "T", "G", "H", "O"]
      expect view.popups.all(popup => popup.text is "E" | "É" | "È" | "H")
    }
  }
}

test "shift is never drawn as off during a hold, whatever other fingers do" (
  start: Shift,
  has_typed: Bool,
  steps: List<AnyStep>,
) {
  var typist = Typist()
  typist.keyboard.reset(Field { shift: start })
  typist.down(0, shift)
  typist.down(1, e)
  typist.wait(400ms)
  typist.touch(1, if has_typed { :up } else { :cancel }, e)
  for step in steps {
    match step {
      :land(finger, place) => typist.down(finger, place.point)
      :lift(finger) => typist.up(finger, shift)
      :cancel(finger) => typist.cancel(finger)
      :pause => typist.wait(400ms)
    }

    expect typist.shift() != :off
  }
}

// `slow` waits before it lands on shift, if the last touch there is still down. It gets no ticks
// and has no key with accents, so the wait changes nothing else.
test "touches on shift that are down together act as if they had landed far apart" (
  start: Shift,
  seed: u32,
) {
  var quick = Typist(), rng = random.new(seed), newest: Int? = none
  quick.keyboard.reset(Field { shift: start })
  var slow = copy quick
  for _ in 0..200 {
    finger = rng.below(3)
    if newest == finger { newest = none }
    point = [shift, shift, shift, t, backspace][rng.below(5)]
    phase: Phase = if rng.below(2) == 0 { :down } else { :up }
    if phase is :down and point == shift {
      if newest is not none { slow.now += 1s }
      newest = finger
    }

    quick.touch(finger, phase, point)
    slow.touch(finger, phase, point)
    expect quick.typed == slow.typed and quick.keyboard.view() == slow.keyboard.view()
  }
}

// Finger 1 lands on a key, stays long enough to repeat or open a strip, moves, and lifts.
table Gesture | from: Point | to: Point         | typed: Str {
  skid        | t           | g                 | "t"
  accent      | e           | t                 | "é"
  caret_slide | space       | beside(space, 30) | "<1>"
  repeat      | backspace   | backspace         | "<backspace>"
  layer_slide | layer_key   | g                 | "3"
}

test "a finger on shift doesn't end or restart another's gesture, whenever it acts" {
  var typist = Typist()
  gesture = each(Gesture.all)
  phase = each<Phase>(:move, :up, :cancel)
  moment = each(0..3)
  typist.keyboard.reset(Field { shift: each(Shift.all) })
  typist.down(0, shift)
  typist.down(1, gesture.from)
  if moment == 0 { typist.touch(0, phase, shift) }
  typist.wait(400ms)
  if moment == 1 { typist.touch(0, phase, shift) }
  typist.move(1, gesture.to)
  if moment == 2 { typist.touch(0, phase, shift) }
  typist.up(1, gesture.to)
  expect unicode.lower(typist.typed) == gesture.typed
}

test "touches on shift that are all canceled leave it as it was, in whatever order" {
  var typist = Typist { ..Typist(), pace: each(10ms, 1s) }
  before = each(Shift.all)
  typist.keyboard.reset(Field { shift: before })
  order = each<List<Int>>(
    [0, 1],
    [1, 0],
    [0, 1, 2],
    [0, 2, 1],
    [1, 0, 2],
    [1, 2, 0],
    [2, 0, 1],
    [2, 1, 0],
  )
  for finger in 0..order.size { typist.down(finger, shift) }
  for finger in order { typist.cancel(finger) }
  expect typist.shift() == before
}

test "locked shift outlasts a hold that overlapped a canceled touch" {
  var typist = Typist()
  typist.keyboard.reset(Field { shift: :locked })
  typist.down(1, shift)
  typist.down(2, shift)
  typist.cancel(1)
  typist.tap([t])
  typist.up(2, shift)
  typist.tap([h])
  expect typist.typed == "TH"
}

// Finger 1 is a palm, which the system takes back.
test "one tap on shift does what it should, though a canceled touch overlapped it" {
  var typist = Typist { ..Typist(), pace: each(10ms, 1s) }
  (before, expected) = each<(Shift, Str)>((:off, "Th"), (:once, "th"), (:locked, "th"))
  typist.keyboard.reset(Field { shift: before })
  typist.down(1, shift)
  typist.down(2, shift)
  if each(true, false) {
    typist.cancel(1)
    typist.up(2, shift)
  } else {
    typist.up(2, shift)
    typist.cancel(1)
  }

  typist.tap([t, h])
  expect typist.typed == expected
}

test "a hold on shift doesn't lock it because a canceled touch came just before" {
  var typist = Typist()
  typist.down(1, shift)
  typist.down(2, shift)
  typist.cancel(1)
  typist.tap([t])
  typist.up(2, shift)
  typist.tap([h, e])
  expect typist.typed == "The"
}
