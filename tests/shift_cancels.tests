// A touch on shift that is canceled, as a palm is, leaves shift as if it had never landed.

import random

import keyboard { Field, Shift }

import ./inputs { Finger, Pause }
import ./typist { Typist, backspace, e, h, shift, t }

test "a canceled touch neither changes shift nor uses it up" {
  var typist = Typist()
  typist.down(1, shift)
  typist.cancel(1)
  typist.tap([t, shift])
  typist.down(1, each(shift, e))
  typist.cancel(1)
  typist.tap([h, e])
  expect typist.typed == "tHe"
}

test "a canceled touch on shift isn't half of a double tap" {
  var typist = Typist()
  typist.down(1, shift)
  typist.cancel(1)
  typist.tap([shift, t, h])
  expect typist.typed == "Th"
}

test "a cancel doesn't undo a later tap on shift" {
  var typist = Typist()
  typist.down(1, shift)
  typist.tap([shift])
  typist.cancel(1)
  typist.tap([t, h])
  expect typist.typed == "Th"
}

test "a cancel undoes a hold that only opened a strip" {
  var typist = Typist()
  before = each(Shift.all)
  typist.keyboard.reset(Field { shift: before })
  typist.down(1, shift)
  typist.down(2, e)
  typist.wait(400ms)
  typist.cancel(1)
  expect typist.shift() == before
}

test "a key that's down when shift is canceled types what its popup showed" {
  var typist = Typist()
  (before, expected) = each<(Shift, Str)>((:off, "Th"), (:once, "Th"), (:locked, "TH"))
  typist.keyboard.reset(Field { shift: before })
  typist.down(1, shift)
  typist.down(2, t)
  typist.cancel(1)
  typist.up(2, t)
  typist.tap([h])
  expect typist.typed == expected
}

test "touches on shift that are all canceled leave it as it was, in whatever order" {
  var typist = Typist { ..Typist(), pace: each(10ms, 1s) }
  before = each(Shift.all)
  typist.keyboard.reset(Field { shift: before })
  order = each<List<Int>>(
    [0, 1],
    [1, 0],
    [0, 1, 2],
    [0, 2, 1],
    [1, 0, 2],
    [1, 2, 0],
    [2, 0, 1],
    [2, 1, 0],
  )
  for finger in 0..order.size { typist.down(finger, shift) }
  for finger in order { typist.cancel(finger) }
  expect typist.shift() == before
}

test "locked shift outlasts a hold that overlapped a canceled touch" {
  var typist = Typist()
  typist.keyboard.reset(Field { shift: :locked })
  typist.down(1, shift)
  typist.down(2, shift)
  typist.cancel(1)
  typist.tap([t])
  typist.up(2, shift)
  typist.tap([h])
  expect typist.typed == "TH"
}

// Finger 1 is a palm, which the system takes back.
test "one tap on shift does what it should, though a canceled touch overlapped it" {
  var typist = Typist { ..Typist(), pace: each(10ms, 1s) }
  (before, expected) = each<(Shift, Str)>((:off, "Th"), (:once, "th"), (:locked, "th"))
  typist.keyboard.reset(Field { shift: before })
  typist.down(1, shift)
  typist.down(2, shift)
  if each(true, false) {
    typist.cancel(1)
    typist.up(2, shift)
  } else {
    typist.up(2, shift)
    typist.cancel(1)
  }

  typist.tap([t, h])
  expect typist.typed == expected
}

test "a hold on shift doesn't lock it because a canceled touch came just before" {
  var typist = Typist()
  typist.down(1, shift)
  typist.down(2, shift)
  typist.cancel(1)
  typist.tap([t])
  typist.up(2, shift)
  typist.tap([h, e])
  expect typist.typed == "The"
}

// A number can be a finger at one time, and a palm at another.
type Step =
  | finger(Finger)
  | palm(Finger)
  | leave(Finger)
  | erase
  | open_strip
  | type_text
  | wait(Pause)

// `clean` gets the same touches as `brushed`, apart from the palms.
data Session { brushed: Typist, clean: Typist, palms: Set<Finger> = Set() }

fn Typist.act(edit self, step: Step) {
  match step {
    :finger(contact) | :palm(contact) => @down(contact, shift)
    :leave(contact) => @up(contact, shift)
    :erase => @tap([backspace])
    :open_strip => {
      @down(9, e)
      @wait(400ms)
      @cancel(9)
    }
    :type_text => @tap([t])
    :wait(pause) => @wait(pause * 1ms)
  }
}

fn Session.act(edit self, step: Step) {
  if step is :finger(contact) | :palm(contact) | :leave(contact) {
    if @palms.swap_remove(contact) { @brushed.cancel(contact) }
  }

  // No cancel can take back a capital that's been typed.
  if step is :type_text and not @palms.is_empty() { return }
  @brushed.act(step)
  if step is :palm(contact) {
    @palms.add(contact)
    @clean.act(:leave(contact))
  } else {
    @clean.act(step)
  }
}

fn compare(start: Shift, steps: [Step]) {
  var typist = Typist { ..Typist(), pace: 0s }
  typist.keyboard.reset(Field { shift: start })
  var session = Session { brushed: typist, clean: typist }
  for step in steps + List.filled_by(4, contact => Step.leave(contact)) {
    session.act(step)
    expect session.brushed.typed == session.clean.typed
    if session.palms.is_empty() { expect session.brushed.shift() == session.clean.shift() }
  }
}

test "canceled touches leave shift as if they had never landed" (start: Shift, steps: List<Step>) {
  compare(start, steps)
}

// Generated lists are short, and seldom have several touches on shift at once.
test "canceled touches leave no mark on a long session" (start: Shift, seed: u32) {
  var rng = random.new(seed), steps = List<Step>()
  for _ in 0..200 {
    contact = rng.below(4)
    steps.push(match rng.below(16) {
      0..=2 => :finger(contact)
      3 | 4 => :palm(contact)
      5..=10 => :leave(contact)
      11 => :erase
      12 => :open_strip
      13 => :type_text
      else => :wait(50 * rng.below(9))
    })
  }

  compare(start, steps)
}
