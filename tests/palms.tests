// Generated sessions in which palms brush shift and are canceled, while fingers use it.

import random

import keyboard { Field, Shift }

import ./inputs { Finger, Pause }
import ./typist { Typist, backspace, e, shift, t }

// A number can be a finger at one time, and a palm at another.
type Step =
  | finger(Finger)
  | palm(Finger)
  | leave(Finger)
  | erase
  | open_strip
  | type_text
  | wait(Pause)

// `clean` gets the same touches as `brushed`, apart from the palms.
data Session { brushed: Typist, clean: Typist, palms: Set<Finger> = Set() }

fn Typist.act(edit self, step: Step) {
  match step {
    :finger(contact) | :palm(contact) => @down(contact, shift)
    :leave(contact) => @up(contact, shift)
    :erase => @tap([backspace])
    :open_strip => {
      @down(9, e)
      @wait(400ms)
      @cancel(9)
    }
    :type_text => @tap([t])
    :wait(pause) => @wait(pause * 1ms)
  }
}

fn Session.act(edit self, step: Step) {
  if step is :finger(contact) | :palm(contact) | :leave(contact) {
    if @palms.swap_remove(contact) { @brushed.cancel(contact) }
  }

  // No cancel can take back a capital that's been typed.
  if step is :type_text and not @palms.is_empty() { return }
  @brushed.act(step)
  if step is :palm(contact) {
    @palms.add(contact)
    @clean.act(:leave(contact))
  } else {
    @clean.act(step)
  }
}

fn compare(start: Shift, steps: [Step]) {
  var typist = Typist { ..Typist(), pace: 0s }
  typist.keyboard.reset(Field { shift: start })
  var session = Session { brushed: typist, clean: typist }
  for step in steps + List.filled_by(4, contact => Step.leave(contact)) {
    session.act(step)
    expect session.brushed.typed == session.clean.typed
    if session.palms.is_empty() { expect session.brushed.shift() == session.clean.shift() }
  }
}

test "canceled touches leave shift as if they had never landed" (start: Shift, steps: List<Step>) {
  compare(start, steps)
}

// Generated lists are short, and seldom have several touches on shift at once.
test "canceled touches leave no mark on a long session" (start: Shift, seed: u32) {
  var rng = random.new(seed), steps = List<Step>()
  for _ in 0..200 {
    contact = rng.below(4)
    steps.push(match rng.below(16) {
      0..=2 => :finger(contact)
      3 | 4 => :palm(contact)
      5..=10 => :leave(contact)
      11 => :erase
      12 => :open_strip
      13 => :type_text
      else => :wait(50 * rng.below(9))
    })
  }

  compare(start, steps)
}
