// A slide from a layer key goes on while palms brush other keys and are canceled.

import random

import keyboard { Field, Point, Shift }

import ./inputs { Pause, Spot }
import ./kiosk { start }
import ./typist { Typist, e, layer_key, shift, t }

// A palm lands on this key, and the system cancels it.
fn Typist.brush(edit self, label: Str) {
  @down(2, @key(label))
  @cancel(2)
}

test "a palm doesn't end a slide on the symbol that it's passing over" {
  var typist = start(Field {})
  typist.down(1, typist.key("123"))
  typist.move(1, typist.key("$"))
  typist.brush(")")
  typist.end_slide(1, "5")
  typist.spell("q")
  expect typist.typed == "5q"
}

test "a slide can start after one palm and another" {
  var typist = start(Field {})
  typist.down(1, typist.key("123"))
  typist.brush(")")
  typist.brush("↵")
  typist.end_slide(1, "5")
  typist.spell("q")
  expect typist.typed == "5q"
}

test "a palm on a layer key still ends a slide" {
  var typist = start(Field {})
  typist.down(1, typist.key("123"))
  typist.move(1, typist.key("$"))
  typist.brush("=/<")
  typist.end_slide(1, "5")
  typist.spell("q")
  expect typist.typed == "$q"
}

// Finger 0 lands here before the slide starts. Finger 1 slides, and finger 2 is the palm.
type Earlier = on_shift | on_layer_key | on_letter

// Each Bool says whether the spot is in the top row.
type Step = slide(Spot, Bool) | brush(Spot, Bool) | cancel_palm | lift_earlier | wait(Pause)

// `clean` gets the same touches as `brushed`, apart from the palms.
data Session { brushed: Typist, clean: Typist, at: Point = layer_key, palm_due: Duration? = none }

fn Session.act(edit self, step: Step) {
  match step {
    :slide(spot, is_top) => {
      @at = spot.point(is_top)
      @brushed.move(1, @at)
      @clean.move(1, @at)
    }
    // The other keys are shift and layer keys.
    :brush(spot, is_top) => if is_top or spot.column >= 2 {
      @cancel_palm()
      @brushed.down(2, spot.point(is_top))
      @palm_due = @brushed.now + 400ms
    }
    :cancel_palm => @cancel_palm()
    :lift_earlier => {
      @brushed.up(0, shift)
      @clean.up(0, shift)
    }
    :wait(pause) => {
      // A palm that stayed for a long press could repeat a key or open a strip.
      if @palm_due is some(due) and @brushed.now + pause * 1ms >= due { @cancel_palm() }
      @brushed.wait(pause * 1ms)
      @clean.wait(pause * 1ms)
    }
  }
}

fn Session.cancel_palm(edit self) {
  if @palm_due.take() is not none { @brushed.cancel(2) }
}

fn Session.expect_same(self) {
  expect @brushed.typed == @clean.typed
  if @palm_due is none { expect @brushed.keyboard.view() == @clean.keyboard.view() }
}

fn compare(start: Shift, is_on_symbols: Bool, earlier: Earlier?, steps: [Step]) {
  var typist = Typist { ..Typist(), pace: 0s }
  typist.keyboard.reset(Field { layer: if is_on_symbols { "symbols" } else { none }, shift: start })
  if earlier is some(place) {
    typist.down(0, match place {
      :on_shift => shift
      :on_layer_key => layer_key
      :on_letter => e
    })
  }

  typist.down(1, layer_key)
  var session = Session { brushed: typist, clean: typist }
  for step in steps {
    session.act(step)
    session.expect_same()
  }

  // The last palm may outlast the slide.
  session.brushed.up(1, session.at)
  session.clean.up(1, session.at)
  session.expect_same()
  session.cancel_palm()
  session.brushed.tap([t])
  session.clean.tap([t])
  session.expect_same()
}

test "a slide goes as if the palms that were canceled had never landed" (
  start: Shift,
  is_on_symbols: Bool,
  earlier: Earlier?,
  steps: List<Step>,
) {
  compare(start, is_on_symbols, earlier, steps)
}

// Generated lists are short, and seldom have one palm after another.
test "many palms leave no mark on a long slide" (
  start: Shift,
  is_on_symbols: Bool,
  earlier: Earlier?,
  seed: u32,
) {
  var rng = random.new(seed), steps = List<Step>()
  for _ in 0..40 {
    (column, is_top) = (rng.below(7), rng.below(2) == 0)
    spot = Spot { column, across: rng.below(40) - 20, down: rng.below(60) - 30 }
    steps.push(match rng.below(20) {
      0..=5 => :slide(spot, is_top)
      6..=11 => :brush(spot, is_top)
      12..=15 => :cancel_palm
      16 => :lift_earlier
      else => :wait(50 * rng.below(11))
    })
  }

  compare(start, is_on_symbols, earlier, steps)
}
