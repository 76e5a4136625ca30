// Generated sessions that mix taps, shift, layers, slides and ticks, compared with a plain model.

import random

import keyboard { Edit, Field, Key, Layer, Layout, Point, Shift }

import ./inputs { Finger, Pause }
import ./typist { Typist, beside, cell, small_layout }

// The last layer has no shift key, and has a digit in its place.
table Name | letters: Str | capitals: Str {
  red      | "ab"         | "AB"
  green    | "cd"         | "CD"
  blue     | "xy"         | "xy"
}

// Only the first letter has accents.
type Place = first | second | space | erase | shift | to_red | to_green | to_blue

fn Place.point(self) -> Point { cell(Int(self) % 5, Int(self) / 5).middle() }

table target(place: Place) -> Name? {
  :to_red   => :red
  :to_green => :green
  :to_blue  => :blue
  else      => none
}

fn layout() -> Layout {
  layers = Name.all.map(name => {
    controls: List<Key> = [
      Key { rect: cell(2, 0), action: :space },
      Key { rect: cell(3, 0), action: :command(:backspace) },
      Key { rect: cell(4, 0), action: if name is :blue { :character("7") } else { :shift } },
    ]

    switches = Name.all.map(other => Key { rect: cell(Int(other), 1), action: :layer(other.name) })
    Layer { name: name.name, keys: Key.row(name.letters, cell(0, 0)) + controls + switches }
  })

  accents = Map.of_pairs<Text, List<Text>>([("a", ["á"]), ("c", ["ç"]), ("x", ["ẍ"])])
  pair_counts = Map.of_pairs<Text, Size>([(" b", 1_000_000), ("ab", 1_000_000)])
  Layout { ..small_layout(), layers, accents, pair_counts }
}

// A finger's key, until that's typed. A repeat uses it up.
data Pending {
  finger: Finger,
  place: Place,
  layer: Name,
  is_shifted: Bool,
  due: Duration,
  has_repeated: Bool = false,
}

type Under = nothing | strip | text

// Unlike the keyboard, the model leaves shift alone until this touch ends.
data ShiftTouch { finger: Finger, as_tap: Shift, under: Under = :nothing }

data LayerTouch { finger: Finger, left: Name, is_hold: Bool = false, is_overtaken: Bool = false }

// What README.md and NOTES.md say, for one finger on shift at a time.
data Model {
  typed: Text = "",
  // The finger on a layer key that can still slide, and a newer one on a key that types.
  sliding: Pending? = none,
  pending: Pending? = none,
  shift: Shift = :off,
  shift_touch: ShiftTouch? = none,
  first_shift_tap: Duration? = none,
  layer: Name = :red,
  layer_touches: List<LayerTouch> = [],
  // The layer that the field started on, if it goes back after a space.
  home: Name? = none,
  has_tapped_space: Bool = false,
  // For each space that didn't go back, the fingers on layer keys that have yet to be canceled.
  blockers: List<List<Finger>> = [],
}

fn Model.land(edit self, finger: Finger, place: Place, now: Duration) {
  @finish()
  first = @first_shift_tap.take()
  if place is :shift and @layer is not :blue {
    @end_slide()
    is_double = first is some(time) and now - time <= 350ms
    as_tap: Shift = match @shift {
      :locked => :off
      _ if is_double => :locked
      :once => :off
      :off => :once
    }

    @shift_touch = ShiftTouch { finger, as_tap }
    if @shift is not :locked and not is_double { @first_shift_tap = now }
    return
  }

  if target(place) is some(name) {
    @end_slide()
    @layer_touches.push(LayerTouch { finger, left: @layer })
    @layer = name
  }

  is_shifted = @layer is not :blue and (@shift is not :off or @shift_touch is not none)
  key = Pending { finger, place, layer: @layer, is_shifted, due: now + 400ms }
  if target(place) is none { @pending = key } else { @sliding = key }
}

fn Model.finish(edit self) {
  if @pending is not none { @end_slide() }
  if @pending?.place is :space { @has_tapped_space = true }
  if @pending.take() is some(key) { @type_key(key) }
}

fn Model.end_step(edit self) {
  if @has_tapped_space and @home is some(home) {
    fingers = @layer_touches.map(touch => touch.finger)
    if fingers.is_empty() { @layer = home } else { @blockers.push(fingers) }
  }

  @has_tapped_space = false
}

fn Model.end_slide(edit self) {
  before = @shift
  if @sliding.take() is some(key) { @type_key(key) }
  if before is :once and @shift is :off and edit @pending is some(key) { key.is_shifted = false }
}

fn Model.type_key(edit self, key: Pending) {
  row = if key.is_shifted { key.layer.capitals } else { key.layer.letters }
  text = match key.place {
    :first => row[..1]
    :second => row[1..]
    :space => " "
    :shift => "7"
    :erase => {
      if not key.has_repeated { @write("<backspace>") }
      return
    }
    :to_red | :to_green | :to_blue => return
  }

  @write(text)
  if edit @shift_touch is some(touch) {
    touch.under = :text
  } else if key.is_shifted and @shift is :once {
    @shift = :off
  }
}

fn Model.write(edit self, text: Str) {
  @typed.add(text)
  for edit touch in @layer_touches { touch.is_hold = true }
}

// The finger that can slide goes to a letter.
fn Model.slide(edit self, place: Place) {
  if edit @sliding is some(key) { key.place = place }
  @layer_touches[@layer_touches.size - 1].is_hold = true
}

fn Model.tick(edit self, now: Duration) {
  key = copy @pending else return
  if now < key.due { return }
  if key.place is :erase | :first { @end_slide() }
  if key.place is :erase {
    @write("<backspace>")
    @pending = Pending { ..key, due: now + 60ms, has_repeated: true }
  } else if key.place is :first and edit @shift_touch is some(touch) and touch.under is :nothing {
    touch.under = :strip
  }
}

fn Model.lift(edit self, finger: Finger) {
  if @sliding?.finger == finger { @end_slide() }
  if @pending?.finger == finger { @finish() }
  if @shift_touch?.finger == finger { @lift_from_shift() }

  index = @layer_touches.find_where(touch => touch.finger == finger) else return
  touch = @layer_touches.remove(index)
  @blockers.retain(fingers => not fingers.has(finger))
  if touch.is_hold {
    @bring_back(touch.left, index)
  } else {
    for older in 0..index { @layer_touches[older].is_overtaken = true }
  }
}

fn Model.cancel_layer_touch(edit self, index: Size) {
  touch = @layer_touches.remove(index)
  if @sliding?.finger == touch.finger { @sliding = none }
  is_last_blocker = @blockers.any(fingers => fingers == [touch.finger])
  for edit fingers in @blockers { fingers.retain(finger => finger != touch.finger) }
  if touch.is_overtaken and not touch.is_hold { return }
  @bring_back(if is_last_blocker and @home is some(home) { home } else { touch.left }, index)
}

// A touch has left this position among those on layer keys. Any later one takes over its way back.
fn Model.bring_back(edit self, layer: Name, index: Size) {
  if edit @layer_touches.get(index) is some(next) { next.left = layer } else { @layer = layer }
}

fn Model.lift_from_shift(edit self) {
  touch = @shift_touch.take() else return
  is_locked = @shift is :locked or touch.as_tap is :locked
  @shift = match touch.under {
    :nothing => touch.as_tap
    _ if is_locked => :locked
    :strip => :once
    :text => :off
  }

  if touch.under is :nothing and @shift is :off {
    if edit @sliding is some(key) { key.is_shifted = false }
    if edit @pending is some(key) { key.is_shifted = false }
  }
}

// No move takes a finger more than 5 pixels from where it means to be.
type Wobble = Int where -5 <= it <= 5

type Step =
  | land(Finger, Place)
  | lift(Finger)
  | wobble(Finger, Wobble, Wobble)
  | slide(Bool)
  | cancel_newest
  | cancel_on_layer_key(Finger)
  | wait(Pause)
  | idle_for_a_day
  | set_context

data Session { typist: Typist, model: Model, down: Map<Finger, Point> = Map() }

fn Session.new(home: Name?) -> Session {
  var typist = Typist { ..Typist(layout()), pace: 0s }
  if home is some(first) {
    typist.keyboard.reset(Field { layer: first.name, goes_back_after_space: true })
  }

  Session { typist, model: Model { layer: home else :red, home } }
}

// Skips a step that the model has no rule for.
fn Session.act(edit self, step: Step) {
  match step {
    :land(finger, place) => {
      // The driver loses the lift of a finger that's still down.
      var model = copy @model
      model.lift(finger)
      if place is :shift and model.shift_touch is not none { return }
      model.land(finger, place, @typist.now)
      @model = model
      @down[finger] = place.point()
      @typist.down(finger, place.point())
    }
    :lift(finger) => if @down.swap_remove(finger) is some(point) {
      @model.lift(finger)
      @typist.up(finger, point)
    }
    :wobble(finger, across, down) => if @down.get(finger) is some(point) {
      @typist.move(finger, beside(point, across, down))
    }
    :slide(is_to_first) => if copy @model.sliding is some(key) {
      place: Place = if is_to_first { :first } else { :second }
      @model.slide(place)
      @down[key.finger] = place.point()
      @typist.move(key.finger, place.point())
    }
    :cancel_newest => if copy @model.pending is some(key) {
      @model.pending = none
      _ = @down.swap_remove(key.finger)
      @typist.cancel(key.finger)
    }
    :cancel_on_layer_key(finger) => {
      index = @model.layer_touches.find_where(touch => touch.finger == finger) else return
      @model.cancel_layer_touch(index)
      _ = @down.swap_remove(finger)
      @typist.cancel(finger)
    }
    :wait(pause) => @wait(pause * 1ms)
    :idle_for_a_day => @wait(24h)
    :set_context => @typist.keyboard.set_context(@typist.typed)
  }

  @model.end_step()
}

fn Session.wait(edit self, time: Duration) {
  @typist.wait(time)
  @model.tick(@typist.now)
}

fn compare(steps: [Step], home: Name? = none) {
  var session = Session(home)
  for step in steps + List.filled_by(4, finger => Step.lift(finger)) {
    session.act(step)
    view = session.typist.keyboard.view()
    expect session.typist.typed == session.model.typed and view.layer == session.model.layer.name
    if session.model.shift_touch is none { expect view.shift == session.model.shift }
  }
}

test "mixed sessions type what a model does" (steps: List<Step>) { compare(steps) }

// Generated lists are short, and seldom have several keys held at once.
fn long_session(seed: u32) -> List<Step> {
  var rng = random.new(seed), steps = List<Step>()
  for _ in 0..300 {
    finger = rng.below(4)
    steps.push(match rng.below(24) {
      0..=6 => :land(finger, Place.all[rng.below(Place.all.size)])
      7..=12 => :lift(finger)
      13 => :wobble(finger, rng.below(11) - 5, rng.below(11) - 5)
      14 => :slide(rng.below(2) == 0)
      15 => :cancel_newest
      16 | 17 => :wait(50 * rng.below(11))
      18 => :idle_for_a_day
      19..=22 => :cancel_on_layer_key(finger)
      else => :set_context
    })
  }

  steps
}

test "long mixed sessions type what a model does" (seed: u32) { compare(long_session(seed)) }

test "sessions in a field that goes back after a space type what a model does" (
  home: Name,
  steps: List<Step>,
  seed: u32,
) {
  compare(steps + long_session(seed), home)
}
