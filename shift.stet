// One-time, held and locked shift.

import ./geometry { Rect }

pub type Shift = off | once | locked

// A touch on shift with no text typed under it yet. `before` is the state that it met.
type Touch {
  finger: Int,
  before: Shift,
  is_tap: Bool = true,
  // A later finger has landed on shift and lifted.
  is_overtaken: Bool = false,
}

pub type Shifter {
  // What's left if every finger lifts now.
  pub readonly state: Shift,
  // Each finger that's on shift, and its key.
  fingers: Map<Int, Rect> = Map(),
  // Their touches, oldest first, until text is typed.
  touches: List<Touch> = [],
  // When the last tap landed, if it could be the first half of a double tap.
  first_tap: Duration? = none,
}
  claim every touch in @touches { @fingers.has(touch.finger) }

pub fn Shifter.new(state: Shift) -> Shifter { Shifter { state } }

pub fn Shifter.is_released(self) -> Bool { @fingers.is_empty() }
pub fn Shifter.is_held_by(self, finger: Int) -> Bool { @fingers.has(finger) }
pub fn Shifter.is_holding(self, key: Rect) -> Bool { @fingers.any((_, held) => held == key) }

pub proof fn Shifter.has_holder(self) {
  claim @is_released() or any finger: Int { @is_held_by(finger) }

  prove if not @fingers.is_empty() { @is_held_by(@fingers.entry_list()[0].key) }
}

// Some finger on shift may still turn out to be a tap.
pub spec fn Shifter.is_tapped(self) -> Bool {
  any touch in @touches { touch.is_tap }
}

// When the last tap landed, if a second one could lock shift.
pub spec fn Shifter.first_tap_time(self) -> Duration? { @first_tap }

// A finger on shift turns it on, whatever its tap would do.
pub fn Shifter.is_on(self) -> Bool { @state is not :off or not @is_released() }

// A hold is drawn as one-time shift, unless shift is locked.
pub fn Shifter.shown(self) -> Shift {
  if @state is :off and @fingers.size > @touches.size { :once } else { @state }
}

table after_tap(state: Shift, is_double_tap: Bool) -> Shift {
  :locked | _     => :off
  _       | true  => :locked
  :off    | false => :once
  :once   | false => :off
}

// The state changes as the finger lands, and again if the touch turns out to be a hold.
pub fn Shifter.press(edit self, finger: Int, key: Rect, time: Duration, double_tap: Duration) {
  before = @state
  is_double_tap = @first_tap is some(first) and 0s <= time - first <= double_tap
  @state = after_tap(before, is_double_tap)
  @fingers[finger] = key
  @touches.push(Touch { finger, before })
  @first_tap = if before is :locked or is_double_tap { none } else { time }
}

// Returns whether this finger was tapping shift.
pub fn Shifter.lift(edit self, finger: Int) -> Bool {
  claim @state == old @state and @first_tap == old @first_tap
  claim if not (old self).is_held_by(finger) { identical(self, old self) and not result }
  claim if not (old self).is_tapped() { not @is_tapped() and not result }

  if not @is_held_by(finger) { return false }
  was_tap = @touches.any(touch => touch.finger == finger and touch.is_tap)
  for older in 0..(@find(finger) else 0) { @touches[older].is_overtaken = true }
  @forget(finger)
  was_tap
}

// A canceled touch is undone, unless that would undo a later one too.
pub fn Shifter.cancel(edit self, finger: Int) {
  claim if not (old self).is_held_by(finger) { identical(self, old self) }
  claim if not (old self).is_tapped() { not @is_tapped() }

  if not @is_held_by(finger) { return }
  if @find(finger) is some(index) and not @touches[index].is_overtaken {
    before = @touches[index].before
    if index + 1 < @touches.size {
      // The next finger takes over the state to go back to.
      @touches[index + 1].before = before
    } else {
      @state = before
      @first_tap = none
    }
  }

  @forget(finger)
}

fn Shifter.find(self, finger: Int) -> Size? { @touches.find_where(touch => touch.finger == finger) }

fn Shifter.forget(edit self, finger: Int) {
  @touches.retain(touch => touch.finger != finger)
  _ = @fingers.swap_remove(finger)
}

// Two taps on shift aren't a double tap if another key comes between them.
pub fn Shifter.interrupt(edit self) { @first_tap = none }

// Records that the fingers on shift are holding it. Locked shift stays locked, and otherwise it's
// left on for the next text.
pub fn Shifter.make_held(edit self) {
  claim identical(@fingers, old @fingers) and not @is_tapped()
  claim if old @state is :locked { @state is :locked }
  claim if @is_released() { identical(self, old self) }

  if @touches.is_empty() { return }
  is_locked = @state is :locked or @touches.any(touch => touch.before is :locked)
  @state = if is_locked { :locked } else { :once }
  for edit touch in @touches { touch.is_tap = false }
}

// Records that text was typed. That ends one-time shift if the text was shifted or under a hold.
pub fn Shifter.use_up(edit self, was_shifted: Bool) {
  claim identical(@fingers, old @fingers)
  claim if old @state is :locked { @state is :locked }
  claim if @is_released() {
    @state == if old @state is :once and was_shifted { :off } else { old @state }
  }

  @make_held()
  @touches.clear()
  if @state is :once and (was_shifted or not @is_released()) { @state = :off }
}
