// One-time, held and locked shift.

import ./geometry { Rect }

pub type Shift = off | once | locked

// A finger on a shift key. `before` is the state to go back to if its touch is canceled.
type Hold { finger: Int, key: Rect, before: Shift, has_typed: Bool = false }

pub type Shifter {
  pub readonly state: Shift,
  hold: Hold? = none,
  // When the last tap landed, if it could be the first half of a double tap.
  first_tap: Duration? = none,
}

pub fn Shifter.new(state: Shift) -> Shifter { Shifter { state } }

pub spec fn Shifter.is_released(self) -> Bool { @hold is none }
pub fn Shifter.is_held_by(self, finger: Int) -> Bool { @hold?.finger == finger }
pub fn Shifter.is_holding(self, key: Rect) -> Bool { @hold?.key == key }

table after_tap(state: Shift, is_double_tap: Bool) -> Shift {
  :locked | _     => :off
  _       | true  => :locked
  :off    | false => :once
  :once   | false => :off
}

// Shift changes as the finger lands, so that it applies to a letter whose tap overlaps this one.
pub fn Shifter.press(edit self, finger: Int, key: Rect, time: Duration, double_tap: Duration) {
  @end_hold()
  before = @state
  is_double_tap = @first_tap is some(first) and 0s <= time - first <= double_tap
  @state = after_tap(before, is_double_tap)
  @hold = Hold { finger, key, before }
  @first_tap = if before is :locked or is_double_tap { none } else { time }
}

pub fn Shifter.lift(edit self, finger: Int) {
  if @hold?.finger == finger { @end_hold() }
}

pub fn Shifter.cancel(edit self, finger: Int) {
  hold = @hold else return
  if hold.finger != finger { return }
  if not hold.has_typed { @state = hold.before }
  @first_tap = none
  @end_hold()
}

// Two taps on shift aren't a double tap if another key comes between them.
pub fn Shifter.interrupt(edit self) { @first_tap = none }

// Records that shifted text was typed. That ends one-time shift, once no finger is holding it.
pub fn Shifter.use_up(edit self) {
  if edit @hold is some(hold) { hold.has_typed = true } else if @state is :once { @state = :off }
}

fn Shifter.end_hold(edit self) {
  hold = @hold.take() else return
  if hold.has_typed and @state is :once { @state = :off }
}
