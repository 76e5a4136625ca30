// One-time, held and locked shift.

import ./casing { Casing }
import ./geometry { Rect }
import ./latch { FirstTap, Latch }

pub type Shift = latch.Shift

pub type Shifter {
  latch: Latch,
  // Each finger that's on shift, and its key.
  fingers: Map<Int, Rect> = Map(),
  // Those that may still turn out to be taps.
  taps: List<Int> = [],
}
  claim every finger in @taps { @fingers.has(finger) }

pub fn Shifter.new(state: Shift) -> Shifter { Shifter { latch: Latch(state) } }

// Returns what's left if every finger lifts now.
pub fn Shifter.state(self) -> Shift { @latch.now.state() }

// Returns the same, without any automatic capital.
pub fn Shifter.chosen(self) -> Shift { @latch.now.chosen }

pub fn Shifter.is_released(self) -> Bool { @fingers.is_empty() }
pub fn Shifter.is_held_by(self, finger: Int) -> Bool { @fingers.has(finger) }
pub fn Shifter.is_holding(self, key: Rect) -> Bool { @fingers.any((_, held) => held == key) }

pub proof fn Shifter.has_holder(self) {
  claim @is_released() or any finger: Int { @is_held_by(finger) }

  prove if not @fingers.is_empty() { @is_held_by(@fingers.entry_list()[0].key) }
}

// Some finger on shift may still turn out to be a tap.
pub spec fn Shifter.is_tapped(self) -> Bool { not @taps.is_empty() }

pub spec fn Shifter.offers_capital(self) -> Bool { @latch.now.offers_capital }
pub spec fn Shifter.is_manual(self) -> Bool { @latch.is_manual() }

// The last touch on shift, if a second one could lock shift.
pub spec fn Shifter.first_tap(self) -> FirstTap? { @latch.now.first_tap }

// The same, once this finger has lifted.
pub spec fn Shifter.first_tap_after(self, finger: Int) -> FirstTap? {
  if @is_held_by(finger) { latch.after_lift(@first_tap(), finger) } else { @first_tap() }
}

// A finger on shift turns it on, whatever its tap would do.
pub fn Shifter.is_on(self) -> Bool { @state() is not :off or not @is_released() }
pub fn Shifter.is_on_by_choice(self) -> Bool { @chosen() is not :off or not @is_released() }

pub fn Shifter.casing(self) -> Casing {
  if @is_on_by_choice() { :shifted } else if @is_on() { :capitalized } else { :plain }
}

// A hold is drawn as one-time shift, unless shift is locked.
pub fn Shifter.shown(self) -> Shift {
  if @state() is :off and @fingers.size > @taps.size { :once } else { @state() }
}

pub fn Shifter.press(edit self, finger: Int, key: Rect, time: Duration, double_tap: Duration) {
  @latch.apply(:landed(finger, time, double_tap))
  @fingers[finger] = key
  @taps.push(finger)
}

// Returns whether this finger was tapping shift.
pub fn Shifter.lift(edit self, finger: Int) -> Bool {
  claim @chosen() == (old self).chosen() and @offers_capital() == (old self).offers_capital()
  claim if (old self).is_manual() { @is_manual() }
  claim @state() == (old self).state() and @first_tap() == (old self).first_tap_after(finger)
  claim if not (old self).is_held_by(finger) { identical(self, old self) and not result }
  claim if not (old self).is_tapped() { not @is_tapped() and not result }

  if not @is_held_by(finger) { return false }
  was_tap = @taps.has(finger)
  @latch.apply(:lifted(finger))
  @forget(finger)
  was_tap
}

// It's as if the finger had never landed, unless text has been typed under it.
pub fn Shifter.cancel(edit self, finger: Int) {
  claim if not (old self).is_held_by(finger) { identical(self, old self) }
  claim if not (old self).is_tapped() { not @is_tapped() }
  claim if (old self).is_manual() { @is_manual() }

  if not @is_held_by(finger) { return }
  @latch.undo(finger)
  @forget(finger)
}

fn Shifter.forget(edit self, finger: Int) {
  @taps.retain(tap => tap != finger)
  _ = @fingers.swap_remove(finger)
}

// Two taps on shift aren't a double tap if another key comes between them.
pub fn Shifter.interrupt(edit self) { @latch.apply(:other_key) }

// Records that the text has changed, in a field that follows it.
pub fn Shifter.offer_capital(edit self, is_due: Bool) {
  claim @keeps_choices(old self) and @offers_capital() == is_due
  claim if (old self).is_manual() and not is_due { @is_manual() }

  @latch.apply(:capital_due(is_due))
}

// All that the user has done with shift still stands.
pub spec fn Shifter.keeps_choices(self, before: Shifter) -> Bool {
  identical(@fingers, before.fingers)
    and @taps == before.taps
    and @chosen() == before.chosen()
    and @first_tap() == before.first_tap()
}

// Records that the fingers on shift are holding it. Locked shift stays locked, and otherwise it's
// left on for the next text.
pub fn Shifter.make_held(edit self) {
  claim identical(@fingers, old @fingers) and not @is_tapped()
  claim if (old self).state() is :locked { @state() is :locked }
  claim if @is_released() { identical(self, old self) }
  claim if (old self).is_manual() { @is_manual() }

  if @is_released() { return }
  @latch.apply(:held)
  @taps.clear()
}

// The same fingers are on shift, none has turned into a tap again, and locked shift is still
// locked.
pub spec fn Shifter.keeps_fingers(self, before: Shifter) -> Bool {
  identical(@fingers, before.fingers)
    and if not before.is_tapped() { not @is_tapped() }
    and if before.state() is :locked { @state() is :locked }
}

// Records that text was typed. That ends one-time shift if the text was shifted or under a hold.
pub fn Shifter.use_up(edit self, was_shifted: Bool) {
  spec before = (old self).state()
  claim identical(@fingers, old @fingers)
  claim if before is :locked { @state() is :locked }
  claim if @is_released() {
    @state() == if before is :once and was_shifted { :off } else { before }
      and @chosen() == if before is :once and was_shifted { :off } else { (old self).chosen() }
  }

  claim if (old self).is_manual() { @is_manual() }

  @make_held()
  is_used_up = @state() is :once and (was_shifted or not @is_released())
  if is_used_up { @offer_capital(false) }
  @latch.settle(if is_used_up { :off } else { @chosen() })
}
