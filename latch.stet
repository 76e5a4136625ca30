// The state of shift, kept so that a canceled touch can be taken out of it.

pub type Shift = off | once | locked

// Something that can change shift, other than text.
pub type Step =
  // A finger lands on shift at this time, with this long allowed for a double tap.
  | landed(Int, Duration, Duration)
  | lifted(Int)
  | other_key
  // The fingers on shift turn out to be holding it.
  | held

// A finger that's on shift with no text typed under it yet, and the state that it met.
type Touch { finger: Int, before: Shift }

pub type Position {
  // What's left if every finger lifts now.
  pub readonly state: Shift,
  // When the last tap landed, if it could be the first half of a double tap.
  pub readonly first_tap: Duration? = none,
  touches: List<Touch> = [],
}

table after_tap(state: Shift, is_double_tap: Bool) -> Shift {
  :locked | _     => :off
  _       | true  => :locked
  :off    | false => :once
  :once   | false => :off
}

// The state changes as a finger lands, and again if its touch turns out to be a hold.
fn Position.apply(edit self, step: Step) {
  match step {
    :landed(finger, time, double_tap) => {
      before = @state
      is_double_tap = @first_tap is some(first) and 0s <= time - first <= double_tap
      @state = after_tap(before, is_double_tap)
      @touches.push(Touch { finger, before })
      @first_tap = if before is :locked or is_double_tap { none } else { time }
    }
    :lifted(finger) => @touches.retain(touch => touch.finger != finger)
    :other_key => @first_tap = none
    :held => if not @touches.is_empty() {
      is_locked = @state is :locked or @touches.any(touch => touch.before is :locked)
      @state = if is_locked { :locked } else { :once }
    }
  }
}

// `now` is where the steps lead from `start`. They're only kept while a touch could be undone.
pub type Latch { pub readonly now: Position, start: Position, steps: List<Step> = [] }

pub fn Latch.new(state: Shift) -> Latch {
  Latch { now: Position { state }, start: Position { state } }
}

pub fn Latch.apply(edit self, step: Step) {
  @now.apply(step)
  if @now.touches.is_empty() { @settle(@now.state) } else { @steps.push(step) }
}

// Sets the state for good, so that no cancel undoes a touch that's down now.
pub fn Latch.settle(edit self, state: Shift) {
  @now = Position { state, first_tap: @now.first_tap }
  @start = @now
  @steps.clear()
}

// Works the state out again without the touch of a finger that's on shift, unless that's settled.
pub fn Latch.undo(edit self, finger: Int) {
  landing = @steps.find_last_where(step => step is :landed(own, _, _) and own == finger) else return
  var steps = replace(edit @steps, [])
  _ = steps.remove(landing)
  @now = @start
  for step in steps { @apply(step) }
}
