// The state of shift, kept so that a canceled touch can be taken out of it.

pub type Shift = off | once | locked

// Something that can change shift, other than text that uses it up.
pub type Step =
  // A finger lands on shift at this time, with this long allowed for a double tap.
  | landed(Int, Duration, Duration)
  | lifted(Int)
  | other_key
  // The fingers on shift turn out to be holding it.
  | held
  // The text has changed, and a capital is or isn't due.
  | capital_due(Bool)

// A finger that's on shift with no text typed under it yet, and the state that it met.
type UnsettledFinger { finger: Int, before: Shift }

// When a touch on shift landed. It's only half of a double tap once its finger has lifted.
pub type FirstTap = down(Int, Duration) | lifted(Duration)

pub fn after_lift(tap: FirstTap?, finger: Int) -> FirstTap? {
  if tap is some(:down(own, time)) and own == finger { :lifted(time) } else { tap }
}

// All that decides shift at one moment.
pub type Snapshot {
  // What the user or the field's start has made of shift, if every finger lifts now.
  pub readonly chosen: Shift,
  // A capital is due, and no finger has landed on shift since the text changed. It's kept apart
  // from `chosen` so that it can never overrule that.
  pub readonly offers_capital: Bool = false,
  // The last touch on shift, if it could be the first half of a double tap.
  pub readonly first_tap: FirstTap? = none,
  unsettled: List<UnsettledFinger> = [],
}

pub fn Snapshot.state(self) -> Shift {
  if @chosen is :off and @offers_capital { :once } else { @chosen }
}

table after_tap(state: Shift, is_double_tap: Bool) -> Shift {
  :locked | _     => :off
  _       | true  => :locked
  :off    | false => :once
  :once   | false => :off
}

// The state changes as a finger lands, and again if its touch turns out to be a hold.
fn Snapshot.apply(edit self, step: Step) {
  match step {
    :landed(finger, time, double_tap) => {
      before = @state()
      is_double_tap = @first_tap is some(:lifted(first)) and 0s <= time - first <= double_tap
      @chosen = after_tap(before, is_double_tap)
      @offers_capital = false
      @unsettled.push(UnsettledFinger { finger, before })
      @first_tap = if before is :locked or is_double_tap { none } else { :down(finger, time) }
    }
    :lifted(finger) => {
      @unsettled.retain(other => other.finger != finger)
      @first_tap = after_lift(@first_tap, finger)
    }
    :other_key => @first_tap = none
    :held => if not @unsettled.is_empty() {
      is_locked = @chosen is :locked or @unsettled.any(other => other.before is :locked)
      @chosen = if is_locked { :locked } else { :once }
    }
    :capital_due(is_due) => @offers_capital = is_due
  }
}

// `now` is where the steps lead from `start`. They're only kept while a touch could be undone.
pub type Latch { pub readonly now: Snapshot, start: Snapshot, steps: List<Step> = [] }

pub fn Latch.new(chosen: Shift) -> Latch {
  Latch { now: Snapshot { chosen }, start: Snapshot { chosen } }
}

// No capital is on offer, and no cancel could bring one back.
pub spec fn Latch.is_manual(self) -> Bool {
  not @now.offers_capital and not @start.offers_capital and offer_nothing(@steps)
}

spec fn offer_nothing(steps: [Step]) -> Bool {
  opaque
  every step in steps { step is not :capital_due(true) }
}

pub fn Latch.apply(edit self, step: Step) {
  claim if (old self).is_manual() and step is not :capital_due(true) { @is_manual() }

  @now.apply(step)
  if @now.unsettled.is_empty() { @settle(@now.chosen) } else { @steps.push(step) }
}

// Sets the state for good, so that no cancel undoes a touch that's down now.
pub fn Latch.settle(edit self, chosen: Shift) {
  @now = Snapshot { chosen, offers_capital: @now.offers_capital, first_tap: @now.first_tap }
  @start = @now
  @steps.clear()
}

// Works the state out again without the touch of a finger that's on shift, unless that's settled.
pub fn Latch.undo(edit self, finger: Int) {
  claim if (old self).is_manual() { @is_manual() }

  landing = @steps.find_last_where(step => step is :landed(own, _, _) and own == finger) else return
  var steps = replace(edit @steps, [])
  _ = steps.remove(landing)
  @now = @start
  for step in steps { @apply(step) }
}
