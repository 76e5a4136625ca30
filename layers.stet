// Which layer is showing, and which to go back to.

import ./geometry { Rect }

// A finger on a layer key. If the switch is temporary, its lift brings back the `earlier` layer.
type Hold {
  finger: Int,
  key: Rect,
  earlier: Size,
  is_temporary: Bool = false,
  // A later finger has tapped a layer key.
  is_overtaken: Bool = false,
  // A space is waiting to go back, and will if this hold and all the older ones are canceled. The
  // space marks only the newest hold. A cancel passes the mark to the hold before it, or if there's
  // none, makes the home layer its way back. A lift shows that a real finger was there, so it
  // clears its own mark and those of the newer holds, whose spaces were waiting for it too.
  has_blocked_space: Bool = false,
}

// A layer is known by its position in the layout. The holds are in the order that they landed.
pub type Switcher { pub readonly current: Size, holds: List<Hold> = [] }
  claim have_own_fingers(@holds)

spec fn have_own_fingers(holds: [Hold]) -> Bool {
  opaque
  every i in 0..holds.size {
    every j in 0..i { holds[j].finger != holds[i].finger }
  }
}

pub fn Switcher.new(current: Size) -> Switcher { Switcher { current } }

pub spec fn Switcher.is_within(self, layer_count: Int) -> Bool {
  @current < layer_count and every hold in @holds { hold.earlier < layer_count }
}

spec fn Switcher.stays_within(self, before: Switcher) -> Bool {
  every layer_count: Int {
    if before.is_within(layer_count) { @is_within(layer_count) }
  }
}

pub spec fn Switcher.is_released(self) -> Bool { @holds.is_empty() }

pub spec fn Switcher.is_held_by(self, finger: Int) -> Bool {
  any hold in @holds { hold.finger == finger }
}

// This finger has been on a layer key for the longest, and its way back is to this layer.
pub spec fn Switcher.leads_back(self, finger: Int, layer: Size) -> Bool {
  @holds.size > 0 and @holds[0].finger == finger and @holds[0].earlier == layer
}

// The layer that's left once every finger has lifted, if none of them is a tap.
pub spec fn Switcher.final_layer(self) -> Size { @holds.first()?.earlier else @current }

// That finger has done more than tap.
pub spec fn Switcher.is_temporary(self) -> Bool { @holds.size > 0 and @holds[0].is_temporary }

// A space would have gone back, but for that finger and any that were canceled.
pub spec fn Switcher.has_blocked_space(self) -> Bool {
  @holds.size > 0 and @holds[0].has_blocked_space
}

pub spec fn Switcher.would_restore(self, finger: Int, layer: Size) -> Bool {
  @holds.size == 1 and @leads_back(finger, layer)
}

// The oldest hold is still there, with its way back, and hasn't turned into a tap again.
pub spec fn Switcher.keeps_oldest(self, before: Switcher) -> Bool {
  if before.holds.size > 0 {
    @leads_back(before.holds[0].finger, before.holds[0].earlier)
      and if before.is_temporary() { @is_temporary() }
  }
}

// This finger was the last to land on a layer key, of those that are still on one.
pub spec fn Switcher.is_newest(self, finger: Int) -> Bool {
  @holds.size > 0
    and every index, hold in @holds { (hold.finger == finger) == (index == @holds.size - 1) }
}

// The layer that the newest finger would bring back.
pub spec fn Switcher.way_back(self) -> Size? { @holds.last()?.earlier }

pub spec fn Switcher.is_newest_temporary(self) -> Bool { @holds.last()?.is_temporary == true }

// The same fingers are on layer keys, with the same ways back.
pub spec fn Switcher.keeps_holds(self, before: Switcher) -> Bool {
  @current == before.current and @holds.size == before.holds.size and every index, hold in @holds {
    hold.finger == before.holds[index].finger and hold.earlier == before.holds[index].earlier
  }
}

// This finger has left any layer key, which takes nothing from a newer one.
pub spec fn Switcher.has_dropped(self, before: Switcher, finger: Int) -> Bool {
  (before.is_held_by(finger) or identical(self, before)) and every other: Int {
    (before.is_held_by(other) or not @is_held_by(other))
      and if other != finger and before.is_newest(other) {
        @is_newest(other) and @current == before.current
      }
  }
}

pub spec fn Switcher.oldest(self) -> Int? { @holds.first()?.finger }

pub fn Switcher.is_holding(self, key: Rect) -> Bool { @holds.any(hold => hold.key == key) }

// The layer changes as the finger lands, so that the finger can slide to one of its keys.
pub fn Switcher.press(edit self, finger: Int, key: Rect, layer: Size) {
  proved require not @is_held_by(finger)

  claim @is_newest(finger)
  claim every other: Int {
    if other != finger and @is_held_by(other) { (old self).is_held_by(other) }
  }

  @holds.push(Hold { finger, key, earlier: @current })
  @current = layer
}

// Shows the layer that the field started on, unless a finger on a layer key needs its own.
pub fn Switcher.go_back(edit self, home: Size) {
  claim @is_released() == (old self).is_released() and @keeps_oldest(old self)
  claim if @is_released() { @current == home } else { @keeps_holds(old self) }

  if @holds.is_empty() { @current = home } else { @holds[@holds.size - 1].has_blocked_space = true }
}

// Records an edit, which makes a hold of every finger that's on a layer key.
pub fn Switcher.make_held(edit self) {
  claim @keeps_oldest(old self) and (@is_released() or @is_temporary())
  claim @keeps_holds(old self)
  claim @is_released() or @is_newest_temporary()

  for edit hold in @holds { hold.is_temporary = true }
}

// Records that this finger has slid from its layer key.
pub fn Switcher.make_temporary(edit self, finger: Int) {
  claim @keeps_oldest(old self) and @keeps_holds(old self)
  claim if (old self).is_newest(finger) { @is_newest_temporary() }
  claim if (old self).oldest() == finger { @is_temporary() }

  if @find(finger) is some(index) { @holds[index].is_temporary = true }
}

pub fn Switcher.lift(edit self, finger: Int) {
  claim @stays_within(old self)
  claim if (old self).oldest() != finger { @keeps_oldest(old self) }
  claim @has_dropped(old self, finger) and not @is_held_by(finger)
  claim if (old self).oldest() == finger { @holds.size == (old @holds).size - 1 }
  claim if (old self).is_temporary() { @final_layer() == (old self).final_layer() }
  claim if (old self).is_newest(finger) and (old self).is_newest_temporary() {
    @current == (old self).way_back()
  }

  index = @find(finger) else return

  // This was no palm, so no space that was typed under it can still go back.
  for later in index..@holds.size { @holds[later].has_blocked_space = false }
  @remove(index)
}

// A canceled tap is undone, unless that would undo a later tap too. If this is the last of the
// palms that kept a space from going back, its way back is to `home`.
pub fn Switcher.cancel(edit self, finger: Int, home: Size?) {
  claim every layer_count: Int {
    if (old self).is_within(layer_count) and (home else 0) < layer_count { @is_within(layer_count) }
  }

  claim if (old self).oldest() != finger { @keeps_oldest(old self) }
  claim @has_dropped(old self, finger) and not @is_held_by(finger)
  claim if (old self).is_temporary() {
    if (old self).oldest() == finger and (old self).has_blocked_space() and home is not none {
      @final_layer() == home
    } else {
      @final_layer() == (old self).final_layer()
    }
  }

  index = @find(finger) else return
  if @holds[index].has_blocked_space {
    if index > 0 {
      @holds[index - 1].has_blocked_space = true
    } else if home is some(layer) {
      @holds[index].earlier = layer
    }
  }

  if not @holds[index].is_overtaken { @holds[index].is_temporary = true }
  @remove(index)
}

fn Switcher.remove(edit self, index: Size) {
  proved require index < @holds.size

  removed = @holds.remove(index)
  if not removed.is_temporary {
    for older in 0..index { @holds[older].is_overtaken = true }
  } else if index < @holds.size {
    // A later finger's layer keeps showing, and that finger takes over the way back.
    @holds[index].earlier = removed.earlier
  } else {
    @current = removed.earlier
  }
}

fn Switcher.find(self, finger: Int) -> Size? { @holds.find_where(hold => hold.finger == finger) }
