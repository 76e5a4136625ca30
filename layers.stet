// Which layer is showing, and which to go back to.

import ./geometry { Rect }

// A finger on a layer key. If the switch is temporary, its lift brings back the `earlier` layer.
type Hold {
  finger: Int,
  key: Rect,
  earlier: Size,
  is_temporary: Bool = false,
  // A later finger has tapped a layer key.
  is_overtaken: Bool = false,
}

// A layer is known by its position in the layout. The holds are in the order that they landed.
pub type Switcher { pub readonly current: Size, holds: List<Hold> = [] }

pub fn Switcher.new(current: Size) -> Switcher { Switcher { current } }

pub spec fn Switcher.is_within(self, layer_count: Int) -> Bool {
  @current < layer_count and every hold in @holds { hold.earlier < layer_count }
}

pub spec fn Switcher.is_released(self) -> Bool { @holds.is_empty() }

pub spec fn Switcher.is_held_by(self, finger: Int) -> Bool {
  any hold in @holds { hold.finger == finger }
}

// This finger has been on a layer key for the longest, and its way back is to this layer.
pub spec fn Switcher.leads_back(self, finger: Int, layer: Size) -> Bool {
  @holds.size > 0 and @holds[0].finger == finger and @holds[0].earlier == layer
}

// That finger has done more than tap.
pub spec fn Switcher.is_temporary(self) -> Bool { @holds.size > 0 and @holds[0].is_temporary }

pub spec fn Switcher.would_restore(self, finger: Int, layer: Size) -> Bool {
  @holds.size == 1 and @leads_back(finger, layer)
}

// The oldest hold is still there, with its way back, and hasn't turned into a tap again.
pub spec fn Switcher.keeps_oldest(self, before: Switcher) -> Bool {
  if before.holds.size > 0 {
    @leads_back(before.holds[0].finger, before.holds[0].earlier)
      and if before.is_temporary() { @is_temporary() }
  }
}

pub spec fn Switcher.oldest(self) -> Int? { @holds.first()?.finger }

pub fn Switcher.is_holding(self, key: Rect) -> Bool { @holds.any(hold => hold.key == key) }

// The layer changes as the finger lands, so that the finger can slide to one of its keys.
pub fn Switcher.press(edit self, finger: Int, key: Rect, layer: Size) {
  @holds.push(Hold { finger, key, earlier: @current })
  @current = layer
}

// Records an edit, which makes a hold of every finger that's on a layer key.
pub fn Switcher.make_held(edit self) {
  claim @keeps_oldest(old self) and (@is_released() or @is_temporary())
  claim @holds.size == (old @holds).size

  for edit hold in @holds { hold.is_temporary = true }
}

// Records that this finger has slid from its layer key.
pub fn Switcher.make_temporary(edit self, finger: Int) {
  claim @keeps_oldest(old self) and @holds.size == (old @holds).size
  claim if (old self).oldest() == finger { @is_temporary() }

  if @find(finger) is some(index) { @holds[index].is_temporary = true }
}

pub fn Switcher.lift(edit self, finger: Int) {
  claim if (old self).oldest() != finger { @keeps_oldest(old self) }
  claim if not (old self).is_held_by(finger) { identical(self, old self) }
  claim if (old self).oldest() == finger { @holds.size == (old @holds).size - 1 }
  claim if (old self).is_temporary() and @is_released() { @current == (old @holds)[0].earlier }

  index = @find(finger) else return
  lifted = @holds.remove(index)
  if not lifted.is_temporary {
    for older in 0..index { @holds[older].is_overtaken = true }
  } else if index < @holds.size {
    // A later finger's layer keeps showing, and that finger takes over the way back.
    @holds[index].earlier = lifted.earlier
  } else {
    @current = lifted.earlier
  }
}

// A canceled tap is undone, unless that would undo a later tap too.
pub fn Switcher.cancel(edit self, finger: Int) {
  index = @find(finger) else return
  if not @holds[index].is_overtaken { @make_temporary(finger) }
  @lift(finger)
}

fn Switcher.find(self, finger: Int) -> Size? { @holds.find_where(hold => hold.finger == finger) }
