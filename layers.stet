// Which layer is showing, and which to go back to.

import ./geometry { Rect }

// A finger on a layer key. If the switch is temporary, its lift brings back the `earlier` layer.
type Hold { finger: Int, key: Rect, earlier: Size, is_temporary: Bool = false }

// A layer is known by its position in the layout.
pub type Switcher { pub readonly current: Size, hold: Hold? = none }

pub fn Switcher.new(current: Size) -> Switcher { Switcher { current } }

pub spec fn Switcher.is_within(self, layer_count: Int) -> Bool {
  @current < layer_count and if @hold is some(hold) { hold.earlier < layer_count }
}

pub spec fn Switcher.is_released(self) -> Bool { @hold is none }
pub spec fn Switcher.is_held_by(self, finger: Int) -> Bool { @hold?.finger == finger }

pub spec fn Switcher.would_restore(self, finger: Int, layer: Size) -> Bool {
  @hold is some(hold) and hold.finger == finger and hold.earlier == layer
}

// This finger has been on a layer key for the longest, and its way back is to this layer.
pub spec fn Switcher.leads_back(self, finger: Int, layer: Size) -> Bool {
  @hold is some(hold) and hold.finger == finger and hold.earlier == layer
}

// That finger has done more than tap.
pub spec fn Switcher.is_temporary(self) -> Bool { @hold is some(hold) and hold.is_temporary }

pub fn Switcher.is_holding(self, key: Rect) -> Bool { @hold?.key == key }

// The layer changes as the finger lands, so that the finger can slide to one of its keys. It takes
// over from any finger that's on another layer key, along with the layer that was to come back.
pub fn Switcher.press(edit self, finger: Int, key: Rect, layer: Size) {
  earlier = if @hold is some(hold) and hold.is_temporary { hold.earlier } else { @current }
  @hold = Hold { finger, key, earlier }
  @current = layer
}

// Records that the finger on a layer key, if there is one, is doing more than tapping it.
pub fn Switcher.make_temporary(edit self) {
  if edit @hold is some(hold) { hold.is_temporary = true }
}

pub fn Switcher.lift(edit self, finger: Int) {
  hold = @hold else return
  if hold.finger != finger { return }
  if hold.is_temporary { @current = hold.earlier }
  @hold = none
}

pub fn Switcher.cancel(edit self, finger: Int) {
  if @hold?.finger == finger { @make_temporary() }
  @lift(finger)
}
