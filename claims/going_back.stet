// A tap on the space bar brings back the home layer, in a field that asks for that.

part of keyboard

// What `touch` claims.

// Away from the layer keys, the layer changes just when a space is typed in a field that asks.
spec fn Keyboard.goes_back_on_space(self, before: Keyboard, touch: Touch) -> Bool {
  if not before.is_holding_layer(touch.finger)
      and not (touch.phase is :down and before.has_layer_key_at(touch.at)) {
    not @is_holding_layer(touch.finger)
      and @layer_index()
        == if before.ends_space_tap(touch) {
          before.layer_after_space()
        } else {
          before.layer_index()
        }
  }
}

// Terms.

spec fn Keyboard.is_tapping_space(self) -> Bool {
  @press is some(pressed) and pressed.key.action is :space and pressed.gesture is :tap
}

// This touch ends a tap on the space bar, by its lift or by the next landing.
spec fn Keyboard.ends_space_tap(self, touch: Touch) -> Bool {
  pressed = @press else return false
  is_own = touch.finger == pressed.finger
  @is_tapping_space() and match touch.phase {
    :up => is_own and not is_far_along_bar(pressed.key, pressed.landed, touch.at)
    :down => is_own or aim.nearest_key(@keys(), touch.at) is not none
    :move | :cancel => false
  }
}

// The layer that a tap on the space bar would leave.
internal spec fn Keyboard.layer_after_space(self) -> Size {
  if @is_layer_released() and @home is some(layer) { layer } else { @layer_index() }
}

// A tap on the space bar was waiting, in a field that goes back, and the home layer is showing.
internal spec fn Keyboard.has_gone_back(self, before: Keyboard) -> Bool {
  before.is_tapping_space() and before.home == @layer_index() and @is_layer_released()
}
