// A hold on a layer key restores the layer.

part of keyboard

// What `touch` claims.

// A finger only comes to be on a layer key by its own landing.
spec fn Keyboard.adds_no_layer_hold(self, before: Keyboard, touch: Touch) -> Bool {
  every holder: Int {
    if (holder != touch.finger or touch.phase is not :down) and @is_holding_layer(holder) {
      before.is_holding_layer(holder)
    }
  }
}

// Apart from a landing, only a finger that leaves a layer key can change a way back. Nothing else
// changes the layer either, but a space that goes back.
spec fn Keyboard.keeps_layer_holds(self, before: Keyboard, touch: Touch) -> Bool {
  if touch.phase is :move
      or (touch.phase is not :down and not before.is_holding_layer(touch.finger)) {
    @switcher.keeps_holds(before.switcher)
      or (before.ends_space_tap(touch) and before.is_layer_released() and @has_gone_back(before))
  }
}

// The first finger on a layer key keeps its way back whatever the others do, and any edit of
// theirs makes it a hold.
spec fn Keyboard.keeps_way_back(self, before: Keyboard, touch: Touch, edits: [Edit]) -> Bool {
  every holder: Int {
    every layer: Size {
      if (holder != touch.finger or touch.phase is :move) and before.leads_back(holder, layer) {
        @leads_back(holder, layer)
          and if before.is_layer_temporary() or not edits.is_empty() { @is_layer_temporary() }
      }
    }
  }
}

// If it's a hold, it goes back that way, or hands the way to the next finger on a layer key. A
// palm that alone kept a space from going back leads to the home layer instead.
spec fn Keyboard.restores_after_hold(self, before: Keyboard, touch: Touch) -> Bool {
  every layer: Size {
    if touch.phase is :up | :cancel
        and before.leads_back(touch.finger, layer)
        and before.is_layer_temporary() {
      is_blocking_palm = touch.phase is :cancel and before.switcher.has_blocked_space()
      @switcher.final_layer() == if is_blocking_palm and @home is some(home) { home } else { layer }
    }
  }
}

// So does a lone finger on a layer key whose own lift types something.
spec fn Keyboard.restores_after_slide(self, before: Keyboard, touch: Touch, edits: [Edit]) -> Bool {
  every layer: Size {
    if touch.phase is :up
        and before.switcher.would_restore(touch.finger, layer)
        and not edits.is_empty() {
      @layer_index() == layer
    }
  }
}

// Terms.

internal spec fn Keyboard.layer_index(self) -> Size { @switcher.current }

internal spec fn Keyboard.layer_named(self, name: Str) -> Layer? {
  if @layout.find_layer(name) is some(index) { @layout.layers[index] } else { none }
}

spec fn Keyboard.has_layer_key_at(self, at: Point) -> Bool {
  aim.nearest_key(@keys(), at) is some(index) and @keys()[index].action is :layer(_)
}

internal spec fn Keyboard.is_holding_layer(self, finger: Int) -> Bool {
  @switcher.is_held_by(finger)
}

internal spec fn Keyboard.is_layer_released(self) -> Bool { @switcher.is_released() }
internal spec fn Keyboard.is_layer_temporary(self) -> Bool { @switcher.is_temporary() }

internal spec fn Keyboard.leads_back(self, finger: Int, layer: Size) -> Bool {
  @switcher.leads_back(finger, layer)
}

internal spec fn Keyboard.way_back(self) -> Size? { @switcher.way_back() }
