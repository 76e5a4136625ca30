// A slide from a layer key types its symbol once.

part of keyboard

// What `touch` claims.

// Only a landing starts a slide, and it ends when its finger leaves.
spec fn Keyboard.slides_while_down(self, before: Keyboard, touch: Touch) -> Bool {
  if @slide is some(sliding) {
    if touch.phase is not :down or touch.finger != sliding.finger {
      before.is_slide_of(sliding.finger)
        and (touch.phase is :move or touch.finger != sliding.finger)
    }
  }
}

// A slide from a layer key types nothing and keeps its layer until it ends. A cancel of the newer
// finger doesn't end it.
spec fn Keyboard.lets_slide_go_on(self, before: Keyboard, touch: Touch, edits: [Edit]) -> Bool {
  every finger: Int {
    if before.is_sliding(finger) and before.spares_slide(touch) {
      edits.is_empty() and @keeps_sliding(before, finger)
    }
  }
}

// Nor does a second finger's landing, unless that's on shift or a layer key.
spec fn Keyboard.slides_past_landing(self, before: Keyboard, touch: Touch, edits: [Edit]) -> Bool {
  every finger: Int {
    if before.is_sliding(finger)
        and touch.phase is :down
        and touch.finger != finger
        and not before.has_press() {
      if aim.nearest_key(before.keys(), touch.at) is some(index)
          and before.keys()[index].action is :shift | :layer(_) {
        not @is_slide_of(finger)
      } else {
        edits.is_empty()
          and @keeps_sliding(before, finger)
          and if not before.is_holding_layer(touch.finger) {
            @switcher.keeps_holds(before.switcher)
          }
      }
    }
  }
}

// A slide that lifts on a character, away from where it landed, types that and restores the layer.
spec fn Keyboard.types_slid_symbol(self, before: Keyboard, touch: Touch, edits: [Edit]) -> Bool {
  if touch.phase is :up
      and before.slide is some(sliding)
      and before.is_sliding(touch.finger)
      and not before.is_slide_over(touch.time)
      and sliding.key.rect.has_in_center(sliding.landed)
      and not sliding.key.rect.has(touch.at) {
    every symbol in before.keys() {
      if symbol.action is :character(_) and symbol.rect.has(touch.at) {
        edits.size == 1
          and edits[0] is :insert(typed)
          and symbol.text(sliding.casing.shifts(symbol)) == typed
          and @layer_index() == before.way_back()
      }
    }
  }
}

// Terms.

internal spec fn Keyboard.has_slide(self) -> Bool { @slide is not none }
internal spec fn Keyboard.is_slide_of(self, finger: Int) -> Bool { @slide?.finger == finger }

// This finger was the last to land on a layer key, and can still slide.
internal spec fn Keyboard.is_sliding(self, finger: Int) -> Bool {
  @is_slide_of(finger) and @switcher.is_newest(finger)
}

internal spec fn Keyboard.is_sliding_from(self, key: Key, at: Point) -> Bool {
  @slide is some(sliding) and sliding.key == key and sliding.landed == at
}

// The finger on a layer key is past being a tap.
internal spec fn Keyboard.has_slid(self) -> Bool { @slide?.gesture is :layer_slide(_) }

spec fn is_on_symbol(sliding: Press) -> Bool {
  sliding.gesture is :layer_slide(some(key)) and key.action is :character(_) | :space
}

// This touch takes the finger on a layer key further than a tap goes.
internal fn Keyboard.may_start_slide(self, touch: Touch) -> Bool {
  sliding = @slide else return false
  contact = Contact {
    finger: sliding.finger,
    key: sliding.key,
    at: sliding.landed,
    long_at: sliding.long_at,
    is_quick: false,
  }

  touch.finger == contact.finger and touch.phase is :move | :up and not contact.may_reach(touch.at)
}

// A newer finger's strip is due, which ends the slide.
internal spec fn Keyboard.is_slide_over(self, now: Duration) -> Bool {
  @has_slide() and @press is some(pressed) and pressed.is_strip_due(now)
}

// This touch isn't a landing or the end of the slide's finger, and the newer finger makes no edit.
spec fn Keyboard.spares_slide(self, touch: Touch) -> Bool {
  not @is_slide_over(touch.time) and match touch.phase {
    :down => false
    :move => if @press is some(pressed)
        and pressed.finger == touch.finger
        and pressed.key.action is :space {
      pressed.gesture is :tap and not is_far_along_bar(pressed.key, pressed.landed, touch.at)
    }
    :up => not @is_slide_of(touch.finger) and not @is_pressing(touch.finger)
    :cancel => not @is_slide_of(touch.finger)
  }
}

// It still can, on the same layer.
internal spec fn Keyboard.keeps_sliding(self, before: Keyboard, finger: Int) -> Bool {
  @is_sliding(finger)
    and before.slide is some(earlier)
    and @is_sliding_from(earlier.key, earlier.landed)
    and @layer_index() == before.layer_index()
    and (earlier.has_shift() or @is_slide_plain())
}
