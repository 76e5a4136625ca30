// A slide from a layer key types its symbol once.

part of keyboard

internal spec fn Keyboard.has_slide(self) -> Bool { @slide is not none }
internal spec fn Keyboard.is_slide_of(self, finger: Int) -> Bool { @slide?.finger == finger }

// This finger was the last to land on a layer key, and can still slide.
internal spec fn Keyboard.is_sliding(self, finger: Int) -> Bool {
  @is_slide_of(finger) and @switcher.is_newest(finger)
}

internal spec fn Keyboard.is_sliding_from(self, key: Key, at: Point) -> Bool {
  @slide is some(sliding) and sliding.key == key and sliding.landed == at
}

// The finger on a layer key is past being a tap.
internal spec fn Keyboard.has_slid(self) -> Bool { @slide?.gesture is :layer_slide(_) }

// This touch takes that finger further than a tap goes.
internal fn Keyboard.may_start_slide(self, touch: Touch) -> Bool {
  sliding = @slide else return false
  contact = Contact {
    finger: sliding.finger,
    key: sliding.key,
    at: sliding.landed,
    long_at: sliding.long_at,
    is_quick: false,
  }

  touch.finger == contact.finger and touch.phase is :move | :up and not contact.may_reach(touch.at)
}

// A newer finger's strip is due, which ends the slide.
internal spec fn Keyboard.is_slide_over(self, now: Duration) -> Bool {
  @has_slide() and @press is some(pressed) and pressed.is_strip_due(now)
}

// This touch isn't a landing or the end of the slide's finger, and the newer finger makes no edit.
spec fn Keyboard.spares_slide(self, touch: Touch) -> Bool {
  not @is_slide_over(touch.time) and match touch.phase {
    :down => false
    :move => if @press is some(pressed)
        and pressed.finger == touch.finger
        and pressed.key.action is :space {
      pressed.gesture is :tap and not is_far_along_bar(pressed.key, pressed.landed, touch.at)
    }
    :up => not @is_slide_of(touch.finger) and not @is_pressing(touch.finger)
    :cancel => not @is_slide_of(touch.finger)
  }
}

// It still can, on the same layer.
internal spec fn Keyboard.keeps_sliding(self, before: Keyboard, finger: Int) -> Bool {
  @is_sliding(finger)
    and before.slide is some(earlier)
    and @is_sliding_from(earlier.key, earlier.landed)
    and @layer_index() == before.layer_index()
    and (earlier.has_shift() or @is_slide_plain())
}
