// What's showing now. The view draws it, and a finger aims at it.

part of keyboard

internal fn Keyboard.layer(self) -> read Layer { @layout.layers[@switcher.current] }
fn Keyboard.keys(self) -> [Key] { @layer().keys }

// Shift does nothing on a layer with no shift key, where nobody could see it or turn it off.
fn Keyboard.casing(self) -> Casing {
  if @layer().has_shift_key() { @shifter.casing() } else { :plain }
}

fn Keyboard.has_entries(self) -> Bool { @draft is some(followed) and followed.entries is not none }
fn Keyboard.known_entries(self) -> read Entries? { (try @draft).known_entries() }

fn Keyboard.is_dimmed(self, key: Key, current: Casing) -> Bool {
  @known_entries() is some(list) and list.dims(key, current)
}

fn Keyboard.is_pressed(self, key: Key) -> Bool {
  match key.action {
    :shift => @shifter.is_holding(key.rect)
    // The key that was pressed has gone with its layer, so this is the one that took its place.
    :layer(_) => @switcher.is_holding(key.rect)
    :character(_) | :space | :command(_) => @slide?.current_key() == key or @press?.key == key
  }
}

fn Keyboard.popups(self, finger: Press?) -> List<Popup> {
  proved require if finger is some(pressed) { pressed.is_on(@layout.screen) }

  if finger is some(pressed) { view.show_popups(pressed, @layout.screen) } else { [] }
}
