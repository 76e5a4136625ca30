// Chooses the key that a finger gets as it lands.

part of keyboard

// What decides which key gets a touch outside a central area.
type Guide = drawn_edges | pairs_after(Char) | entries(read Entries)

fn Keyboard.guide(self) -> Guide {
  match @context {
    _ if not @favors_likely_letters => :drawn_edges
    :unknown | :correcting => :drawn_edges
    :after(previous) if not @has_entries() => :pairs_after(previous)
    // With entries, pair counts play no part, even while the text is unknown.
    :after(_) => if @known_entries() is some(list) { :entries(list) } else { :drawn_edges }
  }
}

// Returns the position of the key that a finger gets by landing here, if any is in reach.
fn Keyboard.choose_key(self, at: Point) -> Size? {
  spec nearest = aim.nearest_key(@keys(), at)
  claim (result is none) == (nearest is none)
  claim if result is some(found) { found < @keys().size and aim.is_in_reach(@keys()[found], at) }
  claim every index, key in @keys() {
    if key.rect.has_in_center(at) { result == index }
  }

  claim if result is some(found) and nearest is some(closest) and found != closest {
    @favors_likely_letters
      and @context is :after(before)
      and prefers(@keys()[found], @keys()[closest], @draft, @pairs, before, @casing())
  }

  // With entries, a key that the view doesn't dim gets every touch on it.
  claim every index, key in @keys() {
    if @has_entries() and key.rect.has(at) and result != index { @is_dimmed(key, @casing()) }
  }

  match @guide() {
    :drawn_edges => aim.nearest_key(@keys(), at)
    :pairs_after(previous) => aim.guess_by_pairs(@keys(), at, @pairs, previous, @casing())
    :entries(list) => aim.guess_by_entries(@keys(), at, list, @slide_text(), @casing())
  }
}

// Returns the text that a slide has yet to type.
fn Keyboard.slide_text(self) -> Text {
  if @slide?.outcome() is some(:insert(symbol)) { symbol } else { "" }
}
