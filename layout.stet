// What the caller says about a keyboard, and the checks that it has to pass.

import unicode

import ./geometry { Rect, max_coordinate }

// Something for the caller to do to its text.
pub type Edit = insert(Text) | backspace | enter | move_caret(Int) | custom(Text)

pub type Action = character(Text) | space | command(Edit) | shift | layer(Text)

pub data Key {
  rect: Rect,
  action: Action,
  // What a character key types with shift, if that isn't its usual capital.
  shifted: Text? = none,
  // What to draw on the key, in place of its text, its layer's name or its command's usual sign.
  label: Text? = none,
}

// Makes a key for each character, going right from `first`, with `gap` pixels between them.
pub fn Key.row(characters: Str, first: Rect, gap: Size = 0) -> List<Key> {
  var keys = List<Key>()
  for character in characters.chars {
    x = if keys.last() is some(last) { last.rect.right() + gap } else { first.x }
    if x + first.width > max_coordinate { panic("the row runs past the largest coordinate") }
    keys.push(Key { rect: Rect { ..first, x }, action: :character("{character}") })
  }

  keys
}

// Returns what the key types, if it's a character key or the space bar.
pub fn Key.text(self, is_shifted: Bool) -> Text? {
  match @action {
    :character(text) if is_shifted => @shifted else unicode.upper(text)
    :character(text) => text
    :space => " "
    :command(_) | :shift | :layer(_) => none
  }
}

// Returns the key's letter, if it types a single one. A shifted press can still lose its shift, so
// then it has to type that same letter either way, apart from its case.
pub fn Key.letter(self, is_shifted: Bool = false) -> Char? {
  claim (result is not none)
    == (@action is :character(text)
      and only_letter(text) is some(letter)
      and if is_shifted { @text(true) is some(typed) and spells(typed, letter) })
  claim if result is some(letter) { @action is :character(text) and only_letter(text) == letter }

  // So a guess that goes by this letter's counts can't type some other letter.
  claim if result is some(letter) { @text(is_shifted) is some(typed) and spells(typed, letter) }

  :character(text) = @action else return none
  letter = try single_letter(text)
  if not is_shifted { return letter }

  // Turkish has I for ı and İ for i, which Unicode only maps one way each.
  capital = try single_letter(try @text(true))
  is_capital = capital == unicode.upper_char(letter) or unicode.lower_char(capital) == letter
  if is_capital or capital == letter { letter } else { none }
}

spec fn only_letter(text: Str) -> Char? {
  (first, size) = text.bytes.decode_char(0) else return none
  if size == text.size and unicode.is_letter(first) { first } else { none }
}

// The text is just this letter, in either case.
spec fn spells(text: Str, letter: Char) -> Bool {
  only_letter(text) is some(typed)
    and (typed == letter
      or typed == unicode.upper_char(letter)
      or unicode.lower_char(typed) == letter)
}

fn single_letter(text: Str) -> Char? {
  (first, size) = try text.bytes.decode_char(0)
  if size == text.size and unicode.is_letter(first) { first } else { none }
}

pub data Layer { name: Text, keys: List<Key> }

pub fn Layer.has_shift_key(self) -> Bool { @keys.any(key => key.action is :shift) }

pub data Layout {
  // The area that the keyboard may draw in.
  screen: Rect,
  // The keyboard starts on the first.
  layers: List<Layer>,
  // What a long press offers for each text, as in "e": ["é", "è"]. A shifted key offers the entry
  // for its shifted text if there is one, and otherwise the capitals of its usual accents.
  accents: Map<Text, List<Text>> = Map(),
  // How often each pair of characters occurs in the language, as in "th". A pair that begins with a
  // space counts the words that start with its letter.
  pair_counts: Map<Text, Size> = Map(),
}

pub fn Layout.find_layer(self, name: Str) -> Size? {
  @layers.find_where(layer => layer.name == name)
}

// The layout lists an accent for the key's plain text.
pub spec fn Layout.has_accents(self, key: Key) -> Bool {
  key.action is :character(own)
    and @accents.get(own) is some(accents)
    and any accent in accents { accent != own }
}

// Returns the key's own text followed by its accents, or nothing if it isn't a character key.
pub fn Layout.choices(self, key: Key, is_shifted: Bool) -> List<Text> {
  claim if key.action is :character(_) { result.size > 0 and key.text(is_shifted) == result[0] }
  claim if @accents_fit() { result.size <= @screen.width }
  claim if @has_accents(key) and not is_shifted { result.size > 1 }
  claim if key.action is :character(_) and @accents.get(result[0]) is some(accents) {
    every accent in accents { result.has(accent) }
  }

  :character(usual) = key.action else return []
  own = key.text(is_shifted) else return []
  var choices: List<Text> = [own]
  if @accents.get(own) is some(accents) {
    for accent in accents { choices.push_unique(accent) }
  } else if @accents.get(usual) is some(accents) {
    for accent in accents { choices.push_unique(unicode.upper(accent)) }
  }

  choices
}

// A key is named by its layer and its position in that layer's list, and an entry by its position
// in its field's.
pub type LayoutError =
  | no_layers
  | duplicate_layer(Text)
  | unknown_layer(Text)
  | off_screen(Text, Size)
  | types_nothing(Text, Size)
  | keys_overlap(Text, Size, Size)
  | empty_accent(Text)
  | too_many_accents(Text)
  | not_a_pair(Text)
  | empty_entry(Size)
  | line_break_in_entry(Size)

pub LayoutError is Shown {
  fn text(self) -> Text {
    match self {
      :no_layers => "the layout has no layers"
      :duplicate_layer(name) => "two layers are named {name}"
      :unknown_layer(name) => "no layer is named {name}"
      :off_screen(layer, key) => "key {key} of layer {layer} isn't wholly on the screen"
      :types_nothing(layer, key) => "key {key} of layer {layer} types an empty text"
      :keys_overlap(layer, a, b) => "keys {a} and {b} of layer {layer} overlap"
      :empty_accent(text) => "an accent of {text} is an empty text"
      :too_many_accents(text) => "the screen has less than a pixel for each accent of {text}"
      :not_a_pair(text) => "the pair \"{text}\" doesn't have two characters"
      :empty_entry(entry) => "entry {entry} is an empty text"
      :line_break_in_entry(entry) => "entry {entry} has a line break"
    }
  }
}

// No point is on two keys.
pub spec fn are_apart(keys: [Key]) -> Bool {
  every i in 0..keys.size {
    every j in 0..i { not keys[j].rect.overlaps(keys[i].rect) }
  }
}

pub spec fn Layout.is_sound(self) -> Bool {
  @layers.size > 0 and @accents_fit() and every layer in @layers {
    are_apart(layer.keys) and every key in layer.keys { @screen.encloses(key.rect) }
  }
}

pub spec fn Layout.accents_fit(self) -> Bool {
  every _, accents in @accents { accents.size < @screen.width }
}

pub fn check_layout(layout: Layout) fails LayoutError {
  claim if succeeds { layout.is_sound() }

  if layout.layers.is_empty() { fail :no_layers }
  for index, layer in layout.layers {
    if layout.layers[..index].any(earlier => earlier.name == layer.name) {
      fail :duplicate_layer(layer.name)
    }

    check_keys(layout, layer)
    check_apart(layer)
  }

  for text, accents in layout.accents {
    if accents.any(accent => accent.is_empty()) { fail :empty_accent(text) }
    if accents.size + 1 > layout.screen.width { fail :too_many_accents(text) }
  }
}

fn check_keys(layout: Layout, layer: Layer) fails LayoutError {
  for index, key in layer.keys {
    if not layout.screen.encloses(key.rect) { fail :off_screen(layer.name, index) }
    if key.action is :character("") or key.shifted == "" { fail :types_nothing(layer.name, index) }
    if key.action is :layer(name) and layout.find_layer(name) is none { fail :unknown_layer(name) }
  }
}

// If two keys overlapped, one point could be in the central area of both.
fn check_apart(layer: Layer) fails LayoutError {
  claim succeeds == are_apart(layer.keys)

  for index, key in layer.keys {
    if layer.keys[..index].find_where(other => other.rect.overlaps(key.rect)) is some(earlier) {
      fail :keys_overlap(layer.name, earlier, index)
    }
  }
}
