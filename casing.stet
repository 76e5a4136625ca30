// Which keys give their shifted text.

import unicode

import ./layout { Key }

// Shift that the user or the field turned on is `shifted`, and an automatic capital `capitalized`.
pub type Casing = plain | capitalized | shifted

pub fn Casing.shifts(self, key: Key) -> Bool {
  self is :shifted or (self is :capitalized and has_capital(key))
}

// Settles an automatic capital for one key. `has_capital` builds a text, so the view asks only
// once.
pub fn Casing.for_key(self, key: Key) -> Casing {
  claim result.shifts(key) == @shifts(key)

  if @shifts(key) { :shifted } else { :plain }
}

// Returns what the key types, if it's a character key or the space bar.
pub fn Casing.text(self, key: Key) -> Text? { key.text(@shifts(key)) }

// Returns the key's letter, if it takes part in guessing.
pub fn Casing.letter(self, key: Key) -> Char? { key.letter(@shifts(key)) }

// The key's shifted text starts with a capital letter. `unicode.is_upper` would take Ⅴ and Ⓐ too.
pub fn has_capital(key: Key) -> Bool {
  text = key.text(true) else return false
  (first, _) = text.bytes.decode_char(0) else return false
  unicode.category(first) is :uppercase_letter | :titlecase_letter
}
