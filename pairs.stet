// How often each letter follows another character.

import unicode

import ./layout { LayoutError }

// The characters are case-folded, so "Th" and "th" are one pair.
pub type Pairs { counts: Map<(Char, Char), Int> }

pub fn Pairs.new(pair_counts: Map<Text, Size>) -> Pairs fails LayoutError {
  var counts = Map<(Char, Char), Int>()
  for pair, count in pair_counts {
    [first, second] = pair.char_list() else fail :not_a_pair(pair)
    edit total = counts.get_or_insert((unicode.fold_char(first), unicode.fold_char(second)), 0)
    total = total.checked_add(count) else panic("a pair has only a few spellings")
  }

  Pairs { counts }
}

pub fn Pairs.count(self, first: Char, second: Char) -> Int {
  @counts.get((unicode.fold_char(first), unicode.fold_char(second))) else 0
}
