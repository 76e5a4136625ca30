// A field's list of entries, and which of them match the line that's being typed.

import unicode

import ./layout { Key, Layout, LayoutError, single_letter }
import ./lines { is_line_break, last_line }

type Entry { text: Text, folded: List<Char> }

// Every character here is case-folded, as those of pair counts are.
pub type Entries {
  list: List<Entry>,
  // What each letter with accents matches: itself, and those of one character.
  spellings: Map<Char, List<Char>>,
  // What each character of the line matches.
  line: List<List<Char>> = [],
  // The positions of the entries that start with the line, in order.
  matching: List<Size> = [],
  // The same, by the character that comes next, so that each key needn't look at them all.
  by_next: Map<Char, List<Size>> = Map(),
}

pub fn Entries.new(texts: [Text], layout: Layout) -> Entries fails LayoutError {
  for position, text in texts {
    if text.is_empty() { fail :empty_entry(position) }
    if text.chars.any(is_line_break) { fail :line_break_in_entry(position) }
  }

  list = Set.of(texts).map(text => Entry { text, folded: text.char_list().map(unicode.fold_char) })
  var entries = Entries { list, spellings: find_spellings(layout) }
  entries.follow("")
  entries
}

fn find_spellings(layout: Layout) -> Map<Char, List<Char>> {
  var spellings = Map<Char, List<Char>>()
  for text, accents in layout.accents {
    letter = unicode.fold_char(single_letter(text) else continue)
    edit matched = spellings.get_or_insert(letter, [letter])
    for accent in accents {
      if accent.char_list() is [character] { matched.push_unique(unicode.fold_char(character)) }
    }
  }

  spellings
}

// Returns what each character of a typed text matches.
fn Entries.spell(self, typed: Str) -> List<List<Char>> {
  typed.char_list().map(character => {
    folded = unicode.fold_char(character)
    @spellings.get(folded) else [folded]
  })
}

fn Entry.has_at(self, start: Size, typed: [List<Char>]) -> Bool {
  start + typed.size <= @folded.size
    and every index, matched in typed { matched.has(@folded[start + index]) }
}

// Finds the matches for a new line.
pub fn Entries.follow(edit self, text: Str) {
  line = @spell(text)
  @matching.clear()
  @by_next.clear()
  for position, entry in @list {
    if not entry.has_at(0, line) { continue }
    @matching.push(position)
    if entry.folded.get(line.size) is some(next) { @by_next.get_or_insert(next, []).push(position) }
  }

  @line = line
}

pub fn Entries.matches(self, limit: Size) -> List<Text> {
  @matching.first_items(limit).map(position => @list[position].text)
}

// Says whether anything would match after this was typed.
pub fn Entries.allows(self, typed: Str) -> Bool {
  added = @spell(last_line(typed))
  if typed.chars.any(is_line_break) { return @list.any(entry => entry.has_at(0, added)) }
  first = added.first() else return not @matching.is_empty()
  first.any(next => {
    @by_next.get(next) is some(positions)
      and positions.any(position => @list[position].has_at(@line.size, added))
  })
}

// Something matches now, and nothing would after this character key or space bar.
pub fn Entries.dims(self, key: Key, is_shifted: Bool) -> Bool {
  not @matching.is_empty() and key.text(is_shifted) is some(typed) and not @allows(typed)
}
