// A field's list of entries, and which of them match the line that's being typed.

import unicode

import ./layout { Layout, LayoutError, single_letter }
import ./lines { is_line_break }

type Entry { text: Text, folded: List<Char> }

// Every character here is case-folded, as those of pair counts are.
pub type Entries {
  list: List<Entry>,
  // What each letter with accents matches: itself, and those of one character.
  spellings: Map<Char, List<Char>>,
  // What each character of the line matches.
  line: List<List<Char>> = [],
  // The positions of the entries that start with the line, in order.
  matching: List<Size>,
}

pub fn Entries.new(texts: [Text], layout: Layout) -> Entries fails LayoutError {
  for position, text in texts {
    if text.is_empty() { fail :empty_entry(position) }
    if text.chars.any(is_line_break) { fail :line_break_in_entry(position) }
  }

  list = Set.of(texts).map(text => Entry { text, folded: text.char_list().map(unicode.fold_char) })
  matching = List.filled_by(list.size, position => Size(position))
  Entries { list, spellings: find_spellings(layout), matching }
}

fn find_spellings(layout: Layout) -> Map<Char, List<Char>> {
  var spellings = Map<Char, List<Char>>()
  for text, accents in layout.accents {
    letter = unicode.fold_char(single_letter(text) else continue)
    edit matched = spellings.get_or_insert(letter, [letter])
    for accent in accents {
      if accent.char_list() is [character] { matched.push_unique(unicode.fold_char(character)) }
    }
  }

  spellings
}

// Returns what each character of a typed text matches.
fn Entries.spell(self, typed: Str) -> List<List<Char>> {
  typed.char_list().map(character => {
    folded = unicode.fold_char(character)
    @spellings.get(folded) else [folded]
  })
}

fn Entry.has_at(self, start: Size, typed: [List<Char>]) -> Bool {
  start + typed.size <= @folded.size
    and every index, matched in typed { matched.has(@folded[start + index]) }
}

// Finds the matches for a new line.
pub fn Entries.follow(edit self, text: Str) {
  line = @spell(text)
  @matching.clear()
  for position, entry in @list {
    if entry.has_at(0, line) { @matching.push(position) }
  }

  @line = line
}

pub fn Entries.matches(self, limit: Size) -> List<Text> {
  @matching.first_items(limit).map(position => @list[position].text)
}
