// A field's list of entries, and which of them match the line that's being typed.

import bitset { BitSet }
import unicode

import ./casing { Casing }
import ./layout { Key, Layout, LayoutError }
import ./lines { is_line_break, last_line }

type Entry { text: Text, folded: List<Char> }

// A typed character. If it has accents, `spellings` has them and the character itself.
// A List there made a touch take 13 ms on entries full of accents. The set can take 16 KB, so it's
// shared, or a long line would copy it for each character.
type Typed { character: Char, spellings: Frozen<BitSet>? }

fn Typed.matches(self, listed: Char) -> Bool {
  (@spellings is some(set) and set.has(Int(listed))) or @character == listed
}

// Every character here is case-folded, as those of pair counts are.
pub type Entries {
  list: List<Entry>,
  // What each character with accents matches: itself, and those of one character.
  spellings: Map<Char, Frozen<BitSet>>,
  line: List<Typed> = [],
  // The positions of the entries that start with the line, in order.
  matching: List<Size>,
  // The same, by the character that comes next, so that each key needn't look at them all.
  by_next: Map<Char, List<Size>>,
}
  claim are_matches(@matching, @list, @line) and are_groups(@by_next, @matching, @list, @line.size)

// These are the positions of all the entries that start with the line, in order, and of no others.
spec fn are_matches(matching: [Size], list: [Entry], line: [Typed]) -> Bool {
  opaque
  (every position in matching { position < list.size and list[position].spells(0, line) })
    and (every position, entry in list {
      if entry.spells(0, line) { matching.has(position) }
    })
    and every i in 0..matching.size {
      every j in 0..i { matching[j] < matching[i] }
    }
}

// Each match that has a character at this index is in that character's group, and nothing else is.
spec fn are_groups(
  groups: Map<Char, List<Size>>,
  matching: [Size],
  list: [Entry],
  at: Int,
) -> Bool {
  opaque
  (every next, group in groups {
    every position in group {
      position < list.size and matching.has(position) and list[position].folded.get(at) == next
    }
  })
    and every position in matching {
      if position < list.size and list[position].folded.get(at) is some(next) {
        groups.get(next) is some(group) and group.has(position)
      }
    }
}

spec fn Entry.spells(self, start: Int, typed: [Typed]) -> Bool {
  0 <= start <= @folded.size - typed.size
    and every index, character in typed { character.matches(@folded[start + index]) }
}

pub fn Entries.new(texts: [Text], layout: Layout) -> Entries fails LayoutError {
  for position, text in texts {
    if text.is_empty() { fail :empty_entry(position) }
    if text.chars.any(is_line_break) { fail :line_break_in_entry(position) }
  }

  list = Set.of(texts).map(text => Entry { text, folded: text.char_list().map(unicode.fold_char) })
  matching = all_positions(list)
  by_next = group_by_next(list, matching, 0)
  Entries { list, spellings: find_spellings(layout), matching, by_next }
}

fn find_spellings(layout: Layout) -> Map<Char, Frozen<BitSet>> {
  var spellings = Map<Char, BitSet>()
  for text, accents in layout.accents {
    [plain] = text.char_list() else continue
    folded = unicode.fold_char(plain)
    edit matched = spellings.get_or_insert(folded, BitSet())
    matched.add(Int(folded))
    for accent in accents {
      if accent.char_list() is [character] { matched.add(Int(unicode.fold_char(character))) }
    }
  }

  Map.of(spellings.entry_list(), entry => (entry.key, Frozen.of(entry.value)))
}

fn Entries.spell(self, typed: Str) -> List<Typed> {
  typed.char_list().map(character => {
    folded = unicode.fold_char(character)
    Typed { character: folded, spellings: @spellings.get(folded) }
  })
}

fn Entry.has_at(self, start: Size, typed: [Typed]) -> Bool {
  claim result == @spells(start, typed)

  start + typed.size <= @folded.size
    and every index, character in typed { character.matches(@folded[start + index]) }
}

// Finds the matches for a new line.
pub fn Entries.follow(edit self, text: Str) {
  line = @spell(text)

  // A line that has only grown can only lose matches.
  @matching = if @line.size <= line.size and line[..@line.size] == @line {
    narrow(@matching, @list, line, @line.size)
  } else {
    narrow(all_positions(@list), @list, line, 0)
  }

  @by_next = group_by_next(@list, @matching, line.size)
  @line = line
}

fn all_positions(list: [Entry]) -> List<Size> {
  claim are_matches(result, list, [])

  List.filled_by(list.size, position => Size(position))
}

fn narrow(matching: [Size], list: [Entry], line: [Typed], checked: Size) -> List<Size> {
  proved require checked <= line.size and are_matches(matching, list, line[..checked])

  claim are_matches(result, list, line)

  matching.filter(position => list[position].has_at(checked, line[checked..]))
}

fn group_by_next(list: [Entry], matching: [Size], at: Size) -> Map<Char, List<Size>> {
  proved require every position in matching { position < list.size }

  claim are_groups(result, matching, list, at)

  var groups = Map<Char, List<Size>>()
  for done, position in matching {
    invariant are_groups(groups, matching[..done], list, at)

    if list[position].folded.get(at) is some(next) { groups.get_or_insert(next, []).push(position) }
  }

  groups
}

pub fn Entries.matches(self, limit: Size) -> List<Text> {
  @matching.first_items(limit).map(position => @list[position].text)
}

// Says whether anything would match after this was typed.
pub fn Entries.allows(self, typed: Str) -> Bool {
  if not typed.char_list().any(is_line_break) { return @can_add(@spell(typed)) }
  line = @spell(last_line(typed))
  @list.any(entry => entry.has_at(0, line))
}

fn Entries.can_add(self, added: [Typed]) -> Bool {
  claim result == any entry in @list { entry.spells(0, @line) and entry.spells(@line.size, added) }

  first = added.first() else return not @matching.is_empty()
  @by_next.any((next, positions) => {
    first.matches(next) and positions.any(position => @list[position].has_at(@line.size, added))
  })
}

// Something matches now, and nothing would after this character key or space bar.
pub fn Entries.dims(self, key: Key, casing: Casing) -> Bool {
  claim if result { key.action is :character(_) | :space }

  // A key that types the next character of any match isn't dimmed, in whichever case.
  claim if casing.text(key) is some(typed)
      and typed.char_list() is [character]
      and not is_line_break(character) {
    every entry in @list {
      if entry.spells(0, @line) and entry.folded.get(@line.size) == unicode.fold_char(character) {
        not result
      }
    }
  }

  not @matching.is_empty() and casing.text(key) is some(typed) and not @allows(typed)
}
