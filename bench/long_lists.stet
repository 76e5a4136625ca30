// Times a touch, the view and five matches, in fields with 50,000 entries of 20 characters.

import random

import keyboard { Field, Keyboard, Phase, Point, Touch }

import ../demo/qwerty

const limit = 5ms

// Each entry is its list's prefix and then any of its letters. What's typed is one more entry.
table Sample | prefix: Str       | letters: Str                 | typed: Str {
  varied     | ""                | "abcdefghijklmnopqrstuvwxyz" | "abcdefghijklmnopqrst"
  alike      | "Hauptbahnhofsud" | "abcdefghijklmnopqrstuvwxyz" | "hauptbahnhofsudgleis"
  accented   | ""                | "aàáâäãåæ"                   | "aaaaaaaaaaaaaaaaaaaa"
  punctuated | ""                | ".…·•’🙂"                    | "...................."
}

fn Sample.entries(self) -> List<Text> {
  var rng = random.new(1), entries = List<Text>()
  letters = @letters.char_list()
  for _ in 1..50_000 {
    var entry = Text(@prefix)
    for _ in @prefix.size..20 { entry.push_char(letters[rng.below(letters.size)]) }
    entries.push(entry)
  }

  entries.push(@typed)
  entries
}

// Types the entry and starts a second line, deletes it all, and returns the time of each touch.
fn time_touches(sample: Sample) -> List<Duration> {
  var layout = qwerty.layout()
  layout.accents["."] = ["…", "·", "•", "’", "🙂"]
  var board = Keyboard(layout), times = List<Duration>()
  keys = board.view().keys
  board.reset(Field { capitals: :words, entries: sample.entries() })
  for label in "{sample.typed}↵a{"⌫".repeat(22)}".char_list() {
    key = keys.first_where(drawn => drawn.label == "{label}") else panic("no key says {label}")

    // This is outside the central area, so that it's guessed at.
    at = Point { ..key.rect.middle(), x: key.rect.x }
    for phase in [Phase.down, :up] {
      started = Clock.monotonic()
      _ = board.touch(Touch { finger: 1, phase, at, time: times.size * 40ms })
      if board.view().keys.size + board.matches(5).size < keys.size { panic("keys are missing") }
      times.push(Clock.monotonic() - started)
    }
  }

  if board.matches(5).size != 5 { panic("the field should be empty again") }
  times
}

fn main() -> u8 {
  var is_slow = false
  for sample in Sample.all {
    // Each touch counts at its best of several runs, which leaves out what else the machine did.
    var best = time_touches(sample)
    for _ in 0..6 {
      for index, time in time_touches(sample) { best[index] = min(best[index], time) }
    }

    slowest = best.max() else panic("there were touches")
    Console.print("{sample.name}: the slowest touch took {slowest}")
    if slowest >= limit { is_slow = true }
  }

  if is_slow { 1 } else { 0 }
}
