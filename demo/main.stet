// Types a sentence, a name, an address and a destination, and prints the text after each gesture.
// With --svg, it prints a picture of the last field, with dimmed keys and an accent strip open.

import keyboard { Edit, Field, Keyboard, Phase, Point, Touch }

import ./picture
import ./qwerty
import ./text_field { TextField }

const left_thumb = 1
const right_thumb = 2
const stations: List<Text> = ["Bern", "Basel", "Bad Ragaz", "Zug", "Zürich"]

data Kiosk { keyboard: Keyboard, field: TextField = TextField {}, now: Duration = 0s }

// A real program would call this for each event from its touch driver.
fn Kiosk.touch(edit self, finger: Int, phase: Phase, at: Point) {
  @wait(40ms)
  edits = @keyboard.touch(Touch { finger, phase, at, time: @now })
  @apply(edits)
}

// It would call this on each frame, or from a timer that's set to `next_deadline`.
fn Kiosk.wait(edit self, time: Duration) {
  @now += time
  edits = @keyboard.tick(@now)
  @apply(edits)
}

fn Kiosk.apply(edit self, edits: [Edit]) {
  for change in edits { @field.apply(change) }

  // The keyboard can't tell what these leave before the caret.
  if edits.any(change => change is :move_caret(_) | :custom(_)) {
    @keyboard.set_context(@field.before)
  }
}

// Finds the middle of a popup or a key by what's drawn on it.
fn Kiosk.find(self, label: Str) -> Point {
  view = @keyboard.view()
  rect = view.popups.first_where(popup => popup.text == label)?.rect
    else view.keys.first_where(key => key.label == label)?.rect
    else panic("the script only names keys that are showing")
  rect.middle()
}

fn Kiosk.tap_at(edit self, at: Point) {
  @touch(right_thumb, :down, at)
  @touch(right_thumb, :up, at)
}

fn Kiosk.tap(edit self, labels: Str) {
  for label in labels.words() { @tap_at(@find(label)) }
}

// Holds a key, and moves to something that it brings up. The thumb stays down.
fn Kiosk.hold_and_move(edit self, held: Str, target: Str) -> Point {
  @touch(left_thumb, :down, @find(held))
  @wait(500ms)
  end = @find(target)
  @touch(left_thumb, :move, end)
  end
}

fn Kiosk.type_sentence(edit self) -> List<Text> {
  var lines = List<Text>()
  @tap("⇧ T")
  lines.push(@report("Shift, then t"))

  g = @find("g")
  @tap_at(Point { ..g, x: g.x + 25 })
  lines.push(@report("The right edge of g"))

  e = @find("e")
  space = @find("space")
  @touch(left_thumb, :down, e)
  @tap_at(space)
  @touch(left_thumb, :up, e)
  lines.push(@report("e, held over a space"))

  @tap("c a f")
  accent = @hold_and_move("e", "é")
  @touch(left_thumb, :up, accent)
  lines.push(@report("c, a, f and a long e"))

  symbol = @hold_and_move("123", "!")
  @touch(left_thumb, :up, symbol)
  lines.push(@report("A slide from 123 to !"))

  @touch(right_thumb, :down, space)
  @touch(right_thumb, :up, Point { ..space, x: space.x - 100 })
  lines.push(@report("A slide along the bar"))

  @tap("⇧ ⇧ B I G ⇧ space")
  lines.push(@report("Locked shift"))
  lines
}

fn Kiosk.start(edit self, field: Field) {
  @keyboard.reset(field)
  @field = TextField {}
}

fn Kiosk.type_name(edit self) -> List<Text> {
  @start(Field { capitals: :words, favors_likely_letters: false })
  @tap("J o")
  hyphen = @hold_and_move("123", "-")
  @touch(left_thumb, :up, hyphen)
  @tap("A n space L i")
  [@report("A name, with no shift")]
}

fn Kiosk.type_address(edit self) -> List<Text> {
  @start(Field { capitals: :words, goes_back_after_space: true })
  @tap("123 1 2 space M a i n")
  [@report("An address, with no ABC")]
}

fn Kiosk.type_destination(edit self) -> List<Text> {
  var lines = List<Text>()
  @start(Field { capitals: :words, entries: stations })
  @tap("B")
  lines.push(@report_matches("A station's first key"))

  s = @find("s")
  @tap_at(Point { ..s, x: s.x - 20 })
  lines.push(@report_matches("The edge of a dimmed s"))

  @tap("⌫ ⌫ Z u")
  lines.push(@report_matches("Backspaces, z and u"))
  lines
}

fn Kiosk.report_matches(self, gesture: Str) -> Text {
  "{@report(gesture)}  ({@keyboard.matches(5).join(", ")})"
}

fn Kiosk.report(self, gesture: Str) -> Text { "{gesture.pad_end(24)}{@field.with_caret()}" }

fn main() -> u8 {
  layout = qwerty.layout()
  var kiosk = Kiosk { keyboard: Keyboard(layout) }
  var lines = kiosk.type_sentence()
  lines += kiosk.type_name()
  lines += kiosk.type_address()
  lines += kiosk.type_destination()
  match Env.args() {
    [] => for line in lines { Console.print(line) }
    ["--svg"] => {
      _ = kiosk.hold_and_move("o", "ô")
      Console.print(
        picture.draw(kiosk.keyboard.view(), kiosk.field.with_caret(), layout.screen).text()
      )
    }
    else => {
      Log.line("usage: demo [--svg]")
      return 2
    }
  }

  0
}
