// Types a sentence with two thumbs, and prints the text after each gesture. With --svg, it prints a
// picture of the keyboard with an accent strip open.

import keyboard { Keyboard, Phase, Point, Touch }

import ./picture
import ./qwerty
import ./text_field { TextField }

const left_thumb = 1
const right_thumb = 2

data Kiosk { keyboard: Keyboard, field: TextField = TextField {}, now: Duration = 0s }

// A real program would call this for each event from its touch driver.
fn Kiosk.touch(edit self, finger: Int, phase: Phase, at: Point) {
  @wait(40ms)
  for change in @keyboard.touch(Touch { finger, phase, at, time: @now }) { @field.apply(change) }
}

// It would call this on each frame, or from a timer that's set to `next_deadline`.
fn Kiosk.wait(edit self, time: Duration) {
  @now += time
  for change in @keyboard.tick(@now) { @field.apply(change) }
}

// Finds the middle of a popup or a key by what's drawn on it.
fn Kiosk.find(self, label: Str) -> Point {
  view = @keyboard.view()
  rect = view.popups.first_where(popup => popup.text == label)?.rect
    else view.keys.first_where(key => key.label == label)?.rect
    else panic("the script only names keys that are showing")
  rect.middle()
}

fn Kiosk.tap_at(edit self, at: Point) {
  @touch(right_thumb, :down, at)
  @touch(right_thumb, :up, at)
}

fn Kiosk.tap(edit self, labels: Str) {
  for label in labels.words() { @tap_at(@find(label)) }
}

// Holds a key, and moves to something that it brings up. The thumb stays down.
fn Kiosk.hold_and_move(edit self, held: Str, target: Str) -> Point {
  @touch(left_thumb, :down, @find(held))
  @wait(500ms)
  end = @find(target)
  @touch(left_thumb, :move, end)
  end
}

fn Kiosk.type_sentence(edit self) -> List<Text> {
  var lines = List<Text>()
  @tap("⇧ T")
  lines.push(@report("Shift, then t"))

  g = @find("g")
  @tap_at(Point { ..g, x: g.x + 25 })
  lines.push(@report("The right edge of g"))

  e = @find("e")
  space = @find("space")
  @touch(left_thumb, :down, e)
  @tap_at(space)
  @touch(left_thumb, :up, e)
  lines.push(@report("e, held over a space"))

  @tap("c a f")
  accent = @hold_and_move("e", "é")
  @touch(left_thumb, :up, accent)
  lines.push(@report("c, a, f and a long e"))

  symbol = @hold_and_move("123", "!")
  @touch(left_thumb, :up, symbol)
  lines.push(@report("A slide from 123 to !"))

  @touch(right_thumb, :down, space)
  @touch(right_thumb, :up, Point { ..space, x: space.x - 100 })
  lines.push(@report("A slide along the bar"))

  @tap("⇧ ⇧ B I G ⇧ space")
  lines.push(@report("Locked shift"))
  lines
}

fn Kiosk.report(self, gesture: Str) -> Text { "{gesture.pad_end(24)}{@field.with_caret()}" }

fn main() -> u8 {
  layout = qwerty.layout()
  var kiosk = Kiosk { keyboard: Keyboard(layout) }
  lines = kiosk.type_sentence()
  match Env.args() {
    [] => for line in lines { Console.print(line) }
    ["--svg"] => {
      _ = kiosk.hold_and_move("o", "ô")
      Console.print(
        picture.draw(kiosk.keyboard.view(), kiosk.field.with_caret(), layout.screen).text()
      )
    }
    else => {
      Log.line("usage: demo [--svg]")
      return 2
    }
  }

  0
}
