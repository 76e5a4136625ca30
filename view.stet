// What the caller draws.

import ./casing { Casing }
import ./geometry { Rect }
import ./layout { Action, Key }
import ./popups
import ./press { Press }
import ./shift { Shift }

pub data View {
  layer: Text,
  shift: Shift,
  keys: List<KeyView>,
  // Draw these over the keys.
  popups: List<Popup>,
}

pub data KeyView {
  rect: Rect,
  action: Action,
  label: Text,
  is_pressed: Bool,
  // It would leave none of the field's entries matching. It still works.
  is_dimmed: Bool = false,
}

// The preview above a pressed key, or one cell of an accent strip. A selected one is what its
// finger has chosen. During a slide from a layer key, a second finger can have one too.
pub data Popup { rect: Rect, text: Text, is_selected: Bool }

pub fn show_key(key: Key, casing: Casing, is_pressed: Bool, is_dimmed: Bool) -> KeyView {
  label = key.label else casing.text(key) else default_label(key.action)
  KeyView { rect: key.rect, action: key.action, label, is_pressed, is_dimmed }
}

fn default_label(action: Action) -> Text {
  match action {
    :character(text) | :layer(text) | :command(:insert(text)) | :command(:custom(text)) => text
    :space => " "
    :shift => "⇧"
    :command(:backspace) => "⌫"
    :command(:enter) => "↵"
    :command(:move_caret(count)) => if count < 0 { "←" } else { "→" }
  }
}

pub spec fn shows(shown: [Popup], strip: popups.Strip) -> Bool {
  shown.size == strip.cells.size and every index, cell in strip.cells {
    shown[index].rect == cell.rect and shown[index].text == cell.text
  }
}

pub fn show_popups(pressed: Press, screen: Rect) -> List<Popup> {
  proved require pressed.is_on(screen)

  claim every popup in result { screen.encloses(popup.rect) }
  claim every popup in result {
    if popup.is_selected {
      pressed.outcome() is some(:insert(text)) and text == popup.text
    }
  }

  claim if pressed.strip() is some(strip) { shows(result, strip) }

  if pressed.gesture is :strip_opened(strip, _) | :choosing(strip) {
    return List.filled_by(strip.cells.size, index => {
      cell = strip.cells[index]
      Popup { rect: cell.rect, text: cell.text, is_selected: index == strip.selected }
    })
  }

  key = pressed.current_key() else return []
  if key.action is not :character(_) { return [] }
  text = pressed.casing.text(key) else return []
  [Popup { rect: popups.above(key.rect, screen), text, is_selected: true }]
}
