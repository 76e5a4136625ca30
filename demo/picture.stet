// Draws a View as SVG, which shows what to do with one.

import markup

import keyboard { KeyView, Rect, View }

pub fn draw(view: View, text: Str, screen: Rect) -> Html {
  var shapes = view.keys.map(key => box(key.rect, key.label, fill(key, view), looks_dimmed(key)))
  for popup in view.popups {
    shapes.push(box(popup.rect, popup.text, if popup.is_selected { "#2f7de1" } else { "#707a8c" }))
  }

  """
    <svg xmlns="http://www.w3.org/2000/svg" width="{screen.width}" height="{screen.height}"
      font-family="sans-serif" font-size="24" fill="white">
    <rect width="100%" height="100%" fill="#1b1e24"/>
    <text x="16" y="36">{text}</text>
    {shapes}
    </svg>
    """
}

// Gray ink can't be read on a pressed key's blue.
fn looks_dimmed(key: KeyView) -> Bool { key.is_dimmed and not key.is_pressed }

fn fill(key: KeyView, view: View) -> Str {
  match key.action {
    _ if key.is_pressed => "#2f7de1"
    _ if looks_dimmed(key) => "#252930"
    :shift if view.shift is :locked => "#2f7de1"
    :shift if view.shift is :once => "#707a8c"
    :character(_) | :space => "#434a57"
    :shift | :layer(_) | :command(_) => "#2e333d"
  }
}

fn box(rect: Rect, label: Str, color: Str, is_dimmed: Bool = false) -> Html {
  middle = rect.middle()
  ink = if is_dimmed { "#79818f" } else { "white" }
  """
    <rect x="{rect.x}" y="{rect.y}" width="{rect.width}" height="{rect.height}" rx="8" fill="{color}"/>
    <text x="{middle.x}" y="{middle.y + 8}" text-anchor="middle" fill="{ink}">{label}</text>
    """
}
