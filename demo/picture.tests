import keyboard { Action, Shift }

const rect = Rect { x: 0, y: 0, width: 60, height: 60 }

// Returns the colors of a lone key and of its label.
fn colors(action: Action, shift: Shift, is_pressed: Bool, is_dimmed: Bool) -> (Text, Text) {
  key = KeyView { rect, action, label: "x", is_pressed, is_dimmed }
  svg = draw(View { layer: "", shift, keys: [key], popups: [] }, "", rect).text()
  [.., face, ink] =
    svg.split_text(`fill="`).map(rest => Text(rest.cut('"').0)) else panic("a key has two colors")
  (face, ink)
}

// This is WCAG's relative luminance.
fn luminance(color: Str) -> F64 {
  if color == "white" { return 1.0 }
  var total = 0.0
  for index, weight in [0.2126, 0.7152, 0.0722] {
    level = color[1 + 2 * index..3 + 2 * index].parse_digits(16) else panic("a color is #rrggbb")
    share = F64(level) / 255.0
    total += weight
      * if share <= 0.04045 { share / 12.92 } else { ((share + 0.055) / 1.055).pow(2.4) }
  }

  total
}

test "every key's label has the contrast that large text needs, and dimming spares a pressed one" {
  action = each<Action>(:character("x"), :space, :shift, :layer("x"), :command(:enter))
  (shift, is_pressed, is_dimmed) = (each(Shift.all), each(false, true), each(false, true))
  (face, ink) = colors(action, shift, is_pressed, is_dimmed)
  expect (luminance(ink) + 0.05) / (luminance(face) + 0.05) >= 3.0
  if is_pressed { expect (face, ink) == colors(action, shift, true, false) }
}
