// Long sessions in fields with capitals and entries, against a plain model of what README.md and
// NOTES.md say about them.

import random
import unicode

import keyboard { Capitals, Field, Point, Shift }

import ./kiosk { start }
import ./typist { Typist, backspace, beside, cell, enter, shift, small_layout, space }

// It knows nothing of lifts, and takes each tap as it lands.
data Model {
  field: Field,
  shift: Shift,
  is_automatic: Bool = false,
  first_shift_tap: Duration? = none,
  text: List<Char>? = none,
  is_correcting: Bool = false,
  typed: Text = "",
}

fn line_of(text: [Char]) -> [Char] {
  if text.find_last_where(character => character == '\n') is some(end) {
    text[end + 1..]
  } else {
    text
  }
}

fn Model.is_due(self) -> Bool {
  var line = copy line_of(@text else return false)
  has_space = line.last() == ' '
  line.retain(character => character != ' ')
  match @field.capitals {
    :off => false
    :words => line.is_empty() or has_space or line.last() == '-'
    :sentences => line.is_empty() or (has_space and line.last() is some('.' | '!' | '?'))
  }
}

fn Model.set_text(edit self, take text: List<Char>?) {
  if text == @text { return }
  @text = text
  if @is_due() and @shift is :off {
    @shift = :once
    @is_automatic = true
  } else if @is_automatic and not @is_due() {
    @shift = :off
    @is_automatic = false
  }
}

fn is_spelled(typed: Char, listed: Char) -> Bool {
  pair = (unicode.lower_char(typed), unicode.lower_char(listed))
  pair.0 == pair.1 or pair is ('e', 'é' | 'è') | ('o', 'ö' | 'ó' | 'ò' | 'ô')
}

fn Model.matches_after(self, added: Str) -> List<Text> {
  line = line_of(@text else return []) + added.char_list()
  var found = List<Text>()
  for entry in @field.entries {
    listed = entry.char_list()
    if line.size <= listed.size and every i, typed in line { is_spelled(typed, listed[i]) } {
      found.push_unique(entry)
    }
  }

  found
}

fn Model.dims(self, label: Str) -> Bool {
  not @matches_after("").is_empty() and @matches_after(label).is_empty()
}

const row = "etgho7"

// Returns the column that a touch on the top row gets.
fn Model.aim(self, point: Point) -> Int {
  drawn = point.x / 40
  if not @field.favors_likely_letters or @is_correcting or drawn == 5 { return drawn }
  if cell(drawn, 0).has_in_center(point) or not @dims(row[drawn..drawn + 1]) { return drawn }

  // A key's reach is half of its neighbor.
  neighbor = if point.x % 40 < 20 { drawn - 1 } else { drawn + 1 }
  if 0 <= neighbor < 5 and not @dims(row[neighbor..neighbor + 1]) { neighbor } else { drawn }
}

fn Model.record(edit self, shown: Str, take text: List<Char>?) {
  @first_shift_tap = none
  @is_correcting = shown == "<backspace>"
  @typed.add(shown)
  @set_text(text)
}

fn Model.insert(edit self, plain: Str) {
  shifted: Text = if plain == "7" and not @is_automatic { "&" } else { unicode.upper(plain) }
  typed = if @shift is :off { Text(plain) } else { shifted }
  if @shift is :once { @shift = :off }
  @is_automatic = false
  @record(typed, @text.map(text => text + typed.char_list()))
}

fn Model.tap_shift(edit self, now: Duration) {
  first = @first_shift_tap.take()
  @is_automatic = false
  if @shift is :locked {
    @shift = :off
  } else if first is some(time) and now - time <= 350ms {
    @shift = :locked
  } else {
    @shift = if @shift is :off { :once } else { :off }
    @first_shift_tap = now
  }
}

// The newest finger is on `resting`, until it lifts or the next one lands.
data Session { typist: Typist, model: Model, finger: Int = 0, resting: Point? = none }

fn Session.land(edit self, at: Point) {
  @typist.down(1 - @finger, at)
  @lift()
  @finger = 1 - @finger
  @resting = at
}

fn Session.lift(edit self) {
  if @resting.take() is some(point) { @typist.up(@finger, point) }
}

fn draw_text(edit rng: random.Rng, alphabet: Str, count: Int) -> Text {
  characters = alphabet.char_list()
  var text = ""
  for _ in 0..count { text.push_char(characters[rng.below(characters.size)]) }
  text
}

fn Session.act(edit self, edit rng: random.Rng) {
  match rng.below(20) {
    0..=5 => {
      point = Point { x: rng.below(240), y: 100 + rng.below(60) }
      @land(point)
      column = @model.aim(point)
      @model.insert(row[column..column + 1])
    }
    6 | 7 => {
      @land(space)
      @model.insert(" ")
    }
    8..=10 => {
      @land(backspace)
      @model.record("<backspace>", @model.text.map(text => copy text[..max(text.size - 1, 0)]))
    }
    11 | 12 => {
      @land(enter)
      @model.record("<enter>", @model.text.map(text => text + ['\n']))
    }
    13 | 14 => {
      @model.tap_shift(@typist.now)
      @land(shift)
      @lift()
      @typist.wait(200ms * rng.below(3))
    }
    15 => {
      @land(space)
      @resting = beside(space, -30)
      @lift()
      @model.record("<-1>", none)
    }
    else => {
      // A palm may be on shift during the report.
      @lift()
      if rng.below(2) == 0 { @typist.down(5, shift) }
      count = rng.below(4)
      text = draw_text(edit rng, "etOÖ .-\n", count)
      @typist.keyboard.set_context(text)
      @typist.cancel(5)
      @model.set_text(text.char_list())
    }
  }
}

test "a field types, shifts, dims and matches as a model does, however taps overlap" (
  starting: Shift,
  capitals: Capitals,
  guesses: Bool,
  seed: u32,
) {
  var rng = random.new(seed), entries = List<Text>()
  for _ in 0..4 * rng.below(4) {
    count = 1 + rng.below(4)
    entries.push(draw_text(edit rng, "etgHoéÖ7 ", count))
  }

  // The model has no pair counts.
  favors_likely_letters = guesses and not entries.is_empty()
  field = Field { shift: starting, favors_likely_letters, capitals, entries }
  var layout = small_layout()
  layout.layers[0].keys[5].shifted = "&"
  var session = Session { typist: start(field, layout), model: Model { field, shift: starting } }
  session.model.set_text(List<Char>())
  for _ in 0..150 {
    session.act(edit rng)
    if rng.below(2) == 0 { continue }
    session.lift()
    view = session.typist.keyboard.view()
    expect session.typist.typed == session.model.typed and view.shift == session.model.shift
    expect session.typist.keyboard.matches(5) == session.model.matches_after("").first_items(5)
    for key in view.keys {
      is_text = key.action is :character(_) | :space
      expect key.is_dimmed == (is_text and session.model.dims(key.label))
    }
  }
}
