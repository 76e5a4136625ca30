// Follows one finger, from when it lands on a key until it lifts.

import ./aim
import ./casing { Casing }
import ./geometry { Coordinate, Point, Rect }
import ./layout { Edit, Key, Layout, are_apart }
import ./popups { Strip }

// What a press has turned into. Each starts as a tap.
pub type Gesture =
  | tap
  // The finger has slid from a layer key, and is over this key or over none that types.
  | layer_slide(Key?)
  // The strip keeps the key's own character until the finger moves away from this point.
  | strip_opened(Strip, Point)
  | choosing(Strip)
  // The finger is sliding along the space bar. The caret last moved at this x.
  | caret_slide(Coordinate)
  | repeating

pub type Press {
  pub readonly finger: Int,
  pub readonly key: Key,
  // This is fixed as the finger lands, before a slide knows which key it will type.
  pub readonly casing: Casing,
  pub readonly gesture: Gesture = :tap,
  // When the key's strip opens or its command next repeats.
  pub readonly deadline: Duration? = none,
  pub readonly landed: Point,
  pub readonly latest: Point,
  // When it becomes a long press.
  pub readonly long_at: Duration,
}
  claim suits(@gesture, @key, @casing)
  claim if @deadline is some(deadline) and @gesture is not :repeating { deadline == @long_at }

// Each gesture belongs to one kind of key, and a strip opens on the key's own character.
// This has to ask `Casing.text`, and not `Casing.shifts`. Either may build a text, but only an
// optional result shows the prover that the call returned. With a Bool it has to assume so, and
// most of the package's proofs would rest on that.
spec fn suits(gesture: Gesture, key: Key, casing: Casing) -> Bool {
  match gesture {
    :tap => true
    :layer_slide(_) => key.action is :layer(_)
    :strip_opened(strip, _) =>
      key.action is :character(_) and casing.text(key) == strip.cells[strip.selected].text
    :choosing(_) => key.action is :character(_)
    :caret_slide(_) => key.action is :space
    :repeating => can_repeat(key)
  }
}

pub spec fn can_repeat(key: Key) -> Bool { key.action is :command(:backspace | :move_caret(_)) }

pub fn Press.new(
  finger: Int,
  take key: Key,
  landed: Point,
  casing: Casing,
  long_at: Duration,
) -> Press {
  Press { finger, key, casing, landed, latest: landed, long_at }
}

// Says whether the finger has shift, and so uses it up, even on a key that it doesn't change.
pub fn Press.has_shift(self) -> Bool { @casing is not :plain }

pub spec fn Press.is_on(self, screen: Rect) -> Bool {
  screen.encloses(@key.rect)
    and if @gesture is :layer_slide(some(key)) { screen.encloses(key.rect) }
    and if @strip() is some(strip) { strip.is_on(screen) }
}

pub spec fn Press.is_still(self, finger: Int, point: Point) -> Bool {
  @finger == finger and @gesture is :tap and @landed == point and @latest == point
}

// An unshifted tap on a key with accents is waiting to open them.
pub spec fn Press.is_timed(self, layout: Layout) -> Bool {
  if @gesture is :tap and layout.has_accents(@key) and not @has_shift() { @deadline is not none }
}

pub spec fn Press.strip(self) -> Strip? {
  if @gesture is :strip_opened(strip, _) | :choosing(strip) { strip } else { none }
}

pub spec fn Press.has_strip(self) -> Bool { @gesture is :strip_opened(_, _) | :choosing(_) }

// Once the finger gets to this point, it will have gone for an accent since its long press began.
// The strip is never below the key, and the central area is always the key's own.
pub spec fn Press.would_choose(self, to: Point, now: Duration) -> Bool {
  if @gesture is :choosing(_) { return true }
  from = if @gesture is :strip_opened(_, opened_at) { opened_at } else { @latest }
  (@has_strip() or now >= @long_at)
    and 4 * max((to.x - from.x).abs(), from.y - to.y) > @key.rect.shorter_side()
    and not @key.rect.has_in_center(to)
}

// This is the same touch as before, and it hasn't moved. Its gesture and its shift may differ.
pub spec fn Press.has_stayed(self, before: Press) -> Bool {
  @finger == before.finger
    and @key == before.key
    and @landed == before.landed
    and @latest == before.latest
    and @long_at == before.long_at
}

// It has its gesture too, apart from a strip that has come due by now.
pub spec fn Press.continues(self, before: Press, now: Duration) -> Bool {
  @has_stayed(before)
    and (identical(@gesture, before.gesture)
      or (before.gesture is :tap
        and now >= @long_at
        and @gesture is :strip_opened(_, from)
        and from == @latest))
}

pub fn Press.start_timer(edit self, layout: Layout) {
  has_accents = layout.choices(@key, @casing.shifts(@key)).size > 1
  @deadline = if has_accents or @repeated_command() is not none { @long_at } else { none }
}

pub fn Press.unshift(edit self, layout: Layout) {
  proved require not @has_strip()

  @casing = :plain

  // A key may have accents for only one of its two texts.
  if @key.action is :character(_) { @start_timer(layout) }
}

fn Press.repeated_command(self) -> Edit? {
  :command(command) = @key.action else return none
  if command is :backspace | :move_caret(_) { command } else { none }
}

// A late call repeats only once, so that a stalled program doesn't then delete a whole line.
pub fn Press.repeat_if_due(edit self, now: Duration, interval: Duration) -> Edit? {
  if not @is_due(now) { return none }
  command = try @repeated_command()
  @gesture = :repeating
  @deadline = now + interval
  command
}

// Returns whether the strip opened.
pub fn Press.open_strip_if_due(edit self, now: Duration, layout: Layout) -> Bool {
  proved require layout.accents_fit() and @is_on(layout.screen)

  claim @is_on(layout.screen)
  claim if result {
    choices = layout.choices(@key, @casing.shifts(@key))
    @strip() is some(strip)
      and strip.cells.size == choices.size
      and every index, cell in strip.cells { cell.text == choices[index] }
  }

  if not @is_strip_due(now) { return false }
  cells = popups.place(layout.choices(@key, @casing.shifts(@key)), @key.rect, layout.screen)
  @gesture = :strip_opened(Strip(cells), @latest)
  @deadline = none
  true
}

pub fn Press.is_strip_due(self, now: Duration) -> Bool {
  @is_due(now) and @key.action is :character(_) and @gesture is :tap
}

fn Press.is_due(self, now: Duration) -> Bool { @deadline is some(deadline) and now >= deadline }

// Returns how many characters the caret moves.
pub fn Press.move(edit self, to: Point) -> Int {
  @latest = to
  match @key.action {
    :character(_) => @choose_accent(to)
    :space => return @slide_caret(to.x)
    :command(_) | :shift | :layer(_) => {}
  }

  0
}

// The first character takes half of the bar's shorter side, so that a skidding tap is still a
// space, and each one after that takes a quarter. Turning back takes a whole step, so that a finger
// that trembles doesn't shake the caret.
fn Press.slide_caret(edit self, x: Coordinate) -> Int {
  proved require @key.action is :space

  spec shorter = (old @key).rect.shorter_side()
  spec half = (shorter + 1) / 2
  spec quarter = (shorter + 3) / 4

  // The caret's place keeps up with the finger in whole steps, and never passes it.
  claim if @gesture is :caret_slide(reached) {
    from = if old @gesture is :caret_slide(last) { last } else { @landed.x }
    first = if old @gesture is :caret_slide(_) { quarter } else { half }
    result.sign() == (reached - from).sign()
      and (reached - from).abs()
        == if result == 0 { 0 } else { first + (result.abs() - 1) * quarter }
      and min(from, x) <= reached <= max(from, x)
      and (x - reached).abs() < quarter
  } else {
    result == 0 and (x - @landed.x).abs() < half
  }

  side = @key.rect.shorter_side()
  var anchor = @landed.x, count = 0
  if @gesture is :caret_slide(last) {
    anchor = last
  } else {
    start = side.ceil_div(2)
    if (x - anchor).abs() < start { return 0 }
    count = (x - anchor).sign()
    anchor += count * start
  }

  step = side.ceil_div(4)
  @gesture = :caret_slide(x - (x - anchor) % step)
  count + (x - anchor) / step
}

fn Press.choose_accent(edit self, to: Point) {
  if @gesture is :strip_opened(strip, from) and @is_going_for_accent(from, to) {
    @gesture = :choosing(strip)
  }

  if edit @gesture is :choosing(strip) { strip.select(to.x) }
}

// A finger can start below an accent, after a near miss or under a crowded strip. So it doesn't
// count if it only rolls down, or is still in the central area.
fn Press.is_going_for_accent(self, from: Point, to: Point) -> Bool {
  @is_deliberate(from, Point { ..to, y: min(to.y, from.y) }) and not @key.rect.has_in_center(to)
}

// `keys` are those of the layer that's showing.
pub fn Press.slide_from_layer_key(edit self, to: Point, keys: [Key]) {
  proved require @key.action is :layer(_)

  claim if are_apart(keys) and @key.rect.has_in_center(@landed) and not @key.rect.has(to) {
    every symbol in keys {
      if symbol.action is :character(_) and symbol.rect.has(to) {
        @gesture is :layer_slide(some(target)) and target == symbol
      }
    }
  }

  @latest = to
  target = typing_key_at(keys, to)
  has_left = not @key.rect.has(to) and @is_deliberate(@landed, to)
  if @gesture is :layer_slide(_) or (has_left and target is not none) {
    @gesture = :layer_slide(target)
  }
}

// A slide can't end on a command, or overshooting a symbol could submit a form.
fn typing_key_at(keys: [Key], point: Point) -> Key? {
  key = keys[try aim.nearest_key(keys, point)]
  if key.action is :character(_) | :space { key } else { none }
}

// A finger that means to stay still can wobble by a quarter of the key's shorter side.
fn Press.is_deliberate(self, from: Point, to: Point) -> Bool {
  4 * max((to.x - from.x).abs(), (to.y - from.y).abs()) > @key.rect.shorter_side()
}

// Returns the key that the finger is pressing, which during a slide is the one that it has reached.
pub fn Press.current_key(self) -> Key? {
  if @gesture is :layer_slide(target) { target } else { @key }
}

// Returns what the finger would type if it lifted now.
pub fn Press.outcome(self) -> Edit? {
  match @gesture {
    :tap => {
      if @key.action is :command(command) { return command }
      :insert(try @casing.text(@key))
    }
    :layer_slide(some(target)) => :insert(try @casing.text(target))
    :strip_opened(strip, _) | :choosing(strip) => :insert(strip.choice())
    :layer_slide(none) | :caret_slide(_) | :repeating => none
  }
}
