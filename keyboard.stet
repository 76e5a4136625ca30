// The logic of an on-screen touch keyboard. Give it a Layout and then touches, and it returns the
// edits to make to your text. It reads no clock and draws nothing.
//
// This file has the public types and calls, and steps/ has the steps that those calls take.
// claims/ has a file for each rule, with the claims that the calls name and then the terms that
// those use. There `self` is the keyboard after a call, and `edits` is what the call returned.
// proofs/ has the rules about several calls.

pub module

part steps/choosing, steps/fingers, steps/showing, steps/summaries, steps/typing
part claims/accents, claims/caret, claims/fields, claims/going_back, claims/guesses
part claims/layers, claims/order, claims/shift, claims/slides, claims/taps

must only panic explicitly

import ./aim
import ./capitals
import ./casing { Casing }
import ./context { Context, last_character }
import ./draft { Draft }
import ./entries { Entries }
import ./geometry
import ./latch { FirstTap }
import ./layers { Switcher }
import ./layout { check_layout }
import ./pairs { Pairs }
import ./press { Press, can_repeat }
import ./settings
import ./shift { Shifter }
import ./view

pub type Capitals = capitals.Capitals
pub type Coordinate = geometry.Coordinate
pub type Length = geometry.Length
pub type Point = geometry.Point
pub type Rect = geometry.Rect
pub type Action = layout.Action
pub type Edit = layout.Edit
pub type Key = layout.Key
pub type Layer = layout.Layer
pub type Layout = layout.Layout
pub type LayoutError = layout.LayoutError
pub type Delay = settings.Delay
pub type Settings = settings.Settings
pub type Shift = shift.Shift
pub type KeyView = view.KeyView
pub type Popup = view.Popup
pub type View = view.View

// `cancel` is for a touch that the system takes back, as it does when it detects a palm.
pub type Phase = down | move | up | cancel

pub data Touch {
  // Any number that tells this finger from the others that are down.
  finger: Int,
  phase: Phase,
  at: Point,
  // The time since any fixed moment, such as the program's start.
  time: Duration,
}

// How the keyboard starts in a text field.
pub data Field {
  // The field's home layer, which it starts on. none picks the first in the layout.
  layer: Text? = none,
  shift: Shift = :off,
  // Turn this off for passwords and booking codes, whose letters follow no language.
  favors_likely_letters: Bool = true,
  // Turns one-time shift on at the start of each word or sentence.
  capitals: Capitals = :off,
  // What a line is likely to be, such as the names of stations. Anything else can be typed too.
  entries: List<Text> = [],
  // A tap on the space bar brings back the home layer, as an address needs.
  goes_back_after_space: Bool = false,
}

pub type Keyboard {
  layout: Layout,
  settings: Settings,
  pairs: Pairs,
  switcher: Switcher = Switcher(0),
  shifter: Shifter = Shifter(:off),
  favors_likely_letters: Bool = true,
  // The layer that the field started on, if it asks to go back there after a space.
  home: Size? = none,
  // The last character, for guesses. context.stet says why `draft` can't stand in for it.
  context: Context = :after(' '),
  // All the text before the caret, for capitals and entries. It's none in a field with neither.
  draft: Draft? = none,
  // A finger on a layer key that's sliding, or still can. It landed before any `press`, so it has
  // to be finished before that makes an edit.
  slide: Press? = none,
  // The newest finger, if it's on a key that types. An older one's press was finished when the next
  // finger landed, which is what keeps overlapping taps in order.
  press: Press? = none,
}
  claim @switcher.is_within(@layout.layers.size)
  claim if @home is some(layer) { layer < @layout.layers.size }
  claim @layout.is_sound()
  claim if @press is some(pressed) {
    pressed.is_on(@layout.screen) and pressed.key.action is not :shift | :layer(_)
  }
  claim if @press is some(pressed) { not @switcher.is_held_by(pressed.finger) }
  claim if @slide is some(sliding) {
    sliding.is_on(@layout.screen)
      and sliding.key.action is :layer(_)
      and @press?.finger != sliding.finger
      and not @shifter.is_held_by(sliding.finger)
  }
  // Neither a tap on shift nor the end of a slide can change the text of a strip that's open.
  claim if @press is some(pressed) and pressed.has_strip() {
    not @shifter.is_tapped() and @slide is none
  }
  claim if @press is some(pressed) { pressed.is_timed(@layout) }
  // Without automatic capitals, shift is always what the user or the field's start chose.
  claim @has_capitals() or @shifter.is_manual()
  claim every pub method except [reset] { @favors_likely_letters == old @favors_likely_letters }
  claim every pub method except [reset] { @keeps_field(old self) }

pub fn Keyboard.new(take description: Layout, timings: Settings = Settings {}) -> Keyboard
    fails LayoutError {
  claim if succeeds {
    result.starts_with(:off) and result.layer_index() == 0 and result.home is none
  }

  check_layout(description)
  pairs = Pairs(description.pair_counts)
  Keyboard { layout: description, settings: timings, pairs }
}

// Starts afresh in an empty field. Fingers that are still down type nothing.
pub fn Keyboard.reset(edit self, field: Field = Field {}) fails LayoutError {
  claim if succeeds {
    @starts_with(field.shift)
      and @favors_likely_letters == field.favors_likely_letters
      and @has_capitals() == (field.capitals is not :off)
      and if field.goes_back_after_space { @home == @layer_index() } else { @home is none }
  } else {
    identical(self, old self)
  }

  name = field.layer else @layout.layers[0].name
  layer = @layout.find_layer(name) else fail :unknown_layer(name)
  list: Entries? = if field.entries.is_empty() { none } else { Entries(field.entries, @layout) }
  @switcher = Switcher(layer)
  @home = if field.goes_back_after_space { layer } else { none }
  @shifter = Shifter(field.shift)
  @favors_likely_letters = field.favors_likely_letters
  @context = :after(' ')
  @draft = if field.capitals is :off and list is none { none } else { Draft(field.capitals, list) }
  @slide = none
  @press = none
  @update_capital()
}

// Says what's before the caret, which decides the likely letters, capitals and matches. The
// keyboard follows its own typing, so call this when the caret moves or something else changes the
// text. No letter is favored just after a backspace, so that a wrong guess isn't made twice.
pub fn Keyboard.set_context(edit self, before_caret: Str) {
  // It's safe to call while fingers are down.
  claim identical(self, Keyboard {
    ..old self,
    context: @context,
    draft: @draft,
    shifter: @shifter,
  })

  claim if old @draft is none { identical(self, Keyboard { ..old self, context: @context }) }
  claim @context
    == if old @context is :correcting { :correcting } else { :after(last_character(before_caret)) }

  // It never overrules what the user did with shift, and the same text again changes none of it.
  claim @shifter.keeps_choices(old @shifter)
  claim if old @draft is some(earlier) {
    @draft is some(followed)
      and followed.holds(before_caret)
      and if earlier.holds(before_caret) {
        identical(@shifter, old @shifter)
      } else {
        @shifter.offers_capital() == followed.is_capital_due()
      }
  }

  @context.report(before_caret)
  if edit @draft is some(followed) and followed.report(before_caret) { @update_capital() }
}

// Takes the next touch, and returns the edits that it causes, in order. It ignores the moves and
// lifts of a finger that didn't land on the keyboard.
pub fn Keyboard.touch(edit self, touch: Touch) -> List<Edit> {
  // The prover reaches its limit if it has to look inside the steps that this calls. So each sums
  // itself up in claims (steps/summaries.stet), and a new helper would need such claims too.
  spec before = old self

  // A tap types its key (claims/taps.stet).
  claim @starts_central_tap(before, touch, result)
  claim @types_still_tap(before, touch, result)
  claim @types_wobbling_tap(before, touch, result)
  claim @lets_layer_tap_wobble(before, touch, result)

  // Edits come out in order (claims/order.stet).
  claim @makes_way_for_landing(before, touch, result)
  claim @spares_newer_press(before, touch, result)
  claim @types_slide_first(before, touch, result)

  // A guess gives a likelier letter (claims/guesses.stet).
  claim @takes_near_miss(before, touch, result)
  claim @guesses_by_last_edit(before, result)

  // An accent has to be chosen (claims/accents.stet).
  claim @needs_move_for_accent(before, touch, result)
  claim @picks_closest_accent(before, touch, result)

  // A slide along the space bar moves the caret (claims/caret.stet).
  claim @starts_moving_caret(before, touch, result)
  claim @only_moves_caret(before, touch, result)

  // A slide from a layer key types its symbol (claims/slides.stet).
  claim @slides_while_down(before, touch)
  claim @lets_slide_go_on(before, touch, result)
  claim @slides_past_landing(before, touch, result)
  claim @types_slid_symbol(before, touch, result)

  // A hold on a layer key restores the layer (claims/layers.stet).
  claim @adds_no_layer_hold(before, touch)
  claim @keeps_layer_holds(before, touch)
  claim @keeps_way_back(before, touch, result)
  claim @restores_after_hold(before, touch)
  claim @restores_after_slide(before, touch, result)

  // A space can bring back the home layer (claims/going_back.stet).
  claim @goes_back_on_space(before, touch)

  // Shift is one-time, held or locked (claims/shift.stet).
  claim @applies_shift_tap(before, touch)
  claim @keeps_shift_for_text(before, touch, result)
  claim @gives_one_capital(before)
  claim @keeps_shift_held(before, touch)
  claim @adds_no_shift_hold(before, touch)
  claim @keeps_shift_locked(before, touch)

  // No accent, hold on shift or end of a slide may depend on whether the caller's tick was on time.
  var edits = List<Edit>()
  if @is_pressing(touch.finger) or @shifter.is_held_by(touch.finger) or @slide is not none {
    @open_strip_if_due(touch.time, edit edits)
  }

  match touch.phase {
    :down => {
      // If this finger is already down, the driver lost its lift.
      has_lifted_space = @lift(touch.finger, edit edits)
      prove @is_ready_to_land(before, touch.finger, edits)
      has_overlapped_space = @land(touch, edit edits)

      // This follows the landing, so that the finger gets the key that was drawn.
      if has_lifted_space or has_overlapped_space { @go_back() }
    }
    :move => @move(touch, edit edits)
    :up => {
      @move(touch, edit edits)
      has_lifted_space = @lift(touch.finger, edit edits)
      if has_lifted_space { @go_back() }
    }
    :cancel => @cancel(touch.finger)
  }

  edits
}

// Lets time pass with no touch, and returns the edits of a key that's repeating, and of a slide
// that another finger's long press ends. Call it at `next_deadline`, or on every frame.
pub fn Keyboard.tick(edit self, now: Duration) -> List<Edit> {
  spec before = old self

  // It does what's due, and no more (order.stet, guesses.stet and accents.stet in claims/).
  claim @types_only_when_due(before, now, result)
  claim @follows_ticked_edits(before, result)
  claim @opens_due_strip(before, now)

  // Time never changes the layer, or the way back.
  claim @switcher.keeps_holds(before.switcher) and @switcher.keeps_oldest(before.switcher)

  // Nor does it undo what the user did with shift (claims/shift.stet).
  claim @leaves_shift_alone(before, now)
  claim if before.is_shift_released() { @is_shift_released() and @keeps_shift(before, result) }
  claim every holder: Int { @is_holding_shift(holder) == before.is_holding_shift(holder) }
  claim if before.shift_state() is :locked { @shift_state() is :locked }

  var edits = List<Edit>()
  @open_strip_if_due(now, edit edits)
  edit pressed = @press else return edits
  if pressed.repeat_if_due(now, @settings.repeat) is some(command) {
    @finish_slide(edit edits)
    @emit(command, edit edits)
  }

  edits
}

// Returns the next time at which `tick` will have something to do, unless a touch comes first.
pub fn Keyboard.next_deadline(self) -> Duration? { (try @press).deadline }

// Returns the field's first entries that start with the line before the caret, up to `limit`.
pub fn Keyboard.matches(self, limit: Size) -> List<Text> {
  if @known_entries() is some(list) { list.matches(limit) } else { [] }
}

// Returns what to draw now. It can change after each `touch`, `tick`, `set_context` or `reset`.
pub fn Keyboard.view(self) -> View {
  // Every popup is on the screen, and a selected one is what its finger has chosen.
  claim every popup in result.popups {
    @layout.screen.encloses(popup.rect)
      and if popup.is_selected {
        (@press?.outcome() is some(:insert(text)) and text == popup.text)
          or (@slide?.outcome() is some(:insert(symbol)) and symbol == popup.text)
      }
  }

  claim if @press?.strip() is some(strip) { view.shows(result.popups, strip) }

  current = @casing()
  View {
    layer: @layer().name,
    shift: @shifter.shown(),
    keys: @keys().map(key => {
      own = current.for_key(key)
      view.show_key(key, own, @is_pressed(key), @is_dimmed(key, own))
    }),
    popups: @popups(@slide) + @popups(@press),
  }
}
