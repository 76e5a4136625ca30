// Generated sessions in which several fingers use layer keys at once.

import keyboard { Field, Key, Layer, Layout, Phase, Point }

import ./inputs { OtherFinger }
import ./typist { Typist, cell, small_layout }

// Every layer has a key for each layer, so that any key can follow any other.
table Name | point: Point {
  red      | cell(0, 1).middle()
  green    | cell(1, 1).middle()
  blue     | cell(2, 1).middle()
}

const symbol = cell(0, 0).middle()

fn on_layer(first: Name) -> Typist {
  switches = Name.all.map(name => Key { rect: cell(Int(name), 1), action: :layer(name.name) })
  layers = Name.all.map(name => Layer {
    name: name.name,
    keys: Key.row(name.name[..1], cell(0, 0)) + switches,
  })

  var typist = Typist(Layout { ..small_layout(), layers })
  typist.keyboard.reset(Field { layer: first.name })
  typist
}

// Steps leave fingers 0 and 4 to the test.
type Step =
  | on_layer_key(OtherFinger, Phase, Name)
  | on_symbol(OtherFinger, Phase)
  | land(OtherFinger, Name)

// Takes the steps, and then takes their fingers away.
fn Typist.act(edit self, steps: [Step]) {
  for step in steps {
    match step {
      :on_layer_key(finger, phase, name) => @touch(finger, phase, name.point)
      :on_symbol(finger, phase) => @touch(finger, phase, symbol)
      :land(finger, name) => @down(finger, name.point)
    }
  }

  for finger in 1..=3 { @cancel(finger) }
}

test "a hold or a slide ends on the layer that it left, whatever other fingers did" (
  first: Name,
  held: Name,
  has_slid: Bool,
  steps: List<Step>,
) {
  var typist = on_layer(first)
  typist.down(0, held.point)
  if has_slid {
    typist.move(0, symbol)
    typist.move(0, held.point)
  }

  typist.act(steps)
  if not has_slid and typist.typed.is_empty() { typist.tap([symbol]) }
  typist.up(0, held.point)
  expect typist.layer() == first.name
}

test "a slide under a held layer key goes back to the layer that it left" (
  first: Name,
  held: Name,
  steps: List<Step>,
  second: Name,
) {
  var typist = on_layer(first)
  typist.down(0, held.point)
  typist.act(steps)
  left = typist.layer()
  typist.typed.clear()
  typist.down(4, second.point)
  typist.up(4, symbol)
  expect typist.typed == second.name[..1] and typist.layer() == left
  typist.up(0, held.point)
  expect typist.layer() == first.name
}

type Ending = tap | hold | slide | cancel

test "a second layer key that outlasts the first keeps its layer, and then the first's way back" (
  first: Name,
  held: Name,
  steps: List<Step>,
  second: Name,
  ending: Ending,
) {
  var typist = on_layer(first)
  typist.down(0, held.point)
  typist.act(steps)
  var alone = copy typist
  alone.up(0, held.point)

  typist.down(4, second.point)
  if ending is :slide { typist.move(4, symbol) }
  typist.up(0, held.point)
  expect typist.layer() == second.name

  if ending is :hold { typist.tap([symbol]) }
  match ending {
    :tap | :hold => typist.up(4, second.point)
    :slide => typist.up(4, symbol)
    :cancel => typist.cancel(4)
  }

  expect typist.layer() == if ending is :tap { second.name } else { alone.layer() }
}

test "taps on layer keys switch for good, however they overlap" (
  first: Name,
  steps: List<(OtherFinger, Name?)>,
) {
  var typist = on_layer(first), latest = first, down = Map<OtherFinger, Point>()
  for (finger, landing) in steps {
    if down.swap_remove(finger) is some(point) { typist.up(finger, point) }
    if landing is some(name) {
      down[finger] = name.point
      typist.down(finger, name.point)
      latest = name
    }

    expect typist.layer() == latest.name
  }

  for finger, point in down { typist.up(finger, point) }
  expect typist.layer() == latest.name
}

test "canceled touches on layer keys leave the layer as it was" (
  first: Name,
  landings: List<Name>,
  is_oldest_first: Bool,
) {
  var typist = on_layer(first)
  for finger, name in landings { typist.down(finger, name.point) }
  for index in 0..landings.size {
    typist.cancel(if is_oldest_first { index } else { landings.size - 1 - index })
  }

  expect typist.layer() == first.name
}
