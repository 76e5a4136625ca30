// A hold on a layer key restores the layer.

part of keyboard

internal spec fn Keyboard.layer_index(self) -> Size { @switcher.current }

internal spec fn Keyboard.layer_named(self, name: Str) -> Layer? {
  if @layout.find_layer(name) is some(index) { @layout.layers[index] } else { none }
}

spec fn Keyboard.has_layer_key_at(self, at: Point) -> Bool {
  aim.nearest_key(@keys(), at) is some(index) and @keys()[index].action is :layer(_)
}

internal spec fn Keyboard.is_holding_layer(self, finger: Int) -> Bool {
  @switcher.is_held_by(finger)
}

internal spec fn Keyboard.is_layer_released(self) -> Bool { @switcher.is_released() }
internal spec fn Keyboard.is_layer_temporary(self) -> Bool { @switcher.is_temporary() }

internal spec fn Keyboard.leads_back(self, finger: Int, layer: Size) -> Bool {
  @switcher.leads_back(finger, layer)
}

internal spec fn Keyboard.way_back(self) -> Size? { @switcher.way_back() }
