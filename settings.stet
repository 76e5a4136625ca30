// The keyboard's timings.

pub type Delay = Duration where it > 0s

pub data Settings {
  // How long a finger has to stay down to open a key's accents, or to start repeating.
  long_press: Delay = 400ms,
  // The time between the repeats of a backspace or an arrow key.
  repeat: Delay = 60ms,
  // Two taps on shift lock it if they land within this time.
  double_tap: Delay = 350ms,
}
