// The keyboard's timings.

pub type Delay = Duration where it > 0s

pub data Settings {
  // Two taps on shift lock it if they land within this time.
  double_tap: Delay = 350ms,
}
