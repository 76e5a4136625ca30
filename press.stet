// Follows one finger, from when it lands on a key until it lifts.

import ./layout { Edit, Key }

pub type Press { pub readonly finger: Int, pub readonly key: Key, pub readonly is_shifted: Bool }

pub fn Press.new(finger: Int, take key: Key, is_shifted: Bool) -> Press {
  Press { finger, key, is_shifted }
}

// Returns what the finger would type if it lifted now.
pub fn Press.outcome(self) -> Edit? {
  if @key.action is :command(command) { return command }
  :insert(try @key.text(@is_shifted))
}
